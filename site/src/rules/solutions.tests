import ./helpers { route_in }

test "following the hints mends each world, even from a ring that leans the wrong way" {
  level = each(Level.all.filter(it => it != :sandbox))
  var world = World(level)
  for (orbit, _) in solution(level).rings { world.set_ring(orbit, -90) }
  for _ in 0..4 {
    match next_hint(world) {
      :ring(orbit, lean) => world.set_ring(orbit, lean)
      :piece(tile, piece) => world.place(tile, piece)
      :clear_the_rest => {}
    }
  }

  expect next_hint(world) == :clear_the_rest and route_in(world).is_circuit
}
