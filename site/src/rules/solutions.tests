import ./helpers { forecast_in }
import ./world { Refusal }

fn follow(edit world: World, hint: Hint) {
  match hint {
    :ring(orbit, lean) => world.set_ring(orbit, lean)
    :piece(tile, piece) => world.place(tile, piece)
    :clear_the_rest => {}
  }
}

test "following the hints mends each world, even from a ring that leans the wrong way" {
  level = each(Level.all.filter(it => it != :sandbox))
  var world = World(level)
  for (orbit, _) in solution(level).rings { world.set_ring(orbit, -90) }
  for _ in 0..5 { follow(edit world, next_hint(world)) }
  expect next_hint(world) == :clear_the_rest and forecast_in(world).is_solved()
}

test "a hint is out of stock just when following it would be refused" (
  level: Level,
  flooded: Set<Piece>,
  orbits: List<Orbit>,
) {
  var world = World(level)
  for orbit in Orbit.all { world.remove_ring(orbit) }
  for orbit in orbits {
    _ = world.set_ring(orbit, 90) catch _ {}
  }

  for piece in flooded {
    for tile in globe.tiles.reversed().filter(it => world.ground(it) == :open) {
      _ = world.place(tile, piece) catch _ {}
    }
  }

  loop {
    hint = next_hint(world)
    if hint.is_out_of_stock(world) {
      expect follow(edit world, hint) fails Refusal.none_left
      return
    }

    if hint == :clear_the_rest { return }
    follow(edit world, hint)
  }
}
