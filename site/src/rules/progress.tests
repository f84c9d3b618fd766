import ./helpers { solved }

type Move =
  | place(Tile, Piece)
  | clear(Tile)
  | ring(Orbit, Lean)
  | unring(Orbit)
  | tilt(Tilt)
  | camp(Tile)
  | second_camp(Tile)
  | no_second_camp

fn play(edit world: World, move: Move) {
  match move {
    :place(tile, piece) => world.place(tile, piece)
    :clear(tile) => world.clear(tile)
    :ring(orbit, lean) => world.set_ring(orbit, lean)
    :unring(orbit) => world.remove_ring(orbit)
    :tilt(tilt) => world.set_tilt(tilt)
    :camp(tile) => world.move_camp(tile)
    :second_camp(tile) => world.pitch_second_camp(tile)
    :no_second_camp => world.remove_second_camp()
  }
}

test "any world comes back as it was saved" (level: Level, moves: List<Move>) {
  var world = World(level), progress = Progress {}
  for move in moves {
    _ = play(edit world, move) catch _ {}
  }

  progress.record(world, false)
  expect json.decode<Progress>(json.encode(progress)).world(level) == world
}

test "the Herons come back on the tile where the Larks' camp first stood" {
  var world = World(:sandbox), progress = Progress {}
  world.move_camp(7)
  world.pitch_second_camp(52)
  progress.record(world, false)
  expect json.decode<Progress>(json.encode(progress)).world(:sandbox) == world
}

test "a design can't move the Herons in a puzzle, or send them away" {
  var progress = Progress {}
  second_camp: Tile? = each(none, some(7))
  progress.designs[:tryst] = Design { placed: Map(), rings: Map(), tilt: 12, camp: 52, second_camp }
  expect progress.world(:tryst) == World(:tryst)
}

test "a design can't bring the Herons to a puzzle, or onto the Larks' camp" {
  var progress = Progress {}
  design = Design { placed: Map(), rings: Map(), tilt: 22, camp: 7, second_camp: 7 }
  level = each(Level.halo, :sandbox)
  progress.designs[level] = design
  expect progress.world(level).second_camp is none
}

test "a design that cheats comes back within the rules" {
  var progress = Progress {}
  villages = Map.of(globe.tiles, tile => (tile, Piece.village))
  progress.designs[:candle] = Design { placed: villages, rings: Map(), tilt: 0, camp: 7 }
  world = progress.world(:candle)
  expect (world.placed.size, world.sky.tilt, world.camp) == (6, 30, World(:candle).camp)
}

test "stars go by the fewest pieces that ever made a circuit" {
  expect [1, 2, 3, 5, 6].map(pieces => stars_for(:dewdrop, pieces)) == [3, 3, 2, 2, 1]
  var progress = Progress {}, world = solved(:dewdrop)
  progress.record(World(:dewdrop), false)
  expect progress.stars(:dewdrop) == 0
  progress.record(world, true)
  world.place(100, :sea)
  progress.record(world, true)
  expect progress.stars(:dewdrop) == 3 and progress.stars(:kiln) == 0
}
