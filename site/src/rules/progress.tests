import ./helpers { solved }

type Move =
  | place(Tile, Piece)
  | clear(Tile)
  | ring(Orbit, Lean)
  | unring(Orbit)
  | tilt(Tilt)
  | larks_camp(Tile)
  | herons_camp(Tile)
  | no_herons

fn play(edit world: World, move: Move) {
  match move {
    :place(tile, piece) => world.place(tile, piece)
    :clear(tile) => world.clear(tile)
    :ring(orbit, lean) => world.set_ring(orbit, lean)
    :unring(orbit) => world.remove_ring(orbit)
    :tilt(tilt) => world.set_tilt(tilt)
    :larks_camp(tile) => world.pitch_camp(:larks, tile)
    :herons_camp(tile) => world.pitch_camp(:herons, tile)
    :no_herons => world.remove_herons()
  }
}

test "any world comes back as it was saved" (level: Level, moves: List<Move>) {
  var world = World(level), progress = Progress {}
  for move in moves {
    _ = play(edit world, move) catch _ {}
  }

  progress.record(world, false)
  expect json.decode<Progress>(json.encode(progress)).world(level) == world
}

test "the Herons come back on the tile where the Larks' camp first stood" {
  var world = World(:sandbox), progress = Progress {}
  world.pitch_camp(:larks, 7)
  world.pitch_camp(:herons, 52)
  progress.record(world, false)
  expect json.decode<Progress>(json.encode(progress)).world(:sandbox) == world
}

test "a design can't move the Herons in a puzzle, or send them away" {
  var progress = Progress {}
  second_camp: Tile? = each(none, some(7))
  progress.designs[:tryst] = Design { placed: Map(), rings: Map(), tilt: 12, camp: 52, second_camp }
  expect progress.world(:tryst) == World(:tryst)
}

test "a design can't bring the Herons to a puzzle, or onto the Larks' camp" {
  var progress = Progress {}
  design = Design { placed: Map(), rings: Map(), tilt: 22, camp: 7, second_camp: 7 }
  level = each(Level.halo, :sandbox)
  progress.designs[level] = design
  expect progress.world(level).camps.herons is none
}

test "a design that cheats comes back within the rules" {
  var progress = Progress {}
  villages = Map.of(globe.tiles, tile => (tile, Piece.village))
  progress.designs[:candle] = Design { placed: villages, rings: Map(), tilt: 0, camp: 7 }
  world = progress.world(:candle)
  expect (world.placed.size, world.sky.tilt, world.camps.larks)
    == (6, 30, World(:candle).camps.larks)
}

test "stars go by the fewest pieces that ever made a circuit" {
  expect [1, 2, 3, 5, 6].map(pieces => stars_for(:dewdrop, pieces, false)) == [3, 3, 2, 2, 1]
  var progress = Progress {}, world = solved(:dewdrop)
  progress.record(World(:dewdrop), false)
  expect progress.stars(:dewdrop) == 0
  progress.record(world, true)
  world.place(100, :sea)
  progress.record(world, true)
  expect progress.stars(:dewdrop) == 3 and progress.stars(:kiln) == 0
}

test "a hint costs the third star, and no other" {
  expect [1, 2, 3, 5, 6].map(pieces => stars_for(:kiln, pieces, true)) == [2, 2, 2, 2, 1]
  var progress = Progress {}
  for level in [Level.dewdrop, :kiln] { progress.record_hint(level) }
  expect progress.stars(:kiln) == 0 and Level.all.filter(it => progress.is_helped(it)) == [:kiln]
  for level in [Level.dewdrop, :kiln, :candle] { progress.record(solved(level), true) }
  expect [Level.dewdrop, :kiln, :candle].map(level => progress.stars(level)) == [3, 2, 3]
}

type Puzzle = Int where 0 <= it <= 2
type Spare = Int where 0 <= it <= 5
type Turn = hint(Puzzle) | solve(Puzzle, Spare) | start_over(Puzzle)

// The model rates each solution as it's reached, and keeps the best.
test "the stars match a plain model, through any hints, solutions and reloads" (turns: List<Turn>) {
  levels = [Level.dewdrop, :kiln, :candle]
  var progress = Progress {}, best = [0, 0, 0], is_helped = [false, false, false]
  for turn in turns {
    match turn {
      :hint(at) => {
        progress.record_hint(levels[at])
        is_helped[at] = at != 0
      }
      :solve(at, spare) => {
        var world = solved(levels[at])
        open = globe.tiles.filter(tile => world.ground(tile) == :open and not world.camps.has(tile))
        for tile in open[..spare] { world.place(tile, :sea) }
        progress.record(world, true)
        earned = if spare > 3 { 1 } else if spare > 0 or is_helped[at] { 2 } else { 3 }
        best[at] = max(best[at], earned)
      }
      :start_over(at) => progress.record(World(levels[at]), false)
    }

    progress = json.decode<Progress>(json.encode(progress))
    for at, level in levels {
      expect progress.stars(level) == best[at] and progress.is_helped(level) == is_helped[at]
    }
  }
}
