import ./helpers { tile_at }

test "a piece comes out of the stock, and goes back when it's cleared or replaced" {
  var world = World(:kiln)
  (tile, seas, mountains) = (tile_at(40.0, 60.0), world.left(:sea), world.left(:mountain))
  world.place(tile, :sea)
  expect (world.left(:sea), world.ground(tile)) == (seas - 1, :sea)
  world.place(tile, :mountain)
  expect (world.left(:sea), world.left(:mountain)) == (seas, mountains - 1)
  world.clear(tile)
  expect world == World(:kiln)
}

test "each refusal says why" {
  var world = World(:dewdrop)
  old_sea = tile_at(-30.0, 20.0)
  expect world.place(old_sea, :sea) fails Refusal.old_ground
  expect world.clear(old_sea) fails Refusal.old_ground
  expect world.place(starting_camps(:dewdrop).larks, :sea) fails Refusal.camp_is_there
  expect world.place(tile_at(40.0, 90.0), :village) fails Refusal.none_left
  expect world.set_ring(:outer, 0) fails Refusal.none_left
  expect world.set_tilt(5) fails Refusal.fixed_by_level
  expect world.pitch_camp(:larks, tile_at(40.0, 90.0)) fails Refusal.fixed_by_level
  expect world.pitch_camp(:herons, tile_at(40.0, 90.0)) fails Refusal.fixed_by_level
  expect world.remove_herons() fails Refusal.fixed_by_level
}

test "the last ring can still be leaned" {
  var world = World(:halo)
  world.set_ring(:inner, 0)
  expect world.set_ring(:outer, 0) fails Refusal.none_left
  world.set_ring(:inner, 35)
  expect world.sky.rings.get(:inner) == 35 and world.pieces_used() == 1
}

test "in the sandbox, the camp moves to any open land" {
  var world = World(:sandbox)
  world.place(3, :sea)
  expect world.pitch_camp(:larks, 3) fails Refusal.not_open
  world.pitch_camp(:larks, 4)
  expect world.camps.larks == 4
}

test "the second camp needs open land of its own, and keeps pieces and the first camp off it" {
  var world = World(:sandbox)
  world.place(127, :mountain)
  world.place(130, :village)
  world.pitch_camp(:herons, 133)
  expect world.place(133, :sea) fails Refusal.camp_is_there
  expect world.pitch_camp(:larks, 133) fails Refusal.other_camp_is_there
  expect world.pitch_camp(:herons, 52) fails Refusal.other_camp_is_there
  expect world.pitch_camp(:herons, 127) fails Refusal.not_open
  expect world.pitch_camp(:herons, 130) fails Refusal.not_open
  expect world.camps.herons == 133
  world.remove_herons()
  world.place(133, :sea)
}

test "each piece and added ring counts once, and Dewdrop's ring not at all" {
  var crown = World(:crown)
  for orbit in Orbit.all { crown.set_ring(orbit, 10) }
  crown.place(43, :sea)
  crown.place(93, :village)
  crown.place(93, :mountain)
  expect crown.pieces_used() == 5
  var dewdrop = World(:dewdrop)
  dewdrop.set_ring(:inner, 30)
  expect dewdrop.pieces_used() == 0
}

// How many a player who tries every tile ends up with.
fn most_placed(level: Level, piece: Piece) -> Int {
  var world = World(level)
  for tile in globe.tiles {
    _ = world.place(tile, piece) catch _ {}
  }

  world.placed.size
}

// The claims on World take their limits from the code, so this holds those to README.md's table.
test "each world takes just the seas, mountains, villages and rings that it's said to give" {
  (level, given) = each(
    (Level.dewdrop, [10, 0, 0, 1]),
    (Level.kiln, [8, 6, 0, 0]),
    (Level.candle, [8, 0, 6, 0]),
    (Level.halo, [8, 0, 0, 1]),
    (Level.crown, [8, 3, 3, 3]),
    (Level.topple, [8, 4, 4, 1]),
    (Level.tryst, [8, 0, 2, 0]),
    (Level.sash, [8, 0, 3, 1]),
    (Level.reel, [8, 3, 3, 1]),
  )
  var ringed = World(level)
  for orbit in Orbit.all {
    _ = ringed.set_ring(orbit, 0) catch _ {}
  }

  expect Piece.all.map(piece => most_placed(level, piece)) + [ringed.sky.rings.size] == given
}

test "the sandbox has enough of each piece to cover all but the camp" {
  var world = World(:sandbox)
  piece = each(Piece.all)
  for tile in globe.tiles.filter(it => it != starting_camps(:sandbox).larks) {
    world.place(tile, piece)
  }

  expect world.placed.size == 191
}
