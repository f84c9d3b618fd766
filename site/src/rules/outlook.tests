import ./helpers { climate_in, northern_belt, outlook_in, solved, world_with }
import ./levels { Level }
import ./world { World }

fn without(level: Level, tile: Tile) -> World {
  var world = solved(level)
  world.clear(tile)
  world
}

test "the first trouble on each early level is the one that its new piece mends" {
  expect outlook_in(World(:dewdrop)) is :blocked(Sign { obstacle: :hunger, .. }, _)
  expect outlook_in(World(:kiln)) is :blocked(Sign { obstacle: :heat, .. }, _)
  expect outlook_in(World(:candle)) is :blocked(Sign { obstacle: :cold, .. }, _)
  expect outlook_in(World(:halo)) is :blocked(Sign { obstacle: :heat, .. }, _)
  expect outlook_in(solved(:dewdrop)) == :unbroken
}

test "when the year runs out, the longest wait is blamed" {
  world = without(:candle, 119)
  stops = helpers.route_in(world).trail.stops
  expect stops.size == 25 and stops[8] != stops[9] and stops[11] != stops[12]
  expect stops[9] == stops[10] and stops[10] == stops[11]
  expect outlook_in(world) is :held_up(2, Sign { season: 9, obstacle: :hunger, .. }, _)
}

test "a camp that's too cold to come home to is blamed, in the last season" {
  var world = northern_belt()
  expect outlook_in(world) == :unbroken
  peaks = neighbors(world.camps.larks).sorted_by(tile => globe.latitude(tile))[..2]
  for tile in peaks { world.place(tile, :mountain) }
  expect outlook_in(world) is :camp_unfit(Sign { season: 23, obstacle: :cold, .. })
}

test "the signs are all beside the trail's end, in the season after it" (level: Level) {
  world = World(level)
  route = helpers.route_in(world)
  signs = outlook_in(world).signs()
  expect not signs.is_empty()
  for sign in signs {
    expect neighbors(route.trail.end()).has(sign.tile) and sign.season == route.trail.length()
  }
}

// The nomads reach tile 87 in 17 steps. Tile 93 is east of it, and is open in the next season.
test "the trail doesn't stop beside open land that's nearer home" {
  world = world_with(:dewdrop, seas: [5, 62, 81, 108])
  stops = helpers.route_in(world).trail.stops
  expect stops[17] == 87 and obstacle(climate_in(world).at(93), 17) is none
  expect stops.get(18) == 93
}

// They're on tile 16 from the fourth season to the ninth, and then go to 37. That's still mild in
// the fifth and the sixth, and is at 23 degrees in the next three.
test "a wait for a tile to cool is blamed on the heat, and not on the sea beside it" {
  found = outlook_in(world_with(:kiln, seas: [26, 30, 50]))
  expect found is :held_up(3, Sign { tile: 37, season: 6, obstacle: :heat, .. }, _)
}

fn signs(outlook: Outlook) -> List<(Tile, Obstacle, Int)> {
  outlook.signs().map(sign => (sign.tile, sign.obstacle, sign.temperature))
}

// They wait on tile 39 from White Dew, and then go to 60, which is no nearer home.
test "the tile that the nomads wait for has a sign, though another is easier to open" {
  found = outlook_in(world_with(:dewdrop, seas: [38, 64, 83, 108]))
  expect found is :held_up(3, Sign { season: 11, .. }, _)
  expect signs(found) == [(33, :hunger, 18), (54, :hunger, 24), (60, :heat, 26)]
}

// They wait on tile 32 from Great Heat, and then go to 53.
test "the tile that they wait for comes first, if it's the easiest to open" {
  found = outlook_in(world_with(:dewdrop, seas: [26, 35, 48, 54, 102]))
  expect found is :held_up(4, Sign { season: 8, .. }, _)
  expect signs(found) == [(53, :heat, 24), (47, :heat, 26)]
}

test "a tile that they wait for, and that's nearer home too, has just one sign" {
  found = outlook_in(world_with(:kiln, seas: [26, 30, 50]))
  expect signs(found) == [(37, :heat, 23), (26, :sea, 18), (11, :sea, 6)]
}

// Tile 54 needs water and 3 degrees off, and 60, which they wait for, needs 4 degrees off.
test "of two tiles that are as easy to open, the one that's nearer home comes first" {
  found = outlook_in(world_with(:dewdrop, seas: [9, 11, 31, 38, 64, 111]))
  expect signs(found) == [(54, :hunger, 25), (60, :heat, 26)]
}
