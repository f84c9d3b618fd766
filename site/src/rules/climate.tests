import ./globe { neighbors }
import ./helpers { terrain_with, tile_at, tile_near }
import ./sky { Sky }

fn place_with(sky: Sky, tile: Tile, beside: [Ground]) -> Place {
  pieces = List.filled_by(beside.size, i => (neighbors(tile)[i], beside[i]))
  Climate.of(terrain_with(pieces), Sunlight.under(sky)).at(tile)
}

fn swing_of(place: Place) -> Int {
  (place.temperatures.max() else 0) - (place.temperatures.min() else 0)
}

test "mild is from 8 to 22 degrees" {
  expect [7, 8, 22, 23].map(feel_of) == [:cold, :mild, :mild, :hot]
}

// The equator of an upright world gets 2,784 hours, and (2784 - 1400) / 45 is 30.
test "each of the first two mountains takes off five degrees" {
  (sky, tile) = (Sky { tilt: 0 }, tile_at(0.0, 0.0))
  found = [0, 1, 2, 3].map(count => {
    place_with(sky, tile, List.filled(count, Ground.mountain)).temperatures[0]
  })

  expect found == [30, 25, 20, 20]
}

test "hearths add up to six degrees, and stop at mild" {
  expect [-5, 1, 2, 7, 8, 25].map(beside_hearths) == [1, 7, 8, 8, 8, 25]
  (sky, tile) = (Sky { tilt: 23 }, tile_at(50.0, 0.0))
  outdoors = place_with(sky, tile, []).temperatures[18]
  expect place_with(sky, tile, [:village, :village]).temperatures[18] == outdoors + 6
  village = Climate.of(terrain_with([(tile, :village)]), Sunlight.under(sky)).at(tile)
  expect village.temperatures[18] == outdoors + 6
}

test "a lone village warms its own tile and each neighbor, and no other" {
  (sunlight, village) = (Sunlight.under(Sky { tilt: 23 }), tile_at(65.0, 0.0))
  before = Climate.of(terrain_with([]), sunlight)
  after = Climate.of(terrain_with([(village, :village)]), sunlight)
  for tile in globe.tiles {
    gain = after.at(tile).temperatures[19] - before.at(tile).temperatures[19]
    expect gain == if tile == village or neighbors(village).has(tile) { 6 } else { 0 }
  }
}

// Tile 31 gets 2,060 hours a year. The four seasons up to Cicadas give 524, a pace of 3,144, and
// those up to Deep Snow give 160, a pace of 960. Inland it feels 2,602 and 1,510 hours, and on a
// coast 2,439 and 1,675.
test "a tile's summer and winter come out as they do by hand, inland and on a coast" {
  inland = place_with(Sky { tilt: 23 }, 31, []).temperatures
  coast = place_with(Sky { tilt: 23 }, 31, [:sea]).temperatures
  expect (inland[7], inland[19]) == (26, 2)
  expect (coast[7], coast[19]) == (23, 6)
}

test "the north is warmest just after its solstice, when the south is coldest" {
  sky = Sky { tilt: 23 }
  north = place_with(sky, tile_at(45.0, 0.0), []).temperatures
  south = place_with(sky, tile_at(-45.0, 0.0), []).temperatures
  expect north.max() == north[7] and south.min() == south[7]
}

test "a coast has gentler seasons" {
  (sky, tile) = (Sky { tilt: 23 }, tile_at(45.0, 0.0))
  expect swing_of(place_with(sky, tile, [:sea])) < swing_of(place_with(sky, tile, [])) - 5
}

test "a sea softens the seasons of its own tile and each neighbor, and no other" {
  (sunlight, sea) = (Sunlight.under(Sky { tilt: 23 }), tile_at(45.0, 0.0))
  before = Climate.of(terrain_with([]), sunlight)
  after = Climate.of(terrain_with([(sea, :sea)]), sunlight)
  for tile in globe.tiles {
    if tile == sea or neighbors(sea).has(tile) {
      expect swing_of(after.at(tile)) < swing_of(before.at(tile))
    } else {
      expect after.at(tile).temperatures == before.at(tile).temperatures
    }
  }
}

test "rings' shadows turn palms to forest, and pinewood to ice" {
  var sky = Sky { tilt: 30 }
  tropic = tile_at(15.0, 0.0)
  expect place_with(sky, tropic, [:sea]).vegetation == :palms
  sky.rings[:inner] = 0
  sky.rings[:middle] = 0
  expect place_with(sky, tropic, [:sea]).vegetation == :forest

  sky = Sky { tilt: 20 }
  north = tile_near(57.0)
  expect place_with(sky, north, [:sea]).vegetation == :pinewood
  sky.rings[:inner] = 50
  sky.rings[:middle] = 45
  expect place_with(sky, north, [:sea]).vegetation == :ice
}
