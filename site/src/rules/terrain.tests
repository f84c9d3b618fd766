import ./helpers { terrain_with, tile_at }

fn distances_with(seas: [Tile]) -> List<WaterDistance> {
  land = terrain_with(seas.map(tile => (tile, Ground.sea)))
  globe.tiles.map(tile => water_distance(land, tile))
}

test "a sea on a pentagon waters rings of 5 and 10 tiles" {
  sea = globe.tiles.first_where(tile => neighbors(tile).size == 5) else panic("no pentagon")
  distances = distances_with([sea])
  expect [0, 1, 2, 3].map(steps => distances.count(it => it == steps)) == [1, 5, 10, 176]
}

test "a world with no sea is dry everywhere" {
  expect distances_with([]).all(it => it == far_from_water)
}

test "water reaches across longitude 180" {
  distances = distances_with([tile_at(0.0, 172.0)])
  expect distances[tile_at(0.0, -172.0)] <= 2
}
