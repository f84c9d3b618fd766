import ../rules/helpers { climate_in, gentle_climate, solved, tile_at }

test "flowers mark the tiles that the nomads could use" {
  landscape = Landscape.of(gentle_climate([]), 0, :land)
  (coast, sea, ice) = (tile_at(28.0, 0.0), tile_at(0.0, 0.0), tile_at(85.0, 0.0))
  expect [coast, sea, ice].map(tile => landscape.at(tile).bloom) == [1.0, 0.0, 0.0]
}

// With Topple mended, its camp is at 23 degrees from the third season to the thirteenth.
test "a tile is only in flower while it's mild" {
  world = solved(:topple)
  (climate, seasons) = (climate_in(world), [1, 2, 12, 13])
  blooms = seasons.map(season => Landscape.of(climate, season, :land).at(world.camps.larks).bloom)
  expect blooms == [1.0, 0.0, 0.0, 1.0]
}

test "a new mountain grows from nothing, and trees elsewhere stay as they are" {
  (peak, far) = (tile_at(28.0, 0.0), tile_at(28.0, 90.0))
  var landscape = Landscape.of(gentle_climate([]), 0, :land)
  landscape.approach(Landscape.of(gentle_climate([(peak, :mountain)]), 0, :land), 0.25)
  expect (landscape.at(peak).growth, landscape.at(far).growth) == (0.25, 1.0)
}
