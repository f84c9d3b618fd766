import ./sphere

test "twelve tiles have five neighbors, and the rest have six" {
  expect centers.size == 192
  expect tiles.count(tile => neighbors(tile).size == 5) == 12
  expect tiles.count(tile => neighbors(tile).size == 6) == 180
}

test "neighbors share two corners, so the drawing has no cracks" {
  for tile in tiles {
    for other in neighbors(tile) {
      shared = corners(tile).count(a => corners(other).any(b => (a - b).length() < 1e-9))
      expect shared == 2
    }
  }
}

test "the tiles are of much the same size" {
  for tile in tiles {
    for other in neighbors(tile) {
      expect 13.0 < sphere.degrees_between(center(tile), center(other)) < 18.0
    }
  }
}

test "a step east is undone by the step back, even across longitude 180" {
  for tile in tiles {
    for other in neighbors(tile) {
      expect degrees_east(tile, other) == -degrees_east(other, tile)
    }
  }

  before = nearest_tile(sphere.point_at(0.0, 165.0))
  after = nearest_tile(sphere.point_at(0.0, -165.0))
  expect 15 < degrees_east(before, after) < 45
}

test "the date line is crossed at longitude 180, and not at longitude 0" {
  at = [165.0, -165.0, -15.0, 15.0].map(it => nearest_tile(sphere.point_at(0.0, it)))
  expect date_line_crossing(at[0], at[1]) == 1 and date_line_crossing(at[1], at[0]) == -1
  expect date_line_crossing(at[2], at[3]) == 0 and date_line_crossing(at[3], at[2]) == 0
}

test "a tile is the nearest one to its own center" (tile: Tile) {
  expect nearest_tile(center(tile)) == tile
}

test "steps north, south, east and west can reach every tile" {
  var seen = Set.of([Tile(0)])
  for _ in 0..30 {
    for tile in tiles.filter(it => seen.has(it)) {
      for (east, north) in [(1.0, 0.0), (-1.0, 0.0), (0.0, 1.0), (0.0, -1.0)] {
        seen.add(neighbor_toward(tile, east, north))
      }
    }
  }

  expect seen.size == tile_count
}

test "a tile is no steps from itself, and one more from any other than its nearest neighbor is" {
  for from in tiles {
    for to in tiles {
      nearest =
        neighbors(from).map(next => steps_between(next, to)).min() else panic("no neighbors")
      expect steps_between(from, to) == (if from == to { 0 } else { nearest + 1 })
    }
  }
}
