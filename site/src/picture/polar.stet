// Flattens the globe into a disc of radius 100, as seen from the pole that's nearer the camp. A
// circuit is then a loop, which can be seen all at once.
import vectors { vec2 }
import ../rules/globe { Tile }
import ../rules/sphere { Point }
import ./camera { Pixel }

// The rim is this far from the pole. Beyond it the tiles would be too stretched to read.
const degrees_to_rim = 120.0

// The camp is at the bottom of the disc.
pub fn flatten(point: Point, camp: Tile) -> Pixel {
  angle = (sphere.longitude(point) - sphere.longitude(globe.center(camp))).to_radians()
  across = if globe.latitude(camp) >= 0.0 { angle.sin() } else { -angle.sin() }
  vec2(across, angle.cos()) * (from_pole(point, camp) / degrees_to_rim * 100.0)
}

pub fn tiles_shown(camp: Tile) -> List<Tile> {
  globe.tiles.filter(tile => from_pole(globe.center(tile), camp) < degrees_to_rim + 12.0)
}

// A tile across the equator from the camp, by which to flatten the globe from its other pole.
pub fn mirror_of(camp: Tile) -> Tile {
  longitude = sphere.longitude(globe.center(camp))
  globe.nearest_tile(
    sphere.point_at(if globe.latitude(camp) >= 0.0 { -30.0 } else { 30.0 }, longitude)
  )
}

// A trail without its steps beyond the rim. Near the far pole, those would cut across the disc.
pub fn stretches_shown(stops: [Tile], camp: Tile) -> List<List<Tile>> {
  var stretches = List<List<Tile>>()
  for i, stop in stops {
    is_joined =
      i > 0 and stops[i - 1..=i].any(it => from_pole(globe.center(it), camp) < degrees_to_rim)
    if is_joined { stretches[stretches.size - 1].push(stop) } else { stretches.push([stop]) }
  }

  stretches.filter(stretch => stretch.any(it => from_pole(globe.center(it), camp) < degrees_to_rim))
}

// The points as an SVG polygon or polyline lists them.
pub fn points_of(points: [Point], camp: Tile) -> Text {
  pixels = points.map(point => flatten(point, camp))
  pixels.map(pixel => "{pixel.x.to_fixed(1)},{pixel.y.to_fixed(1)}").join(" ")
}

fn from_pole(point: Point, camp: Tile) -> F64 {
  if globe.latitude(camp) >= 0.0 {
    90.0 - sphere.latitude(point)
  } else {
    90.0 + sphere.latitude(point)
  }
}

test "the pole is in the middle, and east runs counterclockwise from the camp at the bottom" {
  camp = globe.nearest_tile(sphere.point_at(30.0, 40.0))
  longitude = sphere.longitude(globe.center(camp))
  expect flatten(sphere.north_pole, camp).length() < 1e-6
  expect (flatten(sphere.point_at(30.0, longitude), camp) - vec2(0.0, 50.0)).length() < 1e-6
  expect (flatten(sphere.point_at(30.0, longitude + 90.0), camp) - vec2(50.0, 0.0)).length() < 1e-6
}

test "a loop round the far pole isn't drawn, and a trail that leaves the disc is cut at the rim" {
  expect stretches_shown([189, 190, 191, 189], 52).is_empty()
  expect stretches_shown([189, 190, 191, 189], mirror_of(52)) == [[189, 190, 191, 189]]
  expect stretches_shown([130, 151, 163, 151, 130], 52) == [[130, 151], [151, 130]]
}
