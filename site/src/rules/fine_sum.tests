// Holds the sunlight to a slow sum with over thirty times its samples. That's written from
// README.md's figures, and uses none of the arithmetic in sky.stet or sunlight.stet.
import math { tau }
import vectors { vec3 }
import ./calendar { Season, seasons }
import ./globe { Tile, tiles }
import ./helpers { solved }
import ./levels { Level }
import ./sky { Brightness, Orbit, Sky, Tilt }
import ./sphere { Point }
import ./sunlight { Sunlight }
import ./world { World }

// The samples wind from pole to pole by the golden angle, so no two share a latitude or a
// longitude, and a thin shadow can't hide between their rows.
const samples_in_a_degree = 800
const golden_angle = 137.50776405003785

table edges_of(orbit: Orbit) -> (F64, F64) {
  :inner  => (1.22, 1.56)
  :middle => (1.60, 1.94)
  :outer  => (1.98, 2.32)
}

data Hoop { axis: Point, near: F64, far: F64 }

// Turns a direction about the line of the equinoxes.
fn leaned(point: Point, degrees: Int) -> Point {
  (sine, cosine) = (F64(degrees).to_radians().sin(), F64(degrees).to_radians().cos())
  vec3(point.x, point.y * cosine - point.z * sine, point.y * sine + point.z * cosine)
}

fn light_on(ground: Point, sun: Point, hoops: [Hoop]) -> F64 {
  var light = ground.dot(sun)
  if light <= 0.0 { return 0.0 }
  for hoop in hoops {
    // The ray only meets the ring's plane if the ground and the sun are on opposite sides of it.
    (depth, climb) = (ground.dot(hoop.axis), sun.dot(hoop.axis))
    if depth * climb >= 0.0 { continue }
    if hoop.near <= (ground - sun * (depth / climb)).length() <= hoop.far { light *= 0.12 }
  }

  light
}

// Each tile's hours in a season, not rounded.
fn fine_hours(sky: Sky, season: Season) -> List<F64> {
  along = tau * (F64(season) + 0.5) / 24.0
  sun = leaned(vec3(along.cos(), along.sin(), 0.0), sky.tilt)
  hoops = sky.rings.map((orbit, lean) => {
    (near, far) = edges_of(orbit)
    Hoop { axis: leaned(sphere.north_pole, lean), near, far }
  })

  // Item i is the total of the i samples that are furthest south.
  var totals: List<F64> = [0.0]
  for i in 0..180 * samples_in_a_degree {
    latitude = (F64(i) + 0.5) / F64(samples_in_a_degree) - 90.0
    totals.push(totals[i] + light_on(sphere.point_at(latitude, F64(i) * golden_angle), sun, hoops))
  }

  tiles.map(tile => {
    (from, to) = (sample_at(globe.latitude(tile) - 6.25), sample_at(globe.latitude(tile) + 6.25))
    (totals[to] - totals[from]) / F64(to - from) * 365.0 * F64(sky.brightness) / 100.0
  })
}

fn sample_at(latitude: F64) -> Int {
  ((latitude + 90.0) * F64(samples_in_a_degree)).round().to_int() else panic("not a latitude")
}

// How many hours more than the fine sum each tile is given.
fn errors(sunlight: Sunlight, season: Season) -> List<F64> {
  fine = fine_hours(sunlight.sky, season)
  tiles.map(tile => F64(sunlight.in_season(tile, season)) - fine[tile])
}

fn worst(found: [F64]) -> F64 { found.map(it => it.abs()).max() else panic("no tiles") }

fn mean_size(found: [F64]) -> F64 {
  var total = 0.0
  for error in found { total += error.abs() }
  total / F64(found.size)
}

// The most that any tile is out by in one season, and over the year.
fn worst_in_year(sky: Sky) -> (F64, F64) {
  sunlight = Sunlight.under(sky)
  var in_season = 0.0, in_year = List.filled(tiles.size, 0.0)
  for season in seasons {
    found = errors(sunlight, season)
    in_season = max(in_season, worst(found))
    for tile in tiles { in_year[tile] += found[tile] }
  }

  (in_season, worst(in_year))
}

fn sky_with(tilt: Tilt, rings: [(Orbit, Int)]) -> Sky {
  var sky = Sky { tilt }
  for (orbit, lean) in rings { sky.rings[orbit] = lean }
  sky
}

// The sliders stop at every fifth degree.
type Stop = Int where -18 <= it <= 18

test "with no rings, each tile has the fine sum's hours, to the nearest one" (
  tilt: Tilt,
  brightness: Brightness,
  season: Season,
) {
  expect worst(errors(Sunlight.under(Sky { tilt, brightness }), season)) < 0.6
}

test "under any sky in the sandbox, a tile is out by under 25 hours, and the mean tile by under 5" (
  tilt: Tilt,
  stops: Map<Orbit, Stop>,
  season: Season,
) {
  found =
    errors(Sunlight.under(sky_with(tilt, stops.map((orbit, stop) => (orbit, stop * 5)))), season)
  expect worst(found) < 25.0 and mean_size(found) < 5.0
}

test "in the puzzles, a tile is out by under 13 hours" (
  level: Level,
  stops: Map<Orbit, Stop>,
  season: Season,
) {
  if level == :sandbox { return }
  var world = World(level)
  for orbit in Orbit.all { world.remove_ring(orbit) }
  for orbit, stop in stops {
    if world.rings_left() > 0 { world.set_ring(orbit, stop * 5) }
  }

  expect worst(errors(Sunlight.under(world.sky), season)) < 13.0
}

// Generated skies seldom come near those limits. So each of these has its own, just above its error
// today, for a season and for the year. The first was reported. The rest are the worst that a sweep
// of the sliders found with one ring, with two, with three, and in the puzzles.
test "the thinnest shadows are no further out than they're known to be" {
  for (sky, season_limit, year_limit) in [
    (sky_with(6, [(:inner, 0), (:outer, 90)]), 15.0, 43.0),
    (sky_with(1, [(:outer, 0)]), 15.0, 88.0),
    (sky_with(23, [(:inner, 0), (:outer, 0)]), 20.0, 79.0),
    (sky_with(3, [(:inner, 0), (:middle, 5), (:outer, 0)]), 24.0, 195.0),
    (Sky { ..sky_with(22, [(:inner, 0)]), brightness: 110 }, 12.5, 45.0),
  ] {
    (in_season, in_year) = worst_in_year(sky)
    expect in_season < season_limit and in_year < year_limit
  }
}

// The rings that meet par throw broad shadows for most of the year, so here a slip in a ring's size
// or lean stands out from the sampling.
test "the rings that mend each world take the hours that the fine sum says" {
  for (level, season_limit) in [
    (Level.dewdrop, 10.0),
    (:halo, 2.5),
    (:crown, 4.5),
    (:topple, 2.5),
  ] {
    (in_season, in_year) = worst_in_year(solved(level).sky)
    expect in_season < season_limit and in_year < 18.0
  }
}
