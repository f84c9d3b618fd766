import math { pi }
import ./helpers { tile_near }
import ./sky { Lean, Orbit, Tilt }

// The textbook formula for a day's mean light, which takes no samples.
fn textbook_hours(latitude: F64, tilt: F64, season: Season) -> F64 {
  declination = (tilt.to_radians().sin() * ((F64(season) + 0.5) * pi / 12.0).sin()).asin()
  place = latitude.to_radians()
  sunset = (-place.tan() * declination.tan()).clamp(-1.0, 1.0).acos()
  by_height = sunset * place.sin() * declination.sin()
  365.0 * (by_height + place.cos() * declination.cos() * sunset.sin()) / pi
}

test "without rings, each tile gets the light that the textbook gives" {
  tilt = each(0, 23, 60)
  sunlight = Sunlight.under(Sky { tilt })
  for tile in tiles {
    for season in seasons {
      expected = textbook_hours(globe.latitude(tile), F64(tilt), season)
      expect F64(sunlight.in_season(tile, season)).is_near(expected, 5.0)
    }
  }
}

test "the year's light is the total of its seasons'" {
  // With no tilt, the equator gets 365 / pi hours in each of the 24 seasons.
  expect Sunlight.under(Sky { tilt: 0 }).in_year(tile_near(0.0)) == 116 * 24
  expect Sunlight.under(Sky { tilt: 0, brightness: 125 }).in_year(tile_near(0.0)) == 145 * 24
}

test "another ring never brightens a tile" (sky: Sky, orbit: Orbit, lean: Lean) {
  set_time_limit(120s)
  var without = copy sky, within = copy sky
  _ = without.rings.swap_remove(orbit)
  within.rings[orbit] = lean
  (open, shaded) = (Sunlight.under(without), Sunlight.under(within))
  for tile in tiles {
    for season in seasons {
      expect shaded.in_season(tile, season) <= open.in_season(tile, season)
    }
  }
}

test "a level ring's shadow crosses the equator with the seasons, and spares the poles" {
  var sky = Sky { tilt: 30 }
  open = Sunlight.under(sky)
  sky.rings[:inner] = 0
  shaded = Sunlight.under(sky)
  (north, south, pole) = (tile_near(15.0), tile_near(-15.0), tile_near(80.0))
  expect shaded.in_season(south, 6) < open.in_season(south, 6) / 2
  expect shaded.in_season(north, 6) == open.in_season(north, 6)
  expect shaded.in_season(north, 18) < open.in_season(north, 18) / 2
  expect shaded.in_season(south, 18) == open.in_season(south, 18)
  expect shaded.in_year(pole) == open.in_year(pole)
}
