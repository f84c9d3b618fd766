// Totals the light that each tile gets, over the hours of the day and the seasons of the year.
import ./calendar { Season, season_count, seasons }
import ./globe { Tile, tile_count, tiles }
import ./sky { Light, Sky }
import ./sphere { Point }

const hours_in_a_season = 365

// The planet spins, so a day's light depends only on latitude. It's measured along thin belts,
// and a tile takes the mean of those that cross it.
const belt_count = 72
const belts_across_a_tile = 5.0
const samples_in_a_day = 60
const belts: List<List<Point>> = List.filled_by(belt_count, belt_samples)

// Light is counted in hours of our own sun, shining from overhead.
pub type Hours = Int where 0 <= it <= 500

// The hours are kept with the sky that they came from, so they can't be taken for another's.
pub type Sunlight { pub readonly sky: Sky, hours: List<[Hours; season_count]> }
  claim @hours.size == tile_count
  claim @hours == hours_under(@sky)

pub fn Sunlight.under(sky: Sky) -> Sunlight {
  claim identical(result.sky, sky)

  Sunlight { sky, hours: hours_under(sky) }
}

fn hours_under(sky: Sky) -> List<[Hours; season_count]> {
  claim result.size == tile_count

  var hours = List<[Hours; season_count]>.filled(tile_count, [0; season_count])
  for season in seasons {
    light = sky.light_at(F64(season) + 0.5)
    by_belt = belts.map(samples => daily_mean(light, samples))
    for tile in tiles {
      share = mean_across(tile, by_belt) * F64(sky.brightness) / 100.0
      hours[tile][season] = (share * F64(hours_in_a_season)).round().to_int_clamped(0, 500)
    }
  }

  hours
}

pub fn Sunlight.in_season(self, tile: Tile, season: Season) -> Hours { @hours[tile][season] }

pub fn Sunlight.in_year(self, tile: Tile) -> Int {
  claim result == range_list(0, 24).sum(season => @in_season(tile, season))

  @hours[tile].sum(hours => Int(hours))
}

fn belt_samples(belt: Int) -> List<Point> {
  latitude = (F64(belt) + 0.5) * 180.0 / F64(belt_count) - 90.0
  List.filled_by(samples_in_a_day, hour => {
    sphere.point_at(latitude, (F64(hour) + 0.5) * 360.0 / F64(samples_in_a_day))
  })
}

fn daily_mean(light: Light, samples: [Point]) -> F64 {
  var total = 0.0
  for point in samples { total += light.on_ground(point) }
  total / F64(samples_in_a_day)
}

// A belt counts for as much of it as the tile covers. No tile is near enough to a pole to run out
// of belts.
fn mean_across(tile: Tile, by_belt: [F64]) -> F64 {
  south = (globe.latitude(tile) + 90.0) / 180.0 * F64(belt_count) - belts_across_a_tile / 2.0
  north = south + belts_across_a_tile
  var total = 0.0
  for belt, light in by_belt {
    covered = min(north, F64(belt + 1)) - max(south, F64(belt))
    if covered > 0.0 { total += light * covered }
  }

  total / belts_across_a_tile
}
