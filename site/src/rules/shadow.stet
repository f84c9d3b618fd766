// Finds which half of the year a ring shades, from the hours of sunlight that the tiles lose to it.
import ./calendar { Season, season_count, seasons }
import ./globe { Tile, tiles }
import ./sky { Brightness, Lean, Orbit, Sky, Tilt }
import ./sunlight { Sunlight }

pub type Shadow = absent | seasonless | mostly_summer | mostly_winter | both

// A sky with no rings. Each ring is tried in it alone, so another's shadow can't hide its own.
pub type BareSky { sunlight: Sunlight }

pub fn BareSky.new(tilt: Tilt, brightness: Brightness) -> BareSky {
  BareSky { sunlight: Sunlight.under(Sky { tilt, brightness }) }
}

pub fn BareSky.shadow_of(self, orbit: Orbit, lean: Lean) -> Shadow {
  var ringed = copy @sunlight.sky
  ringed.rings[orbit] = lean
  shaded = Sunlight.under(ringed)
  var summer: Size = 0, winter: Size = 0
  for tile in tiles {
    for season in seasons {
      lost = @sunlight.in_season(tile, season) - shaded.in_season(tile, season)
      if is_summer(tile, season) { summer += lost } else { winter += lost }
    }
  }

  shadow_taking(summer, winter, @sunlight.sky.tilt)
}

// No tile is centered on the equator.
fn is_summer(tile: Tile, season: Season) -> Bool {
  (globe.latitude(tile) > 0.0) == (season < season_count / 2)
}

expect tiles.all(tile => globe.latitude(tile).abs() > 0.5)

// The shadow that takes so many hours from each half of the year.
fn shadow_taking(summer: Size, winter: Size, tilt: Tilt) -> Shadow {
  // The player is never sent to the half that loses less, nor told that a real shadow isn't there.
  claim if result == :mostly_summer { summer > winter }
  claim if result == :mostly_winter { winter > summer }
  claim if result == :both { summer > 0 and winter > 0 }
  claim (result == :absent) == (summer == 0 and winter == 0)
  claim result == shadow_by_rule(summer, winter, tilt)

  total = summer + winter
  if total == 0 { return :absent }
  if tilt == 0 { return :seasonless }
  if 3 * summer >= 2 * total { return :mostly_summer }
  if 3 * winter >= 2 * total { return :mostly_winter }
  :both
}

// The table in README.md. Two thirds of the whole is twice as much as the rest.
spec fn shadow_by_rule(summer: Int, winter: Int, tilt: Int) -> Shadow {
  if summer == 0 and winter == 0 { return :absent }
  if tilt == 0 { return :seasonless }
  if summer >= 2 * winter {
    :mostly_summer
  } else if winter >= 2 * summer {
    :mostly_winter
  } else {
    :both
  }
}

test shadow_taking {
  0, 0, 0      => :absent
  0, 0, 30     => :absent
  200, 100, 0  => :seasonless
  200, 100, 30 => :mostly_summer
  199, 100, 30 => :both
  100, 199, 30 => :both
  100, 200, 30 => :mostly_winter
}
