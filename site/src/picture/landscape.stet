// How each tile looks just now. The climate changes in steps, and the look eases after it.
import ../rules/calendar { Season }
import ../rules/climate { Climate }
import ../rules/globe { Tile, neighbors, tile_count }
import ../rules/terrain { Ground }
import ../rules/trail
import ../rules/vegetation { Vegetation }
import ./colors { Color }
import ./lens { Lens }

pub const sea_level = 0.972

// `growth` is the size of what stands on the tile, and `bloom` that of its flowers, from 0 to 1.
pub data Look {
  ground: Ground,
  vegetation: Vegetation,
  temperature: Int,
  color: Color,
  height: F64,
  growth: F64,
  bloom: F64,
}

pub type Landscape { looks: List<Look> }

pub fn Landscape.of(climate: Climate, season: Season, lens: Lens) -> Landscape {
  Landscape { looks: List.filled_by(tile_count, tile => settled_look(climate, tile, season, lens)) }
}

pub fn Landscape.at(self, tile: Tile) -> read Look { @looks[tile] }

// Moves a share of the way to the other landscape. Whatever is new on a tile grows from nothing.
pub fn Landscape.approach(edit self, goal: Landscape, share: F64) {
  for tile, wanted in goal.looks {
    now = @looks[tile]
    is_new = now.ground != wanted.ground or now.vegetation != wanted.vegetation
    growth = if is_new { 0.0 } else { now.growth }
    @looks[tile] = Look {
      ..wanted,
      color: now.color.mix(wanted.color, share),
      height: now.height + (wanted.height - now.height) * share,
      growth: growth + (wanted.growth - growth) * share,
      bloom: now.bloom + (wanted.bloom - now.bloom) * share,
    }
  }
}

fn settled_look(climate: Climate, tile: Tile, season: Season, lens: Lens) -> Look {
  place = climate.at(tile)
  temperature = place.temperatures[season]
  depth = F64(neighbors(tile).count(other => climate.at(other).ground == :sea)) / 6.0
  Look {
    ground: place.ground,
    vegetation: place.vegetation,
    temperature,
    color: lens.color(place, temperature, depth) * (0.97 + 0.06 * quirk(tile, 0)),
    height: if place.ground == :sea { sea_level } else { 0.996 + 0.008 * quirk(tile, 1) },
    growth: if lens == :land or place.ground != :open { 1.0 } else { 0.0 },
    bloom: if lens == :land and trail.obstacle(place, season) is none { 1.0 } else { 0.0 },
  }
}

// A number from 0 to 1 that looks random, but is always the same for these two.
pub fn quirk(subject: Int, index: Int) -> F64 {
  ((F64(subject) * 12.9898 + F64(index) * 78.233).sin() * 43758.5453).floor_mod(1.0)
}
