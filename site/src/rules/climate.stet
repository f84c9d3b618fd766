// Each tile's vegetation and its temperature in every season, worked out from the terrain and the
// sunlight.
import ./calendar { Season, season_count }
import ./globe { Tile, tile_count }
import ./sunlight { Sunlight }
import ./terrain { Ground, Terrain, WaterDistance, count_beside, far_from_water, has_sea_within }
import ./vegetation { Vegetation, vegetation_for }

// Temperatures are in degrees Celsius.
pub const coldest_mild = 8
pub const warmest_mild = 22

// A mountain cools each tile beside it, and two cool it twice as much. More add nothing.
pub const mountain_chill = 5
const most_mountains_felt = 2

// A village's hearths warm its own tile and those beside it, but are only lit while it's cold.
pub const hearth_warmth = 6

// A tile that had this much sun in a year, evenly spread, would stay at freezing point.
const freezing_hours = 1400
const hours_per_degree = 45

// The ground is slow to warm and to cool, so it feels the sun of this many seasons.
const seasons_remembered = 4

// The share of a tile's warmth that comes from those seasons, as a percentage. The rest comes from
// the whole year, so a coast has gentler summers and winters.
const inland_swing = 50
const coastal_swing = 35

pub type Feel = cold | mild | hot

pub fn feel_of(temperature: Int) -> Feel {
  if temperature < coldest_mild { :cold } else if temperature > warmest_mild { :hot } else { :mild }
}

pub type Place {
  pub readonly ground: Ground,
  pub readonly yearly_hours: Int,
  pub readonly water: WaterDistance,
  pub readonly vegetation: Vegetation,
  pub readonly temperatures: List<Int>,
}
  claim @vegetation == vegetation_for(@yearly_hours, @water)
  claim @temperatures.size == season_count

pub type Climate { places: List<Place> }
  claim @places.size == tile_count

pub fn Climate.of(land: Terrain, sunlight: Sunlight) -> Climate {
  claim every tile: Tile {
    place = result.at(tile)
    place.ground == land[tile] and place.yearly_hours == sunlight.in_year(tile)
  }

  claim every tile: Tile {
    every steps in 0..far_from_water {
      (result.at(tile).water <= steps) == has_sea_within(land, tile, steps)
    }
  }

  distances = terrain.water_distances(land)
  Climate {
    places: List.filled_by(tile_count, tile => survey(land, sunlight, tile, distances[tile])),
  }
}

pub fn Climate.at(self, tile: Tile) -> read Place { @places[tile] }

fn survey(land: Terrain, sunlight: Sunlight, tile: Tile, water: WaterDistance) -> Place {
  yearly_hours = sunlight.in_year(tile)
  swing = if water <= 1 { coastal_swing } else { inland_swing }
  chill = mountain_chill * min(count_beside(land, tile, :mountain), most_mountains_felt)
  has_hearths = land[tile] == :village or count_beside(land, tile, :village) > 0
  temperatures = List.filled_by(season_count, season => {
    outdoors = sun_warmth(yearly_hours, recent_pace(sunlight, tile, season), swing) - chill
    if has_hearths { beside_hearths(outdoors) } else { outdoors }
  })

  vegetation = vegetation_for(yearly_hours, water)
  Place { ground: land[tile], yearly_hours, water, vegetation, temperatures }
}

// The hours of sun that a whole year would have, if it were all like the last few seasons.
fn recent_pace(sunlight: Sunlight, tile: Tile, season: Season) -> Int {
  var hours = 0
  for ago in 0..seasons_remembered {
    hours += sunlight.in_season(tile, calendar.after(season, -ago))
  }

  hours * season_count / seasons_remembered
}

fn sun_warmth(yearly_hours: Int, recent_pace: Int, swing: Int) -> Int {
  felt = (recent_pace * swing + yearly_hours * (100 - swing)) / 100
  (felt - freezing_hours).floor_div(hours_per_degree)
}

fn beside_hearths(outdoors: Int) -> Int {
  // A village never spoils a season that was mild, and never makes one colder.
  claim result >= outdoors and (result > warmest_mild) == (outdoors > warmest_mild)

  if outdoors >= coldest_mild { outdoors } else { min(outdoors + hearth_warmth, coldest_mild) }
}
