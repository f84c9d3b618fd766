// Each tile's vegetation and its temperature in every season, worked out from the terrain and the
// sunlight.
import ./calendar { Season, season_count }
import ./globe { Tile, neighbors, tile_count }
import ./sunlight { Sunlight }
import ./terrain { Ground, Terrain, WaterDistance, count_beside, far_from_water, has_sea_within }
import ./vegetation { Vegetation, vegetation_for }

// Temperatures are in degrees Celsius.
pub const coldest_mild = 8
pub const warmest_mild = 22

// A mountain cools each tile beside it, and two cool it twice as much. More add nothing.
pub const mountain_chill = 5
const most_mountains_felt = 2

// A village's hearths warm its own tile and those beside it, but are only lit while it's cold.
pub const hearth_warmth = 6

// A tile that had this much sun in a year, evenly spread, would stay at freezing point.
const freezing_hours = 1400
const hours_per_degree = 45

// The ground is slow to warm and to cool, so it feels the sun of this many seasons.
const seasons_remembered = 4

// The share of a tile's warmth that comes from those seasons, as a percentage. The rest comes from
// the whole year, so a coast has gentler summers and winters.
const inland_swing = 50
const coastal_swing = 35

pub type Feel = cold | mild | hot

pub fn feel_of(temperature: Int) -> Feel {
  if temperature < coldest_mild { :cold } else if temperature > warmest_mild { :hot } else { :mild }
}

pub type Place {
  pub readonly ground: Ground,
  pub readonly yearly_hours: Int,
  pub readonly water: WaterDistance,
  pub readonly vegetation: Vegetation,
  pub readonly temperatures: List<Int>,
}
  claim @vegetation == vegetation_for(@yearly_hours, @water)
  claim @temperatures.size == season_count

pub type Climate { places: List<Place> }
  claim @places.size == tile_count

// The rule as README.md gives it. Its figures are written out, and it shares no helper with the
// code below, so that a slip there can't change both.
pub spec fn temperature_by_rule(
  land: Terrain,
  sunlight: Sunlight,
  tile: Tile,
  season: Season,
) -> Int {
  recent = hours_in_last_four(sunlight, tile, season)
  year = sunlight.in_year(tile)
  felt = if is_on_or_beside(land, tile, :sea) {
    (35 * 6 * recent + 65 * year) / 100
  } else {
    (6 * recent + year) / 2
  }

  mountains = neighbors(tile).count(other => land[other] == :mountain)
  outdoors = (felt - 1400).floor_div(45) - 5 * min(mountains, 2)
  if outdoors < 8 and is_on_or_beside(land, tile, :village) {
    min(outdoors + 6, 8)
  } else {
    outdoors
  }
}

spec fn hours_in_last_four(sunlight: Sunlight, tile: Tile, season: Season) -> Int {
  sunlight.in_season(tile, season)
    + sunlight.in_season(tile, (season + 23) % 24)
    + sunlight.in_season(tile, (season + 22) % 24)
    + sunlight.in_season(tile, (season + 21) % 24)
}

spec fn is_on_or_beside(land: Terrain, tile: Tile, ground: Ground) -> Bool {
  land[tile] == ground or any other in neighbors(tile) { land[other] == ground }
}

// Whether every figure of a climate is the one that the rules give, for this land in this light.
pub spec fn is_climate_of(climate: Climate, land: Terrain, sunlight: Sunlight) -> Bool {
  every tile: Tile { is_place_of(climate.at(tile), land, sunlight, tile) }
}

spec fn is_place_of(place: Place, land: Terrain, sunlight: Sunlight, tile: Tile) -> Bool {
  place.ground == land[tile]
    and place.yearly_hours == sunlight.in_year(tile)
    and is_distance_to_sea(land, tile, place.water)
    and every season: Season {
      place.temperatures[season] == temperature_by_rule(land, sunlight, tile, season)
    }
}

spec fn is_distance_to_sea(land: Terrain, tile: Tile, water: WaterDistance) -> Bool {
  every steps in 0..far_from_water { (water <= steps) == has_sea_within(land, tile, steps) }
}

pub fn Climate.of(land: Terrain, sunlight: Sunlight) -> Climate {
  claim is_climate_of(result, land, sunlight)

  Climate { places: List.filled_by(tile_count, tile => place_in(land, sunlight, tile)) }
}

pub fn Climate.at(self, tile: Tile) -> read Place { @places[tile] }

// One tile's climate, without working out the rest.
pub fn place_in(land: Terrain, sunlight: Sunlight, tile: Tile) -> Place {
  claim is_place_of(result, land, sunlight, tile)

  water = terrain.water_distance(land, tile)
  yearly_hours = sunlight.in_year(tile)
  swing = if water <= 1 { coastal_swing } else { inland_swing }
  chill = mountain_chill * min(count_beside(land, tile, :mountain), most_mountains_felt)
  has_hearths = land[tile] == :village or count_beside(land, tile, :village) > 0
  prove (water <= 1) == is_on_or_beside(land, tile, :sea)
  prove has_hearths == is_on_or_beside(land, tile, :village)
  temperatures = List.filled_by(season_count, season => {
    outdoors = sun_warmth(yearly_hours, recent_pace(sunlight, tile, season), swing) - chill
    if has_hearths { beside_hearths(outdoors) } else { outdoors }
  })

  vegetation = vegetation_for(yearly_hours, water)
  Place { ground: land[tile], yearly_hours, water, vegetation, temperatures }
}

// The hours of sun that a whole year would have, if it were all like the last few seasons.
fn recent_pace(sunlight: Sunlight, tile: Tile, season: Season) -> Int {
  claim result == 6 * hours_in_last_four(sunlight, tile, season)

  var hours = 0
  for ago in 0..seasons_remembered {
    // The seasons that have been added so far, newest first.
    invariant hours
      == (if ago > 0 { Int(sunlight.in_season(tile, season)) } else { 0 })
        + (if ago > 1 { Int(sunlight.in_season(tile, (season + 23) % 24)) } else { 0 })
        + (if ago > 2 { Int(sunlight.in_season(tile, (season + 22) % 24)) } else { 0 })
        + (if ago > 3 { Int(sunlight.in_season(tile, (season + 21) % 24)) } else { 0 })

    hours += sunlight.in_season(tile, (season + season_count - ago) % season_count)
  }

  hours * season_count / seasons_remembered
}

fn sun_warmth(yearly_hours: Int, recent_pace: Int, swing: Int) -> Int {
  felt = (recent_pace * swing + yearly_hours * (100 - swing)) / 100
  (felt - freezing_hours).floor_div(hours_per_degree)
}

fn beside_hearths(outdoors: Int) -> Int {
  // A village never spoils a season that was mild, and never makes one colder.
  claim result >= outdoors and (result > warmest_mild) == (outdoors > warmest_mild)

  if outdoors >= coldest_mild { outdoors } else { min(outdoors + hearth_warmth, coldest_mild) }
}

// These are about harm, and have none of the rule's figures. Shade never warms a tile.
pub proof fn less_sun_never_warms(
  land: Terrain,
  dim: Sunlight,
  bright: Sunlight,
  tile: Tile,
  season: Season,
) {
  require every it: Season { dim.in_season(tile, it) <= bright.in_season(tile, it) }

  claim temperature_by_rule(land, dim, tile, season)
    <= temperature_by_rule(land, bright, tile, season)
}

// A piece changes no temperature but those of its own tile and its neighbors.
pub proof fn warmth_is_local(
  before: Terrain,
  after: Terrain,
  sunlight: Sunlight,
  tile: Tile,
  season: Season,
) {
  require before[tile] == after[tile]
  require every other in neighbors(tile) { before[other] == after[other] }

  claim temperature_by_rule(before, sunlight, tile, season)
    == temperature_by_rule(after, sunlight, tile, season)
}

// A village on open land spoils no grazing and no mild season, on any tile.
pub proof fn a_village_closes_nothing(
  before: Climate,
  after: Climate,
  land: Terrain,
  built: Terrain,
  sunlight: Sunlight,
  site: Tile,
  tile: Tile,
) {
  require is_climate_of(before, land, sunlight) and is_climate_of(after, built, sunlight)
  require land[site] == :open
  require every it: Tile {
    built[it] == (if it == site { :village } else { land[it] })
  }

  claim after.at(tile).vegetation == before.at(tile).vegetation
  claim every season: Season {
    temperature = before.at(tile).temperatures[season]
    if temperature >= 8 { after.at(tile).temperatures[season] == temperature }
  }

  prove every steps in 0..far_from_water {
    has_sea_within(land, tile, steps) == has_sea_within(built, tile, steps)
  } by {
    terrain.only_seas_give_water(land, built, tile, steps)
  }
}
