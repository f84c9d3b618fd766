// Where the nomads may step, and what makes their year an unbroken circuit.
import ./calendar { Season, season_count }
import ./climate { Climate, Place, feel_of }
import ./globe { Tile, date_line_crossing, degrees_east, neighbors }

pub const full_circle = 360

pub type Obstacle = sea | mountain | ice | hunger | cold | heat

// What keeps the nomads off a tile in a season, if anything does.
pub fn obstacle(place: Place, season: Season) -> Obstacle? {
  claim (result is none) == is_welcoming(place, season)
  claim if result is some(reason) { is_true_of(reason, place, season) }

  if place.ground == :sea { return :sea }
  if place.ground == :mountain { return :mountain }
  if place.ground != :village and not place.vegetation.feeds_herds {
    return if place.vegetation == :ice { :ice } else { :hunger }
  }

  match feel_of(place.temperatures[season]) {
    :cold => :cold
    :hot => :heat
    :mild => none
  }
}

// The rule as the player is told it: mild land, with grazing or a village to feed the herds.
pub spec fn is_welcoming(place: Place, season: Int) -> Bool {
  is_fed = place.ground == :village or (place.ground == :open and place.vegetation.feeds_herds)
  is_fed and 8 <= place.temperatures[season] <= 22
}

// The player is never sent to mend something that isn't wrong.
spec fn is_true_of(reason: Obstacle, place: Place, season: Season) -> Bool {
  match reason {
    :sea => place.ground == :sea
    :mountain => place.ground == :mountain
    :ice => place.ground == :open and place.vegetation == :ice
    :hunger => place.ground == :open and place.vegetation is :barrens | :desert
    :cold => place.temperatures[season] < 8
    :heat => place.temperatures[season] > 22
  }
}

// A walk lists the camp, and then the tile on which each season is spent. So the step to
// `stops[season + 1]` is taken as that season comes.
pub spec fn is_walk(climate: Climate, camp: Tile, stops: [Tile]) -> Bool {
  1 <= stops.size <= season_count + 1 and stops[0] == camp and every season in 0..stops.size - 1 {
    (from, to) = (stops[season], stops[season + 1])
    (from == to or neighbors(to).has(from)) and is_welcoming(climate.at(to), season)
  }
}

pub spec fn degrees_walked(stops: [Tile]) -> Int {
  if stops.size < 2 { return 0 }
  degrees_walked(stops[..stops.size - 1])
    + degrees_east(stops[stops.size - 2], stops[stops.size - 1])
}

// A circuit takes the whole year, goes east all the way round the world, and ends at the camp.
pub spec fn is_circuit(climate: Climate, camp: Tile, stops: [Tile]) -> Bool {
  is_walk(climate, camp, stops)
    and stops.size == season_count + 1
    and stops[season_count] == camp
    and degrees_walked(stops) >= 360
}

// How many more times a walk crosses the date line going east than going west.
pub spec fn laps(stops: [Tile]) -> Int {
  if stops.size < 2 { return 0 }
  laps(stops[..stops.size - 1]) + date_line_crossing(stops[stops.size - 2], stops[stops.size - 1])
}

// This is about harm, and says what a circuit is without counting degrees. No year is called one
// unless it really goes east round the axis, and none that does is turned down for a rounding.
pub proof fn circuits_go_round_the_axis(climate: Climate, camp: Tile, stops: [Tile]) {
  require is_walk(climate, camp, stops)
  require stops.size == season_count + 1 and stops[season_count] == camp

  claim is_circuit(climate, camp, stops) == (laps(stops) >= 1)

  degrees_add_up(climate, camp, stops)
}

proof fn degrees_add_up(climate: Climate, camp: Tile, stops: [Tile]) {
  require is_walk(climate, camp, stops)

  claim degrees_walked(stops)
    == globe.longitude(stops[stops.size - 1]) - globe.longitude(camp) + 360 * laps(stops)

  if stops.size >= 2 {
    degrees_add_up(climate, camp, stops[..stops.size - 1])
    globe.steps_are_true(stops[stops.size - 2], stops[stops.size - 1])
  }
}

pub type Trail { pub readonly stops: List<Tile>, pub readonly east: Int, pub readonly moves: Int }
  claim @stops.size >= 1 and @east == degrees_walked(@stops)

pub fn Trail.from(camp: Tile) -> Trail { Trail { stops: [camp], east: 0, moves: 0 } }

pub fn Trail.camp(self) -> Tile { @stops[0] }

pub fn Trail.end(self) -> Tile { @stops[@stops.size - 1] }

// How many seasons the trail lasts.
pub fn Trail.length(self) -> Int { @stops.size - 1 }

// This trail with one more season, spent on the given tile.
pub fn Trail.then(self, tile: Tile) -> Trail {
  claim result.stops == @stops + [tile] and result.east == @east + degrees_east(@end(), tile)

  Trail {
    stops: copy @stops + [tile],
    east: @east + degrees_east(@end(), tile),
    moves: if tile == @end() { @moves } else { @moves + 1 },
  }
}
