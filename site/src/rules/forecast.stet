// Goes from the player's world to its climate, each band's route, and where two bands meet.
import ./calendar { Season }
import ./circuits { Circuits }
import ./climate { Climate, is_climate_of }
import ./globe { Tile }
import ./meeting { Meeting, best_meeting }
import ./scouts { Route, find_route }
import ./sunlight { Sunlight }
import ./trail { is_circuit, is_walk }
import ./world { Band, World }

// `second_route` is the Herons'. There's a meeting when two bands both have a circuit.
pub data Forecast {
  climate: Climate,
  route: Route,
  second_route: Route? = none,
  meeting: Meeting? = none,
}

pub fn Forecast.is_solved(self) -> Bool {
  if @second_route is none { @route.is_circuit } else { @meeting?.prospect == :fair }
}

pub data Journey { key band: Band, route: Route }

pub fn Forecast.journeys(self) -> List<Journey> {
  larks = Journey { band: :larks, route: @route }
  [larks, Journey { band: :herons, route: @second_route else return [larks] }]
}

// The journey that the player is told about. A broken one comes before the band that they chose.
pub fn Forecast.featured(self, chosen: Band) -> Journey {
  larks = Journey { band: :larks, route: @route }
  herons = Journey { band: :herons, route: @second_route else return larks }
  if larks.route.is_circuit != herons.route.is_circuit {
    return if larks.route.is_circuit { herons } else { larks }
  }

  if chosen == :larks { larks } else { herons }
}

// Sunlight is slow to work out, so the caller passes what it last had. That's only used if it's of
// this world's sky.
pub fn forecast_for(world: World, known: Sunlight) -> Forecast {
  claim any sunlight: Sunlight {
    sunlight.sky == world.sky and is_climate_of(result.climate, world.terrain(), sunlight)
  }

  claim is_walk(result.climate, world.camp, result.route.trail.stops)
  claim result.route.is_circuit == is_circuit(result.climate, world.camp, result.route.trail.stops)
  claim every stops: List<Tile> {
    if is_circuit(result.climate, world.camp, stops) { result.route.is_circuit }
  }

  // These two are about harm, and don't use the rule in trail.stet, in case that has a slip in it.
  // Nobody is led into the sea or up a mountain.
  claim every stop in result.route.trail.stops {
    world.ground(stop) != :sea and world.ground(stop) != :mountain
  }

  // Nobody freezes, bakes or starves.
  claim every season in 0..result.route.trail.length() {
    place = result.climate.at(result.route.trail.stops[season + 1])
    is_waste = place.vegetation is :ice | :barrens | :desert
    0 < place.temperatures[season] < 30 and (place.ground == :village or not is_waste)
  }

  sunlight = if known.sky == world.sky { known } else { Sunlight.under(world.sky) }
  climate = Climate.of(world.terrain(), sunlight)
  route = find_route(climate, world.camp)
  second_camp = world.second_camp else return Forecast { climate, route }
  second_route = find_route(climate, second_camp)
  if not route.is_circuit or not second_route.is_circuit {
    return Forecast { climate, route, second_route }
  }

  (larks, herons) = (Circuits(climate, world.camp), Circuits(climate, second_camp))
  meeting = best_meeting(larks, herons)
  Forecast {
    climate,
    route: by_way_of(route, larks, meeting.season, meeting.larks),
    second_route: by_way_of(second_route, herons, meeting.season, meeting.herons),
    meeting,
  }
}

// A band only leaves the trail that it would take alone if that misses the meeting.
fn by_way_of(alone: Route, circuits: Circuits, season: Season, tile: Tile) -> Route {
  if alone.trail.stops[season + 1] == tile { return alone }
  Route { trail: circuits.through(season, tile), is_circuit: true }
}
