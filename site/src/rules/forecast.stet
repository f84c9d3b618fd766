// Goes from the player's world to its climate, each band's route, and where two bands meet.
import ./calendar { Season }
import ./circuits { Circuits }
import ./climate { Climate, is_climate_of }
import ./globe { Tile }
import ./meeting { Meeting, best_meeting, is_as_said, is_unbeaten }
import ./scouts { Route, find_route }
import ./sunlight { Sunlight }
import ./trail { is_circuit, is_walk, is_welcoming }
import ./world { Band, World }

// `second_route` is the Herons'. There's a meeting when two bands both have a circuit.
pub type Forecast {
  pub readonly world: World,
  pub readonly sunlight: Sunlight,
  pub readonly climate: Climate,
  pub readonly route: Route,
  pub readonly second_route: Route? = none,
  pub readonly meeting: Meeting? = none,
}
  claim @sunlight.sky == @world.sky and is_climate_of(@climate, @world.terrain(), @sunlight)

pub fn Forecast.is_solved(self) -> Bool {
  if @second_route is none { @route.is_circuit } else { @meeting?.prospect == :fair }
}

pub data Journey { key band: Band, route: Route }

pub fn Forecast.journeys(self) -> List<Journey> {
  larks = Journey { band: :larks, route: @route }
  [larks, Journey { band: :herons, route: @second_route else return [larks] }]
}

// The journey that the player is told about. A broken one comes before the band that they chose.
pub fn Forecast.featured(self, chosen: Band) -> Journey {
  claim identical(
    some(result.route),
    if result.band == :larks { some(@route) } else { @second_route },
  )
  claim result.route.is_circuit == (@route.is_circuit and @second_route?.is_circuit != false)
  claim if @second_route?.is_circuit == @route.is_circuit { result.band == chosen }

  larks = Journey { band: :larks, route: @route }
  herons = Journey { band: :herons, route: @second_route else return larks }
  if larks.route.is_circuit != herons.route.is_circuit {
    return if larks.route.is_circuit { herons } else { larks }
  }

  if chosen == :larks { larks } else { herons }
}

// Sunlight is slow to work out, so the caller passes what it last had. That's only used if it's of
// this world's sky.
pub fn forecast_for(world: World, known: Sunlight) -> Forecast {
  claim identical(result.world, world)
  claim if known.sky == world.sky { identical(result.sunlight, known) }
  claim is_route_from(world.camp, result.route, result.climate)
  claim is_harmless(result.route, world, result.climate)
  claim (result.second_route is none) == (world.second_camp is none)
  claim if world.second_camp is some(second_camp) and result.second_route is some(herons) {
    is_route_from(second_camp, herons, result.climate)
      and is_harmless(herons, world, result.climate)
  }

  claim (result.meeting is not none)
    == (result.route.is_circuit and result.second_route?.is_circuit == true)
  claim if result.meeting is some(meeting) { is_best_meeting(meeting, result) }

  // With no meeting, each band goes as it would alone.
  claim if result.meeting is none {
    identical(result.route, find_route(result.climate, world.camp))
      and identical(
        result.second_route,
        world.second_camp.map(it => find_route(result.climate, it)),
      )
  }

  claim if world.second_camp is none { result.is_solved() == result.route.is_circuit }

  // A world with two bands is solved if any fair is possible, and only if the trails show one.
  claim misses_no_fair(result)
  claim if result.is_solved() and result.second_route is some(herons) {
    result.meeting is some(fair)
      and is_fair(result, result.route.trail.stops, herons.trail.stops, fair.season)
  }

  sunlight = if known.sky == world.sky { known } else { Sunlight.under(world.sky) }
  climate = Climate.of(world.terrain(), sunlight)
  route = find_route(climate, world.camp)
  second_camp = world.second_camp else return Forecast { world, sunlight, climate, route }
  second_route = find_route(climate, second_camp)
  if not route.is_circuit or not second_route.is_circuit {
    return Forecast { world, sunlight, climate, route, second_route }
  }

  (larks, herons) = (Circuits(climate, world.camp), Circuits(climate, second_camp))
  meeting = best_meeting(larks, herons)
  first = by_way_of(route, larks, meeting.season, meeting.larks)
  second = by_way_of(second_route, herons, meeting.season, meeting.herons)

  // A detour for the meeting is a walk like any other.
  proof walks_are_harmless(first, world.camp, world, climate, sunlight)
  proof walks_are_harmless(second, second_camp, world, climate, sunlight)
  Forecast { world, sunlight, climate, route: first, second_route: second, meeting }
}

// A band only leaves the trail that it would take alone if that misses the meeting.
fn by_way_of(alone: Route, circuits: Circuits, season: Season, tile: Tile) -> Route {
  proved require circuits.cover(season, tile) and alone.is_circuit
  proved require is_circuit(circuits.climate, circuits.camp, alone.trail.stops)
  claim result.is_circuit and is_circuit(circuits.climate, circuits.camp, result.trail.stops)
  claim result.trail.stops[season + 1] == tile

  if alone.trail.stops[season + 1] == tile { return alone }
  Route { trail: circuits.through(season, tile), is_circuit: true }
}

// A route is a true walk. It's called a circuit only if it is one, and always if there's any.
spec fn is_route_from(camp: Tile, route: Route, climate: Climate) -> Bool {
  is_walk(climate, camp, route.trail.stops)
    and route.is_circuit == is_circuit(climate, camp, route.trail.stops)
    and every stops: List<Tile> {
      if is_circuit(climate, camp, stops) { route.is_circuit }
    }
}

// This is about harm, and doesn't use the rule in trail.stet, in case that has a slip in it. Nobody
// is led into the sea or up a mountain, and nobody freezes, bakes or starves.
spec fn is_harmless(route: Route, world: World, climate: Climate) -> Bool {
  is_on_land = every stop in route.trail.stops {
    world.ground(stop) != :sea and world.ground(stop) != :mountain
  }

  is_on_land and every season in 0..route.trail.length() {
    place = climate.at(route.trail.stops[season + 1])
    is_waste = place.vegetation is :ice | :barrens | :desert
    0 < place.temperatures[season] < 30 and (place.ground == :village or not is_waste)
  }
}

proof fn walks_are_harmless(
  route: Route,
  camp: Tile,
  world: World,
  climate: Climate,
  sunlight: Sunlight,
) {
  require is_climate_of(climate, world.terrain(), sunlight)
  require world.is_camp(camp) and is_walk(climate, camp, route.trail.stops)

  claim is_harmless(route, world, climate)
}

// Both bands spend this season on the same village, each in the course of a circuit.
spec fn is_fair(forecast: Forecast, larks: [Tile], herons: [Tile], season: Season) -> Bool {
  (world, climate) = (forecast.world, forecast.climate)
  world.second_camp is some(second_camp)
    and is_circuit(climate, world.camp, larks)
    and is_circuit(climate, second_camp, herons)
    and larks[season + 1] == herons[season + 1]
    and world.ground(larks[season + 1]) == :village
}

// The trails are circuits that pass through the meeting, and no two circuits come to a better one.
spec fn is_best_meeting(meeting: Meeting, forecast: Forecast) -> Bool {
  (world, climate) = (forecast.world, forecast.climate)
  second_camp = world.second_camp else return false
  second_route = forecast.second_route else return false
  is_as_said(meeting, climate, world.camp, second_camp)
    and is_circuit(climate, world.camp, forecast.route.trail.stops)
    and is_circuit(climate, second_camp, second_route.trail.stops)
    and forecast.route.trail.stops[meeting.season + 1] == meeting.larks
    and second_route.trail.stops[meeting.season + 1] == meeting.herons
    and is_unbeaten(meeting, climate, world.camp, second_camp)
}

spec fn misses_no_fair(forecast: Forecast) -> Bool {
  every larks: List<Tile> {
    every herons: List<Tile> {
      every season: Season {
        if is_fair(forecast, larks, herons, season) { forecast.is_solved() }
      }
    }
  }
}

// A village on the tile where the bands could meet is allowed there, and always makes a fair.
// What's required of the two forecasts is what `forecast_for` claims.
pub proof fn a_village_there_makes_a_fair(before: Forecast, after: Forecast, meeting: Meeting) {
  require is_best_meeting(meeting, before) and meeting.prospect == :needs_village
  require after.world.camp == before.world.camp
    and after.world.second_camp == before.world.second_camp
  require every tile: Tile {
    after.world.ground(tile)
      == (if tile == meeting.larks { :village } else { before.world.ground(tile) })
  }

  require identical(after.sunlight, before.sunlight) and misses_no_fair(after)

  claim before.world.ground(meeting.larks) == :open and not before.world.is_camp(meeting.larks)
  claim after.is_solved()

  prove before.world.ground(meeting.larks) == :open
  prove every tile: Tile {
    every season: Season {
      if is_welcoming(before.climate.at(tile), season) {
        is_welcoming(after.climate.at(tile), season)
      }
    }
  } by {
    climate.a_village_closes_nothing(
      before.climate,
      after.climate,
      before.world.terrain(),
      after.world.terrain(),
      before.sunlight,
      meeting.larks,
      tile,
    )
  }

  if before.second_route is some(herons) {
    prove is_fair(after, before.route.trail.stops, herons.trail.stops, meeting.season)
  }
}
