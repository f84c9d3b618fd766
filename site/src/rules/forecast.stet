// Goes from the player's world to its climate, each band's route, and where two bands meet.
import ./bands { Band, ByBand }
import ./calendar { Season }
import ./circuits { Circuits }
import ./climate { Climate, is_climate_of }
import ./globe { Tile }
import ./meeting { Meeting, best_meeting, is_as_said, is_unbeaten }
import ./scouts { Route, find_route }
import ./sunlight { Sunlight }
import ./trail { is_circuit, is_walk, is_welcoming }
import ./world { World }

// There's a meeting when two bands both have a circuit.
pub type Forecast {
  pub readonly world: World,
  pub readonly sunlight: Sunlight,
  pub readonly climate: Climate,
  pub readonly routes: ByBand<Route>,
  pub readonly meeting: Meeting? = none,
}
  claim @sunlight.sky == @world.sky and is_climate_of(@climate, @world.terrain(), @sunlight)

pub fn Forecast.is_solved(self) -> Bool {
  if @routes.herons is none { @routes.larks.is_circuit } else { @meeting?.prospect == :fair }
}

// The band that the player is told about. A broken one comes before the one that they chose.
pub fn Forecast.featured_band(self, chosen: Band) -> Band {
  claim @routes.get(result) is some(route)
    and route.is_circuit == (@routes.larks.is_circuit and @routes.herons?.is_circuit != false)
  claim if @routes.herons?.is_circuit == @routes.larks.is_circuit { result == chosen }

  herons = @routes.herons else return :larks
  if herons.is_circuit == @routes.larks.is_circuit { return chosen }
  if herons.is_circuit { :larks } else { :herons }
}

// Sunlight is slow to work out, so the caller passes what it last had. That's only used if it's of
// this world's sky.
pub fn forecast_for(world: World, known: Sunlight) -> Forecast {
  claim identical(result.world, world)
  claim if known.sky == world.sky { identical(result.sunlight, known) }
  claim every band: Band {
    if world.camps.get(band) is some(camp) {
      result.routes.get(band) is some(route)
        and is_route_from(camp, route, result.climate)
        and is_harmless(route, world, result.climate)
    } else {
      result.routes.get(band) is none
    }
  }

  claim (result.meeting is not none)
    == (result.routes.larks.is_circuit and result.routes.herons?.is_circuit == true)
  claim if result.meeting is some(meeting) { is_best_meeting(meeting, result) }

  // With no meeting, each band goes as it would alone.
  claim every band: Band {
    if result.meeting is none and world.camps.get(band) is some(camp) {
      result.routes.get(band) is some(route) and identical(route, find_route(result.climate, camp))
    }
  }

  claim if world.camps.herons is none { result.is_solved() == result.routes.larks.is_circuit }

  // A world with two bands is solved if any fair is possible, and only if the trails show one.
  claim misses_no_fair(result)
  claim if result.is_solved() and result.routes.herons is some(herons) {
    result.meeting is some(fair)
      and is_fair(result, result.routes.larks.trail.stops, herons.trail.stops, fair.season)
  }

  sunlight = if known.sky == world.sky { known } else { Sunlight.under(world.sky) }
  climate = Climate.of(world.terrain(), sunlight)
  alone = world.camps.map(camp => find_route(climate, camp))
  if not alone.larks.is_circuit or alone.herons?.is_circuit != true {
    return Forecast { world, sunlight, climate, routes: alone }
  }

  circuits = world.camps.map(camp => Circuits(climate, camp))
  meeting = best_meeting(circuits.larks, circuits.of(:herons))
  larks = by_way_of(alone.larks, circuits.larks, meeting.season, meeting.larks)
  herons = by_way_of(alone.of(:herons), circuits.of(:herons), meeting.season, meeting.herons)

  // A detour for the meeting is a walk like any other.
  proof walks_are_harmless(larks, world.camps.larks, world, climate, sunlight)
  proof walks_are_harmless(herons, world.camps.of(:herons), world, climate, sunlight)
  met = Forecast { world, sunlight, climate, routes: ByBand { larks, herons }, meeting }
  proof the_best_meeting_misses_no_fair(meeting, met)
  met
}

// A band only leaves the trail that it would take alone if that misses the meeting.
fn by_way_of(alone: Route, circuits: Circuits, season: Season, tile: Tile) -> Route {
  proved require circuits.cover(season, tile) and alone.is_circuit
  proved require is_circuit(circuits.climate, circuits.camp, alone.trail.stops)
  claim result.is_circuit and is_circuit(circuits.climate, circuits.camp, result.trail.stops)
  claim result.trail.stops[season + 1] == tile

  if alone.trail.stops[season + 1] == tile { return alone }
  Route { trail: circuits.through(season, tile), is_circuit: true }
}

// A route is a true walk. It's called a circuit only if it is one, and always if there's any.
spec fn is_route_from(camp: Tile, route: Route, climate: Climate) -> Bool {
  is_walk(climate, camp, route.trail.stops)
    and route.is_circuit == is_circuit(climate, camp, route.trail.stops)
    and every stops: List<Tile> {
      if is_circuit(climate, camp, stops) { route.is_circuit }
    }
}

// This is about harm, and doesn't use the rule in trail.stet, in case that has a slip in it. Nobody
// is led into the sea or up a mountain, and nobody freezes, bakes or starves.
spec fn is_harmless(route: Route, world: World, climate: Climate) -> Bool {
  is_on_land = every stop in route.trail.stops {
    world.ground(stop) != :sea and world.ground(stop) != :mountain
  }

  is_on_land and every season in 0..route.trail.length() {
    place = climate.at(route.trail.stops[season + 1])
    is_waste = place.vegetation is :ice | :barrens | :desert
    0 < place.temperatures[season] < 30 and (place.ground == :village or not is_waste)
  }
}

proof fn walks_are_harmless(
  route: Route,
  camp: Tile,
  world: World,
  climate: Climate,
  sunlight: Sunlight,
) {
  require is_climate_of(climate, world.terrain(), sunlight)
  require world.camps.has(camp) and is_walk(climate, camp, route.trail.stops)

  claim is_harmless(route, world, climate)
}

// Both bands spend this season on the same village, each in the course of a circuit.
spec fn is_fair(forecast: Forecast, larks: [Tile], herons: [Tile], season: Season) -> Bool {
  (world, climate) = (forecast.world, forecast.climate)
  world.camps.herons is some(herons_camp)
    and is_circuit(climate, world.camps.larks, larks)
    and is_circuit(climate, herons_camp, herons)
    and larks[season + 1] == herons[season + 1]
    and world.ground(larks[season + 1]) == :village
}

// The trails are circuits that pass through the meeting, and no two circuits come to a better one.
spec fn is_best_meeting(meeting: Meeting, forecast: Forecast) -> Bool {
  (camps, climate) = (forecast.world.camps, forecast.climate)
  is_as_said(meeting, climate, camps)
    and is_unbeaten(meeting, climate, camps)
    and every band: Band {
      camps.get(band) is some(camp)
        and forecast.routes.get(band) is some(route)
        and is_circuit(climate, camp, route.trail.stops)
        and route.trail.stops[meeting.season + 1] == meeting.tile_of(band)
    }
}

spec fn misses_no_fair(forecast: Forecast) -> Bool {
  every larks: List<Tile> {
    every herons: List<Tile> {
      every season: Season {
        if is_fair(forecast, larks, herons, season) { forecast.is_solved() }
      }
    }
  }
}

// A fair outranks any other meeting.
proof fn the_best_meeting_misses_no_fair(meeting: Meeting, forecast: Forecast) {
  require forecast.meeting == meeting and is_best_meeting(meeting, forecast)

  claim misses_no_fair(forecast)
}

// A village on the tile where the bands could meet is allowed there, and always makes a fair.
// What's required of the two forecasts is what `forecast_for` claims.
pub proof fn a_village_there_makes_a_fair(before: Forecast, after: Forecast, meeting: Meeting) {
  require is_best_meeting(meeting, before) and meeting.prospect == :needs_village
  require after.world.camps == before.world.camps
  require every tile: Tile {
    after.world.ground(tile)
      == (if tile == meeting.larks { :village } else { before.world.ground(tile) })
  }

  require identical(after.sunlight, before.sunlight) and misses_no_fair(after)

  claim before.world.ground(meeting.larks) == :open and not before.world.camps.has(meeting.larks)
  claim after.is_solved()

  prove before.world.ground(meeting.larks) == :open
  prove every tile: Tile {
    every season: Season {
      if is_welcoming(before.climate.at(tile), season) {
        is_welcoming(after.climate.at(tile), season)
      }
    }
  } by {
    climate.a_village_closes_nothing(
      before.climate,
      after.climate,
      before.world.terrain(),
      after.world.terrain(),
      before.sunlight,
      meeting.larks,
      tile,
    )
  }

  if before.routes.herons is some(herons) {
    prove is_fair(after, before.routes.larks.trail.stops, herons.trail.stops, meeting.season)
  }
}
