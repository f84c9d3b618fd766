// Goes from the player's world to its climate and the nomads' route.
import ./climate { Climate, is_climate_of }
import ./globe { Tile }
import ./scouts { Route, find_route }
import ./sunlight { Sunlight }
import ./trail { is_circuit, is_walk }
import ./world { World }

pub data Forecast { climate: Climate, route: Route }

// Sunlight is slow to work out, so the caller passes what it last had. That's only used if it's of
// this world's sky.
pub fn forecast_for(world: World, known: Sunlight) -> Forecast {
  claim any sunlight: Sunlight {
    sunlight.sky == world.sky and is_climate_of(result.climate, world.terrain(), sunlight)
  }

  claim is_walk(result.climate, world.camp, result.route.trail.stops)
  claim result.route.is_circuit == is_circuit(result.climate, world.camp, result.route.trail.stops)
  claim every stops: List<Tile> {
    if is_circuit(result.climate, world.camp, stops) { result.route.is_circuit }
  }

  // These two are about harm, and don't use the rule in trail.stet, in case that has a slip in it.
  // Nobody is led into the sea or up a mountain.
  claim every stop in result.route.trail.stops {
    world.ground(stop) != :sea and world.ground(stop) != :mountain
  }

  // Nobody freezes, bakes or starves.
  claim every season in 0..result.route.trail.length() {
    place = result.climate.at(result.route.trail.stops[season + 1])
    is_waste = place.vegetation is :ice | :barrens | :desert
    0 < place.temperatures[season] < 30 and (place.ground == :village or not is_waste)
  }

  sunlight = if known.sky == world.sky { known } else { Sunlight.under(world.sky) }
  climate = Climate.of(world.terrain(), sunlight)
  Forecast { climate, route: find_route(climate, world.camp) }
}
