// Goes from the player's world to its climate and the nomads' route.
import ./climate { Climate }
import ./scouts { Route, find_route }
import ./sunlight { Sunlight }
import ./trail { is_walk }
import ./world { World }

pub data Forecast { climate: Climate, route: Route }

pub fn forecast_for(world: World, sunlight: Sunlight) -> Forecast {
  claim is_walk(result.climate, world.camp, result.route.trail.stops)

  // These two are about harm, and don't use the rule in trail.stet, in case that has a slip in it.
  // Nobody is led into the sea or up a mountain.
  claim every stop in result.route.trail.stops {
    world.ground(stop) != :sea and world.ground(stop) != :mountain
  }

  // Nobody freezes, bakes or starves.
  claim every season in 0..result.route.trail.length() {
    place = result.climate.at(result.route.trail.stops[season + 1])
    is_waste = place.vegetation is :ice | :barrens | :desert
    0 < place.temperatures[season] < 30 and (place.ground == :village or not is_waste)
  }

  climate = Climate.of(world.terrain(), sunlight)
  Forecast { climate, route: find_route(climate, world.camp) }
}
