import ./helpers { climate_in, solved }
import ./levels { Level }

test "each world is forecast under its own sky, whatever sunlight is at hand" {
  world = solved(each(Level.all))
  for other in Level.all {
    forecast = forecast_for(world, Sunlight.under(solved(other).sky))
    expect forecast.climate == climate_in(world)
    expect forecast.route.is_circuit == (world.level != :sandbox)
  }
}

test "sunlight from before a ring was leaned isn't used" {
  var world = solved(:halo)
  stale = Sunlight.under(world.sky)
  world.set_ring(:inner, 0)
  expect not forecast_for(world, stale).route.is_circuit
}
