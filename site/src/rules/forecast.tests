import ./helpers { climate_in, forecast_in, kept_apart, nearly_a_fair, solved }
import ./levels { Level }

test "each world is forecast under its own sky, whatever sunlight is at hand" {
  world = solved(each(Level.all))
  for other in Level.all {
    forecast = forecast_for(world, Sunlight.under(solved(other).sky))
    expect forecast.climate == climate_in(world)
    expect forecast.routes.larks.is_circuit == (world.level != :sandbox)
  }
}

test "sunlight from before a ring was leaned isn't used" {
  var world = solved(:halo)
  stale = Sunlight.under(world.sky)
  world.set_ring(:inner, 0)
  expect not forecast_for(world, stale).routes.larks.is_circuit
}

fn trails(forecast: Forecast) -> List<List<Tile>> {
  forecast.routes.list().map(it => it.trail.stops)
}

fn lone_trails(world: World) -> List<List<Tile>> {
  world.camps.list().map(camp => find_route(climate_in(world), camp).trail.stops)
}

test "both bands leave their own trails for a fair, and two circuits without one solve nothing" {
  expect not forecast_in(nearly_a_fair()).is_solved()
  world = nearly_a_fair(villages: [130])
  expect forecast_in(world).is_solved()
  expect trails(forecast_in(world)).map(stops => stops[20]) == [130, 130]
  expect lone_trails(world).all(stops => not stops.has(130))
}

test "while a circuit is broken, each band has the trail that it would have alone" {
  var world = nearly_a_fair(villages: [130])
  world.clear(164)
  forecast = forecast_in(world)
  expect forecast.meeting is none and not forecast.is_solved() and forecast.routes.larks.is_circuit
  expect trails(forecast) == lone_trails(world)
  expect not trails(forecast)[0].has(130) and trails(forecast)[1].last() == 134
}

test "bands that never meet go by the tiles where they come nearest" {
  expect trails(forecast_in(kept_apart())).map(stops => stops[2]) == [46, 145]
}
