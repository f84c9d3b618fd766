import ./helpers { climate_in, forecast_in, solved }
import ./trail
import ./world { World }

test "every level starts broken, and can be mended at par" {
  for level in Level.all {
    expect forecast_in(World(level)).routes.list().all(it => not it.is_circuit)
    par = level.par else continue
    expect forecast_in(solved(level)).is_solved() and solved(level).pieces_used() == par
  }
}

test "every level's camp starts out fit to come home to" {
  for level in Level.all.filter(it => it != :sandbox) {
    for camp in World(level).camps.list() {
      expect trail.obstacle(climate_in(World(level)).at(camp), 23) is none
    }
  }
}

test "no camp site is under an old sea or mountain" {
  for level in Level.all {
    expect World(level).camps.list().all(camp => old_terrains[Int(level)][camp] == :open)
  }
}

test "the worlds after Topple have a camp either side of the equator, and each a higher par" {
  paired = Level.all.filter(level => starting_camps(level).herons is not none)
  expect paired == Level.all[Int(Level.topple) + 1..Int(Level.sandbox)]
  expect paired.map(level => level.par else 0) == [3, 4, 5]
  for level in paired {
    expect World(level).camps.list().map(camp => globe.latitude(camp) > 0.0) == [true, false]
  }
}

test "at par on Tryst, each band spends all but the fair's season on its own side" {
  forecast = forecast_in(solved(:tryst))
  north =
    forecast.routes.list().map(it => it.trail.stops[1..].count(tile => globe.latitude(tile) > 0.0))
  expect north == [23, 0]
}

test "at par on Sash and on Reel, both circuits need the ring" {
  var world = solved(each(Level.sash, :reel))
  for orbit in sky.Orbit.all { world.remove_ring(orbit) }
  expect forecast_in(world).routes.list().map(it => it.is_circuit) == [false, false]
}
