import ./helpers { gentle_climate, route_in, terrain_with, tile_at }
import ./sky { Sky }
import ./sunlight { Sunlight }
import ./terrain { Ground }
import ./world { World }

fn wall_at(longitude: F64) -> List<(Tile, Ground)> {
  across = globe.tiles.filter(tile => {
    center = globe.center(tile)
    (sphere.longitude(center) - longitude).abs() * globe.latitude(tile).to_radians().cos() < 9.0
  })

  across.map(tile => (tile, Ground.sea))
}

test "a mild coast that rings the world gives a circuit" {
  camp = tile_at(30.0, 0.0)
  route = find_route(gentle_climate([]), camp)
  expect route.is_circuit and route.trail.east == 360
  expect route.trail.length() == 24 and route.trail.end() == camp
}

test "a strait from pole to pole breaks it, and the trail stops at the shore" {
  route = find_route(gentle_climate(wall_at(120.0)), tile_at(30.0, 0.0))
  expect not route.is_circuit
  expect 90.0 < sphere.longitude(globe.center(route.trail.end())) < 120.0
  expect route.trail.length() < 10
}

test "staying at home all year isn't a circuit" {
  route = find_route(gentle_climate(wall_at(30.0) + wall_at(-30.0)), tile_at(30.0, 0.0))
  expect not route.is_circuit and route.trail.east < 30
}

test "on a world with no water, the nomads never leave the camp" (camp: Tile) {
  climate = Climate.of(terrain_with([]), Sunlight.under(Sky { tilt: 20 }))
  expect find_route(climate, camp).trail.stops == [camp]
}

test "going past the camp counts as being that far from it" {
  (camp, beyond) = (tile_at(0.0, 0.0), tile_at(0.0, 45.0))
  expect degrees_to_go(camp, beyond, 45) == 315
  expect 35 < degrees_to_go(camp, beyond, 405) < 55
}

// On Dewdrop, ten seasons' wait opens a way south that ends in the sea, 32 degrees further east.
test "a dead end that takes half the year to reach isn't offered" {
  expect route_in(World(:dewdrop)).trail.stops == [52, 46, 28, 37, 26]
}
