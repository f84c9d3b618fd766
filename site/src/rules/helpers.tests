import ./levels { Level }
import ./solutions { solution }
import ./scouts { Route }
import ./world { World }
import ./climate { Climate }
import ./sky { Sky }
import ./sunlight { Sunlight }
import ./globe { Tile, tile_count }
import ./sphere
import ./terrain { Ground, Terrain }

pub fn tile_at(latitude: F64, longitude: F64) -> Tile {
  globe.nearest_tile(sphere.point_at(latitude, longitude))
}

pub fn tile_near(latitude: F64) -> Tile {
  globe.tiles.min_by(tile => (globe.latitude(tile) - latitude).abs()) else panic("no tiles")
}

// Open land, apart from these tiles.
pub fn terrain_with(pieces: [(Tile, Ground)]) -> Terrain {
  var land = List.filled(tile_count, Ground.open)
  for (tile, ground) in pieces { land[tile] = ground }
  land
}

// An upright world under a faint sun, whose tropics are mild all year, with a sea along latitude 0.
pub fn gentle_climate(pieces: [(Tile, Ground)]) -> Climate {
  seas = globe.tiles.filter(tile => globe.latitude(tile).abs() < 12.0)
  land = terrain_with(seas.map(tile => (tile, Ground.sea)) + pieces)
  Climate.of(land, Sunlight.under(Sky { tilt: 0, brightness: 85 }))
}

pub fn climate_in(world: World) -> Climate {
  Climate.of(world.terrain(), Sunlight.under(world.sky))
}

pub fn route_in(world: World) -> Route { scouts.find_route(climate_in(world), world.camp) }

pub fn solved(level: Level) -> World {
  var world = World(level)
  for (tile, piece) in solution(level).pieces { world.place(tile, piece) }
  for (orbit, lean) in solution(level).rings { world.set_ring(orbit, lean) }
  world
}
