import ./forecast { Forecast, forecast_for }
import ./levels { Level }
import ./outlook { Outlook, outlook_of }
import ./solutions { solution }
import ./scouts { Route }
import ./world { World }
import ./climate { Climate }
import ./sky { Lean, Orbit, Sky, Tilt }
import ./sunlight { Sunlight }
import ./globe { Tile, tile_count }
import ./sphere
import ./terrain { Ground, Terrain }

pub fn tile_at(latitude: F64, longitude: F64) -> Tile {
  globe.nearest_tile(sphere.point_at(latitude, longitude))
}

pub fn tile_near(latitude: F64) -> Tile {
  globe.tiles.min_by(tile => (globe.latitude(tile) - latitude).abs()) else panic("no tiles")
}

// Open land, apart from these tiles.
pub fn terrain_with(pieces: [(Tile, Ground)]) -> Terrain {
  var land = List.filled(tile_count, Ground.open)
  for (tile, ground) in pieces { land[tile] = ground }
  land
}

// An upright world under a faint sun, whose tropics are mild all year, with a sea along latitude 0.
pub fn gentle_climate(pieces: [(Tile, Ground)]) -> Climate {
  seas = globe.tiles.filter(tile => globe.latitude(tile).abs() < 12.0)
  land = terrain_with(seas.map(tile => (tile, Ground.sea)) + pieces)
  Climate.of(land, Sunlight.under(Sky { tilt: 0, brightness: 85 }))
}

pub fn climate_in(world: World) -> Climate {
  Climate.of(world.terrain(), Sunlight.under(world.sky))
}

pub fn forecast_in(world: World) -> Forecast { forecast_for(world, Sunlight.under(world.sky)) }

pub fn route_in(world: World) -> Route { scouts.find_route(climate_in(world), world.camps.larks) }

pub fn outlook_in(world: World) -> Outlook { outlook_of(forecast_in(world), route_in(world)) }

// A level as it starts, with these changes. Only the sandbox takes a tilt or a camp.
pub fn world_with(
  level: Level,
  tilt: Tilt? = none,
  larks: Tile? = none,
  herons: Tile? = none,
  rings: [(Orbit, Lean)] = [],
  seas: [Tile] = [],
  mountains: [Tile] = [],
  villages: [Tile] = [],
) -> World {
  var world = World(level)
  if tilt is some(degrees) { world.set_tilt(degrees) }
  if larks is some(camp) { world.pitch_camp(:larks, camp) }
  if herons is some(camp) { world.pitch_camp(:herons, camp) }
  for (orbit, lean) in rings { world.set_ring(orbit, lean) }
  for tile in seas { world.place(tile, :sea) }
  for tile in mountains { world.place(tile, :mountain) }
  for tile in villages { world.place(tile, :village) }
  world
}

pub fn solved(level: Level) -> World {
  var world = World(level)
  for (tile, piece) in solution(level).pieces { world.place(tile, piece) }
  for (orbit, lean) in solution(level).rings { world.set_ring(orbit, lean) }
  world
}

// What the player should read under a ring, worked out from README.md's words and from the hours
// that the climate is given. It counts seasons from 1, as the player does.
pub fn true_sentence(sky: Sky, orbit: Orbit) -> Str {
  var alone = copy sky, bare = copy sky
  alone.rings.retain((other, _) => other == orbit)
  bare.rings.retain((_, _) => false)
  (shaded, open) = (Sunlight.under(alone), Sunlight.under(bare))
  taken = globe.tiles.sum(tile => open.in_year(tile) - shaded.in_year(tile))
  var in_summer = 0
  for tile in globe.tiles {
    (first, last) = if globe.center(tile).z > 0.0 { (1, 12) } else { (13, 24) }
    for number in first..=last {
      in_summer += open.in_season(tile, number - 1) - shaded.in_season(tile, number - 1)
    }
  }

  if taken == 0 { return "Edge on to the sun, so it casts no shadow." }
  if sky.tilt == 0 { return "With no tilt, there's no summer or winter." }
  if in_summer * 3 >= taken * 2 { return "It mostly shades the summer." }
  if (taken - in_summer) * 3 >= taken * 2 { return "It mostly shades the winter." }
  "It shades both summer and winter."
}

// Both circuits are unbroken, and could meet on 130 in Deep Snow.
pub fn nearly_a_fair(villages: [Tile] = []) -> World {
  world_with(
    :sandbox,
    herons: 133,
    rings: [(:inner, 45)],
    seas: [0, 7, 82, 148, 152, 164, 174],
    mountains: [127],
    villages: villages,
  )
}

// Each band can pass through the village on 115, but never in the same season.
pub fn crossing_paths() -> World {
  world_with(
    :sandbox,
    tilt: 30,
    herons: 133,
    rings: [(:inner, 0)],
    seas: [1, 22, 88],
    mountains: [70, 112],
    villages: [115],
  )
}

// Both circuits are unbroken, and they come within four steps in Blossom.
pub fn kept_apart() -> World {
  world_with(:sandbox, herons: 154, seas: [0, 22, 175, 182, 186])
}

// An upright world that's watered from the north pole, and has a circuit at 42 degrees.
pub fn northern_belt() -> World {
  seas = globe.tiles.filter(tile => globe.latitude(tile) > 55.0)
  world_with(:sandbox, tilt: 0, larks: tile_at(42.0, 0.0), seas: seas)
}
