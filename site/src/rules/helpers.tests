import ./globe { Tile, tile_count }
import ./sphere
import ./terrain { Ground, Terrain }

pub fn tile_at(latitude: F64, longitude: F64) -> Tile {
  globe.nearest_tile(sphere.point_at(latitude, longitude))
}

pub fn tile_near(latitude: F64) -> Tile {
  globe.tiles.min_by(tile => (globe.latitude(tile) - latitude).abs()) else panic("no tiles")
}

// Open land, apart from these tiles.
pub fn terrain_with(pieces: [(Tile, Ground)]) -> Terrain {
  var land = List.filled(tile_count, Ground.open)
  for (tile, ground) in pieces { land[tile] = ground }
  land
}
