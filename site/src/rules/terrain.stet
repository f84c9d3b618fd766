// What stands on each tile, and how far each is from water.
import json { Json }
import ./globe { Tile, neighbors, tile_count }

pub table Ground | label: Str {
  open           | "Open land"
  sea            | "Sea"
  mountain       | "Mountain"
  village        | "Village"
}

pub Ground is Json

pub type Terrain = List<Ground> where it.size == tile_count

// Water does nothing for a tile that's this many steps from it, or more.
pub const far_from_water = 3

pub type WaterDistance = Int where 0 <= it <= far_from_water

// Whether the sea can be reached from a tile in so many steps.
pub spec fn has_sea_within(terrain: Terrain, tile: Tile, steps: Int) -> Bool {
  if steps < 0 { return false }
  terrain[tile] == :sea
    or any other in neighbors(tile) { has_sea_within(terrain, other, steps - 1) }
}

pub proof fn only_seas_give_water(one: Terrain, other: Terrain, tile: Tile, steps: Int) {
  require every it: Tile { (one[it] == :sea) == (other[it] == :sea) }

  claim has_sea_within(one, tile, steps) == has_sea_within(other, tile, steps)

  if steps >= 0 {
    prove every next in neighbors(tile) {
      has_sea_within(one, next, steps - 1) == has_sea_within(other, next, steps - 1)
    } by {
      only_seas_give_water(one, other, next, steps - 1)
    }
  }
}

// The fewest steps from a tile to a sea.
pub fn water_distance(terrain: Terrain, tile: Tile) -> WaterDistance {
  claim every steps in 0..far_from_water {
    (result <= steps) == has_sea_within(terrain, tile, steps)
  }

  if terrain[tile] == :sea { return 0 }
  if count_beside(terrain, tile, :sea) > 0 { return 1 }
  if neighbors(tile).any(other => count_beside(terrain, other, :sea) > 0) {
    2
  } else {
    far_from_water
  }
}

pub fn count_beside(terrain: Terrain, tile: Tile, ground: Ground) -> Int {
  neighbors(tile).count(other => terrain[other] == ground)
}
