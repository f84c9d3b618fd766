// Finds the pieces that would open a closed tile. Rings, taking pieces back and what a piece does
// elsewhere don't count.
import ./calendar { Season }
import ./climate { place_in }
import ./globe { Tile, neighbors }
import ./sunlight { Sunlight }
import ./terrain { Terrain }
import ./trail { obstacle }
import ./world { Piece, World, allowance }

pub data Opening { piece: Piece, site: Tile }

// Each piece that would let the nomads be on this tile in this season, and where it would go.
pub fn openings_of(world: World, sunlight: Sunlight, tile: Tile, season: Season) -> List<Opening> {
  land = world.terrain()
  sites = globe.tiles.filter(site => {
    is_in_reach(site, tile) and land[site] == :open and not world.is_camp(site)
  })

  Piece.all
    .filter(piece => allowance(world.level, piece) > 0)
    .flat_map(piece => sites.map(site => Opening { piece, site }))
    .filter(it => obstacle(place_in(it.added_to(land), sunlight, tile), season) is none)
}

// A sea reaches furthest, and that's two steps.
fn is_in_reach(site: Tile, tile: Tile) -> Bool {
  site == tile or neighbors(tile).any(next => next == site or neighbors(next).has(site))
}

fn Opening.added_to(self, land: Terrain) -> Terrain {
  var built = copy land
  built[@site] = @piece.ground
  built
}
