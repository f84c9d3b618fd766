// Finds the pieces that would open a closed tile. Rings, taking pieces back and what a piece does
// elsewhere don't count.
import ./calendar { Season }
import ./climate { place_in, temperature_by_rule }
import ./globe { Tile, neighbors }
import ./sunlight { Sunlight }
import ./terrain { Terrain, has_sea_within }
import ./trail { obstacle }
import ./world { Piece, World, allowance }

pub data Opening { piece: Piece, site: Tile }

// The rule as README.md gives it, for a piece on any tile of the world.
pub spec fn opens(
  opening: Opening,
  world: World,
  sunlight: Sunlight,
  tile: Tile,
  season: Season,
) -> Bool {
  allowance(world.level, opening.piece) > 0
    and world.ground(opening.site) == :open
    and not world.is_camp(opening.site)
    and is_open(opening.added_to(world.terrain()), sunlight, tile, season)
}

// Whether the nomads can be on a tile in a season, from the land and the light alone.
pub spec fn is_open(land: Terrain, sunlight: Sunlight, tile: Tile, season: Season) -> Bool {
  hours = sunlight.in_year(tile)
  has_grazing = hours >= 1300 and has_sea_within(land, tile, if hours >= 2500 { 1 } else { 2 })
  is_fed = land[tile] == :village or (land[tile] == :open and has_grazing)
  is_fed and 8 <= temperature_by_rule(land, sunlight, tile, season) <= 22
}

// Each piece that would let the nomads be on this tile in this season, and where it would go.
pub fn openings_of(world: World, sunlight: Sunlight, tile: Tile, season: Season) -> List<Opening> {
  proved require not is_open(world.terrain(), sunlight, tile, season)
  claim every opening: Opening {
    result.has(opening) == opens(opening, world, sunlight, tile, season)
  }

  land = world.terrain()
  sites = globe.tiles.filter(site => {
    is_in_reach(site, tile) and land[site] == :open and not world.is_camp(site)
  })

  Piece.all
    .filter(piece => allowance(world.level, piece) > 0)
    .flat_map(piece => sites.map(site => Opening { piece, site }))
    .filter(it => obstacle(place_in(it.added_to(land), sunlight, tile), season) is none)
}

// A sea reaches furthest, and that's two steps.
fn is_in_reach(site: Tile, tile: Tile) -> Bool {
  site == tile or neighbors(tile).any(next => next == site or neighbors(next).has(site))
}

fn Opening.added_to(self, land: Terrain) -> Terrain {
  var built = copy land
  built[@site] = @piece.ground
  built
}
