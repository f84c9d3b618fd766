// Finds the pieces that would open a closed tile. Rings, taking pieces back and what a piece does
// elsewhere don't count.
import ./calendar { Season }
import ./climate { place_in, temperature_by_rule }
import ./globe { Tile, neighbors, tile_count }
import ./sunlight { Sunlight }
import ./terrain { Terrain, has_sea_within }
import ./trail { obstacle }
import ./world { Piece, World, allowance }

pub data Opening { piece: Piece, site: Tile }

// The rule as README.md gives it, for a piece on any tile of the world.
pub spec fn opens(
  opening: Opening,
  world: World,
  sunlight: Sunlight,
  tile: Tile,
  season: Season,
) -> Bool {
  allowance(world.level, opening.piece) > 0
    and world.ground(opening.site) == :open
    and not world.camps.has(opening.site)
    and is_open(opening.added_to(world.terrain()), sunlight, tile, season)
}

// Whether the nomads can be on a tile in a season, from the land and the light alone.
pub spec fn is_open(land: Terrain, sunlight: Sunlight, tile: Tile, season: Season) -> Bool {
  hours = sunlight.in_year(tile)
  has_grazing = hours >= 1300 and has_sea_within(land, tile, if hours >= 2500 { 1 } else { 2 })
  is_fed = land[tile] == :village or (land[tile] == :open and has_grazing)
  is_fed and 8 <= temperature_by_rule(land, sunlight, tile, season) <= 22
}

// Each piece that would let the nomads be on this tile in this season, and where it would go.
pub fn openings_of(world: World, sunlight: Sunlight, tile: Tile, season: Season) -> List<Opening> {
  proved require not is_open(world.terrain(), sunlight, tile, season)
  claim every opening in result { opens(opening, world, sunlight, tile, season) }
  claim every opening: Opening {
    if opens(opening, world, sunlight, tile, season) { result.has(opening) }
  }

  land = world.terrain()
  prove every opening: Opening {
    if opens(opening, world, sunlight, tile, season) { is_in_reach(opening.site, tile) }
  } by {
    if opens(opening, world, sunlight, tile, season) {
      far_pieces_open_nothing(opening, land, sunlight, tile, season)
    }
  }

  var found = List<Opening>()
  for site in 0..tile_count {
    invariant every it in found { opens(it, world, sunlight, tile, season) }
    invariant every it: Opening {
      if it.site < site and opens(it, world, sunlight, tile, season) { found.has(it) }
    }

    if not is_in_reach(site, tile) or land[site] != :open or world.camps.has(site) { continue }
    found += Piece.all
      .map(piece => Opening { piece, site })
      .filter(
        it => allowance(world.level, it.piece) > 0
          and lets_in(it.added_to(land), sunlight, tile, season)
      )
  }

  found
}

fn lets_in(land: Terrain, sunlight: Sunlight, tile: Tile, season: Season) -> Bool {
  claim result == is_open(land, sunlight, tile, season)

  obstacle(place_in(land, sunlight, tile), season) is none
}

// A sea reaches furthest, and that's two steps.
fn is_in_reach(site: Tile, tile: Tile) -> Bool {
  site == tile or neighbors(tile).any(next => next == site or neighbors(next).has(site))
}

fn Opening.added_to(self, land: Terrain) -> Terrain {
  claim every tile: Tile {
    result[tile] == (if tile == @site { @piece.ground } else { land[tile] })
  }

  var built = copy land
  built[@site] = @piece.ground
  built
}

proof fn far_pieces_open_nothing(
  opening: Opening,
  land: Terrain,
  sunlight: Sunlight,
  tile: Tile,
  season: Season,
) {
  require not is_open(land, sunlight, tile, season)
  require is_open(opening.added_to(land), sunlight, tile, season)

  claim is_in_reach(opening.site, tile)
}
