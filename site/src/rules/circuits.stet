// Finds everywhere that a band could be in the course of a circuit. The scouts give the most
// easterly trail out to each tile in each season, and this adds the most easterly way home from
// there. Some circuit passes just where the two add up to a full circle.
import ./calendar { Season, season_count }
import ./climate { Climate }
import ./globe { Tile, degrees_east, neighbors, tile_count }
import ./scouts { Frontier }
import ./trail { Trail, full_circle, is_circuit, obstacle }

// The next stop on a way home, and the degrees and the moves of the whole way.
data Way { next: Tile, east: Int, moves: Int }

// The best way home from each tile, once a certain number of seasons have gone.
type Ways = List<Way?> where it.size == tile_count

// Both lists go by the number of seasons that have gone.
pub type Circuits {
  pub readonly climate: Climate,
  pub readonly camp: Tile,
  outward: List<Frontier>,
  homeward: List<Ways>,
}

pub fn Circuits.new(climate: Climate, camp: Tile) -> Circuits {
  at_home: Ways = List.filled_by(tile_count, tile => {
    if tile == camp { Way { next: camp, east: 0, moves: 0 } } else { none }
  })

  var homeward = List.filled(season_count + 1, at_home)
  for season in reverse 0..season_count {
    homeward[season] = ways_before(climate, homeward[season + 1], season)
  }

  Circuits { climate, camp, outward: scouts.frontiers(climate, camp), homeward }
}

// Whether some circuit spends this season on this tile.
pub spec fn can_spend(climate: Climate, camp: Tile, season: Season, tile: Tile) -> Bool {
  any stops: List<Tile> {
    is_circuit(climate, camp, stops) and stops[season + 1] == tile
  }
}

pub fn Circuits.reach(self, season: Season, tile: Tile) -> Bool {
  claim result == can_spend(@climate, @camp, season, tile)

  out = @outward[season + 1][tile] else return false
  back = @homeward[season + 1][tile] else return false
  out.east + back.east >= full_circle
}

// A circuit that spends this season on this tile.
pub fn Circuits.through(self, season: Season, tile: Tile) -> Trail {
  proved require can_spend(@climate, @camp, season, tile)
  claim is_circuit(@climate, @camp, result.stops) and result.stops[season + 1] == tile

  var trail = @outward[season + 1][tile] else panic("no trail leads there")
  for gone in season + 1..season_count {
    way = @homeward[gone][trail.end()] else panic("no way leads home")
    trail = trail.then(way.next)
  }

  trail
}

fn ways_before(climate: Climate, later: Ways, season: Season) -> Ways {
  List.filled_by(tile_count, tile => best_way(climate, later, tile, season))
}

// Of two ways that go as far east, the nomads prefer the one with less walking.
fn best_way(climate: Climate, later: Ways, from: Tile, season: Season) -> Way? {
  var best: Way? = none
  for next in [from] + neighbors(from) {
    rest = later[next] else continue
    if obstacle(climate.at(next), season) is not none { continue }
    east = degrees_east(from, next) + rest.east
    moves = if next == from { rest.moves } else { rest.moves + 1 }
    if best is some(held) and (held.east, moves) >= (east, held.moves) { continue }
    best = Way { next, east, moves }
  }

  best
}
