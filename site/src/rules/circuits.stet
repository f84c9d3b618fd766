// Finds everywhere that a band could be in the course of a circuit. The scouts give the most
// easterly trail out to each tile in each season, and this adds the most easterly way home from
// there. Some circuit passes just where the two add up to a full circle.
import ./calendar { Season, season_count }
import ./climate { Climate }
import ./globe { Tile, degrees_east, neighbors, tile_count }
import ./scouts { Frontier, is_frontier, leads_to }
import ./trail { Trail, degrees_walked, full_circle, is_circuit, is_walk, is_welcoming, obstacle }

// The next stop on a way home, and the degrees and the moves of the whole way.
data Way { next: Tile, east: Int, moves: Int }

// The best way home from each tile, once a certain number of seasons have gone.
type Ways = List<Way?> where it.size == tile_count

// Both lists go by the number of seasons that have gone.
pub type Circuits {
  pub readonly climate: Climate,
  pub readonly camp: Tile,
  outward: List<Frontier>,
  homeward: List<Ways>,
}
  claim @outward.size == season_count + 1 and @homeward.size == season_count + 1
  claim every gone in 0..=season_count { is_frontier(@climate, @camp, @outward[gone], gone) }
  claim every season: Season {
    are_best_ways(@climate, @homeward[season], @homeward[season + 1], season)
  }
  claim ends_at(@homeward[season_count], @camp)

pub fn Circuits.new(climate: Climate, camp: Tile) -> Circuits {
  claim identical(result.climate, climate) and result.camp == camp

  at_home: Ways = List.filled_by(tile_count, tile => {
    if tile == camp { Way { next: camp, east: 0, moves: 0 } } else { none }
  })

  var homeward = List.filled(season_count + 1, at_home)
  for season in reverse 0..season_count {
    invariant every done in season + 1..season_count {
      are_best_ways(climate, homeward[done], homeward[done + 1], done)
    }

    homeward[season] = ways_before(climate, homeward[season + 1], season)
  }

  Circuits { climate, camp, outward: scouts.frontiers(climate, camp), homeward }
}

// Whether some circuit spends this season on this tile. None is missed, and `through` gives one.
pub spec fn Circuits.cover(self, season: Season, tile: Tile) -> Bool {
  @outward[season + 1][tile] is some(out)
    and @homeward[season + 1][tile] is some(back)
    and out.east + back.east >= 360
}

pub proof fn none_is_missed(circuits: Circuits, stops: [Tile], season: Season) {
  require is_circuit(circuits.climate, circuits.camp, stops)

  claim circuits.cover(season, stops[season + 1])

  no_way_home_is_better(circuits, stops, season + 1)
  prove leads_to(
    circuits.climate,
    circuits.camp,
    stops[..season + 2],
    stops[season + 1],
    season + 1,
  )
}

pub fn Circuits.reach(self, season: Season, tile: Tile) -> Bool {
  claim result == @cover(season, tile)

  out = @outward[season + 1][tile] else return false
  back = @homeward[season + 1][tile] else return false
  out.east + back.east >= full_circle
}

// A circuit that spends this season on this tile.
pub fn Circuits.through(self, season: Season, tile: Tile) -> Trail {
  proved require @cover(season, tile)
  claim is_circuit(@climate, @camp, result.stops) and result.stops[season + 1] == tile

  var trail = @outward[season + 1][tile] else panic("no trail leads there")
  for gone in season + 1..season_count {
    invariant is_walk(@climate, @camp, trail.stops) and trail.length() == gone
    invariant trail.stops[season + 1] == tile
    invariant @homeward[gone][trail.end()] is some(rest) and trail.east + rest.east >= 360

    way = @homeward[gone][trail.end()] else panic("no way leads home")
    proof if way.next != trail.end() { globe.neighbors_touch_in_return(trail.end(), way.next) }
    trail = trail.then(way.next)
  }

  trail
}

// From any point of a circuit, the way home that was found goes as far east as the rest of it does.
proof fn no_way_home_is_better(circuits: Circuits, stops: [Tile], gone: Int) {
  require is_circuit(circuits.climate, circuits.camp, stops) and 0 <= gone <= season_count

  claim circuits.homeward[gone][stops[gone]] is some(way)
    and degrees_walked(stops[..gone + 1]) + way.east >= degrees_walked(stops)

  decreases season_count - gone

  if gone < season_count {
    no_way_home_is_better(circuits, stops, gone + 1)
    if stops[gone] != stops[gone + 1] {
      globe.neighbors_touch_in_return(stops[gone + 1], stops[gone])
    }
  }
}

spec fn ends_at(ways: Ways, camp: Tile) -> Bool {
  every tile: Tile {
    ways[tile]?.east == (if tile == camp { some(0) } else { none })
  }
}

spec fn are_best_ways(climate: Climate, ways: Ways, later: Ways, season: Season) -> Bool {
  every from: Tile { is_best_way(climate, ways[from], later, from, season) }
}

// Whether `found` is a step that's allowed and then a later way, and no other goes further east.
spec fn is_best_way(
  climate: Climate,
  found: Way?,
  later: Ways,
  from: Tile,
  season: Season,
) -> Bool {
  is_true_way(climate, found, later, from, season)
    and matches_way(climate, found, later, from, from, season)
    and every next in neighbors(from) { matches_way(climate, found, later, from, next, season) }
}

spec fn is_true_way(
  climate: Climate,
  found: Way?,
  later: Ways,
  from: Tile,
  season: Season,
) -> Bool {
  if found is some(way) {
    (way.next == from or neighbors(from).has(way.next))
      and is_welcoming(climate.at(way.next), season)
      and later[way.next] is some(rest)
      and way.east == degrees_east(from, way.next) + rest.east
  }
}

spec fn matches_way(
  climate: Climate,
  found: Way?,
  later: Ways,
  from: Tile,
  next: Tile,
  season: Season,
) -> Bool {
  if is_welcoming(climate.at(next), season) and later[next] is some(rest) {
    found is some(way) and way.east >= degrees_east(from, next) + rest.east
  }
}

fn ways_before(climate: Climate, later: Ways, season: Season) -> Ways {
  claim are_best_ways(climate, result, later, season)

  List.filled_by(tile_count, tile => best_way(climate, later, tile, season))
}

// Of two ways that go as far east, the nomads prefer the one with less walking.
fn best_way(climate: Climate, later: Ways, from: Tile, season: Season) -> Way? {
  claim is_best_way(climate, result, later, from, season)

  var best: Way? = none
  choices = [from] + neighbors(from)
  for i, next in choices {
    invariant is_true_way(climate, best, later, from, season)
    invariant every tried in choices[..i] { matches_way(climate, best, later, from, tried, season) }

    rest = later[next] else continue
    if obstacle(climate.at(next), season) is not none { continue }
    east = degrees_east(from, next) + rest.east
    moves = if next == from { rest.moves } else { rest.moves + 1 }
    if best is some(held) and (held.east, moves) >= (east, held.moves) { continue }
    best = Way { next, east, moves }
  }

  best
}
