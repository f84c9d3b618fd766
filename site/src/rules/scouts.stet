// Finds the nomads' route. Season by season, the scouts keep the most easterly trail to each tile,
// since whatever can follow another trail to that tile can follow that one too.
import ./calendar { Season, season_count }
import ./climate { Climate }
import ./globe { Tile, degrees_east, neighbors, tile_count }
import ./sphere
import ./trail { Trail, degrees_walked, full_circle, is_circuit, is_walk, is_welcoming, obstacle }

const free_waits = 2
const degrees_lost_by_a_wait = 25

pub data Route { trail: Trail, is_circuit: Bool }

// The best trail to each tile, among those that last a certain number of seasons.
pub type Frontier = List<Trail?> where it.size == tile_count

// An unbroken circuit if there is one, and otherwise the most promising trail.
pub fn find_route(climate: Climate, camp: Tile) -> Route {
  claim is_walk(climate, camp, result.trail.stops)
  claim result.is_circuit == is_circuit(climate, camp, result.trail.stops)
  claim every stops: List<Tile> {
    if is_circuit(climate, camp, stops) { result.is_circuit }
  }

  claim goes_as_far_as_it_can(climate, camp, result.trail)

  var hopeful = Trail.from(camp)
  var frontier: Frontier = first_frontier(camp)
  for season in 0..season_count {
    // No walk of this many seasons beats the frontier, which is why no circuit can be missed.
    invariant is_frontier(climate, camp, frontier, season)
    invariant is_walk(climate, camp, hopeful.stops)

    frontier = advanced(climate, camp, frontier, season)
    hopeful = most_promising(camp, frontier, hopeful)
  }

  if frontier[camp] is some(home) and home.east >= full_circle {
    return Route { trail: home, is_circuit: true }
  }

  Route { trail: carried_on(climate, camp, hopeful), is_circuit: false }
}

// The frontier after each number of seasons, from none to a whole year's.
pub fn frontiers(climate: Climate, camp: Tile) -> List<Frontier> {
  claim result.size == season_count + 1
  claim every length in 0..=season_count { is_frontier(climate, camp, result[length], length) }

  var found: List<Frontier> = [first_frontier(camp)]
  for season in 0..season_count { found.push(advanced(climate, camp, found[season], season)) }
  found
}

fn first_frontier(camp: Tile) -> Frontier {
  List.filled_by(tile_count, tile => if tile == camp { Trail.from(camp) } else { none })
}

// How far a trail's end is from closing the circuit, in degrees.
pub fn degrees_to_go(camp: Tile, end: Tile, east: Int) -> Int {
  max(full_circle - east, degrees_apart(end, camp))
}

fn degrees_apart(a: Tile, b: Tile) -> Int {
  sphere.degrees_between(globe.center(a), globe.center(b)).round().to_int_clamped(0, 180)
}

// The neighbors that are nearer to closing the circuit, for a trail that has come so far east.
pub fn steps_nearer_home(camp: Tile, here: Tile, east: Int) -> List<Tile> {
  neighbors(here).filter(tile => {
    degrees_to_go(camp, tile, east + degrees_east(here, tile)) < degrees_to_go(camp, here, east)
  })
}

// A trail only stops before the year's end if every step that's nearer home is closed.
spec fn goes_as_far_as_it_can(climate: Climate, camp: Tile, trail: Trail) -> Bool {
  (end, east) = (trail.end(), trail.east)
  trail.length() == season_count or every tile in neighbors(end) {
    if is_welcoming(climate.at(tile), trail.length()) {
      max(360 - east - degrees_east(end, tile), degrees_apart(tile, camp))
        >= max(360 - east, degrees_apart(end, camp))
    }
  }
}

pub spec fn is_frontier(climate: Climate, camp: Tile, frontier: Frontier, length: Int) -> Bool {
  every tile: Tile { is_best(climate, camp, frontier[tile], tile, length) }
}

// Whether `found` is a walk of this length to this tile, and no other such walk goes further east.
spec fn is_best(climate: Climate, camp: Tile, found: Trail?, tile: Tile, length: Int) -> Bool {
  is_sound = if found is some(best) { leads_to(climate, camp, best.stops, tile, length) }
  is_sound and every stops: List<Tile> {
    if leads_to(climate, camp, stops, tile, length) {
      found is some(best) and best.east >= degrees_walked(stops)
    }
  }
}

pub spec fn leads_to(climate: Climate, camp: Tile, stops: [Tile], tile: Tile, length: Int) -> Bool {
  is_walk(climate, camp, stops) and stops.size == length + 1 and stops[length] == tile
}

fn advanced(climate: Climate, camp: Tile, frontier: Frontier, season: Season) -> Frontier {
  proved require is_frontier(climate, camp, frontier, season)
  claim is_frontier(climate, camp, result, season + 1)

  List.filled_by(tile_count, tile => best_arrival(climate, camp, frontier, tile, season))
}

fn best_arrival(
  climate: Climate,
  camp: Tile,
  frontier: Frontier,
  tile: Tile,
  season: Season,
) -> Trail? {
  proved require is_frontier(climate, camp, frontier, season)
  claim is_best(climate, camp, result, tile, season + 1)

  if obstacle(climate.at(tile), season) is not none { return none }
  best = best_extension(frontier, tile)
  prove every stops: List<Tile> {
    if leads_to(climate, camp, stops, tile, season + 1) {
      best is some(trail) and trail.east >= degrees_walked(stops)
    }
  } by {
    // Without its last step, any such walk is one that the frontier has already matched.
    prove leads_to(climate, camp, stops[..season + 1], stops[season], season)
  }

  best
}

// The most easterly way to reach a tile, by resting there or by stepping from a neighbor.
fn best_extension(frontier: Frontier, tile: Tile) -> Trail? {
  claim matches_step(result, frontier[tile], tile)
  claim every from in neighbors(tile) { matches_step(result, frontier[from], tile) }
  claim if result is some(best) {
    extends(best, frontier[tile], tile)
      or any from in neighbors(tile) { extends(best, frontier[from], tile) }
  }

  var best = if frontier[tile] is some(resting) { some(resting.then(tile)) } else { none }
  for from in neighbors(tile) {
    if frontier[from] is some(before) { best = better_of(best, before.then(tile)) }
  }

  best
}

// Whether `found` goes at least as far east as `before` would with a step to this tile.
spec fn matches_step(found: Trail?, before: Trail?, tile: Tile) -> Bool {
  if before is some(trail) {
    found is some(best) and best.east >= trail.east + degrees_east(trail.end(), tile)
  }
}

spec fn extends(found: Trail, before: Trail?, tile: Tile) -> Bool {
  before is some(trail) and found.stops == trail.stops + [tile]
}

// Of two trails that go as far east, the nomads prefer the one with less walking.
fn better_of(take held: Trail?, take other: Trail) -> Trail {
  best = held else return other
  if (other.east, best.moves) > (best.east, other.moves) { other } else { best }
}

// Ties go to the earlier trail, so that it stops where it first meets trouble.
fn most_promising(camp: Tile, frontier: Frontier, take earlier: Trail) -> Trail {
  var best = earlier
  for found in frontier {
    trail = found else continue
    if shortfall(camp, trail) < shortfall(camp, best) { best = trail }
  }

  best
}

// A trail that gains a few tiles by waiting half the year can't lead to a circuit, and would send
// the player to mend the wrong place. So long waits count against it.
fn shortfall(camp: Tile, trail: Trail) -> Int {
  waits = trail.length() - trail.moves
  degrees_to_go(camp, trail.end(), trail.east) + degrees_lost_by_a_wait * max(waits - free_waits, 0)
}

// The frontier keeps one trail to each tile, and that may be one with long waits. So the most
// promising trail can have steps left that the scouts didn't keep.
fn carried_on(climate: Climate, camp: Tile, take hopeful: Trail) -> Trail {
  proved require is_walk(climate, camp, hopeful.stops)
  claim is_walk(climate, camp, result.stops) and goes_as_far_as_it_can(climate, camp, result)

  var trail = hopeful
  loop {
    season = Season.of(trail.length()) else return trail
    onward = steps_nearer_home(camp, trail.end(), trail.east)
    next = onward.first_where(tile => obstacle(climate.at(tile), season) is none) else return trail
    proof globe.neighbors_touch_in_return(trail.end(), next)
    trail = trail.then(next)
  }
}
