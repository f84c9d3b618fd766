// Says how near a route is to a circuit, and what stands in its way.
import ./calendar { Season, season_count }
import ./climate { Climate, coldest_mild, warmest_mild }
import ./forecast { Forecast }
import ./globe { Tile, degrees_east, neighbors }
import ./openings { Opening, openings_of, opens }
import ./scouts { Route, degrees_to_go, steps_nearer_home }
import ./trail { Obstacle, full_circle, is_welcoming, obstacle }
import ./world { Piece }

// A sign stands on a tile that's closed to the nomads, and is blamed for their broken trail. Only
// the panel's sentences say "marked tile", which they use for a meeting's pin too.
pub data Sign {
  tile: Tile,
  season: Season,
  obstacle: Obstacle,
  temperature: Int,
  openings: List<Opening>,
}

pub fn Sign.is_opened_by(self, piece: Piece) -> Bool { @openings.any(it => it.piece == piece) }

pub fn Sign.is_opened_beside(self, piece: Piece) -> Bool {
  @openings.any(it => it.piece == piece and neighbors(@tile).has(it.site))
}

// The sign whose tile is easiest to open comes first.
pub type Outlook =
  | unbroken
  | blocked(easiest: Sign, others: List<Sign>)
  | held_up(seasons: Int, easiest: Sign, others: List<Sign>)
  | camp_unfit(Sign)
  | too_far

pub fn percent_done(route: Route, camp: Tile) -> Int {
  claim 0 <= result <= 100 and (result == 100) == route.is_circuit

  if route.is_circuit { return 100 }
  done = full_circle - degrees_to_go(camp, route.trail.end(), route.trail.east)
  (done * 100 / full_circle).clamp(0, 99)
}

pub fn outlook_of(forecast: Forecast, route: Route) -> Outlook {
  claim (result is :unbroken) == route.is_circuit
  claim are_signs_true(result, forecast.climate, route.trail.stops)
  claim names_true_wait(result, route.trail.stops)
  claim leads_with_an_opening(result.signs(), forecast)

  if route.is_circuit { return :unbroken }
  (camp, stops, length) = (route.trail.camp(), route.trail.stops, route.trail.length())
  is_nearly_home = route.trail.east > full_circle / 2
    and (stops[length] == camp or neighbors(camp).has(stops[length]))
  if is_nearly_home and trouble_at_camp(forecast, camp, length) is some(trouble) {
    return :camp_unfit(trouble)
  }

  coming = Season.of(length) else return longest_wait(forecast, camp, stops)
  signs = signs_ahead(forecast, camp, stops, coming)
  :blocked(signs.first() else return :too_far, signs[1..])
}

pub fn Outlook.signs(self) -> List<Sign> {
  match self {
    :blocked(easiest, others) | :held_up(_, easiest, others) => [easiest] + others
    :camp_unfit(trouble) => [trouble]
    :unbroken | :too_far => []
  }
}

// Each sign is true of its tile. If the nomads move on after a wait that's blamed, the tile that
// they go to has a sign for the season named, and so is closed in it.
spec fn are_signs_true(outlook: Outlook, climate: Climate, stops: [Tile]) -> Bool {
  is_wait_explained = if outlook is :held_up(wait, easiest, _) {
    if stops.get(easiest.season + wait + 1) is some(next) {
      not is_welcoming(climate.at(next), easiest.season)
        and any sign in outlook.signs() { sign.tile == next and sign.season == easiest.season }
    }
  }

  is_wait_explained and every sign in outlook.signs() { is_true_in(climate, sign) }
}

// Whether the nomads stay put for just this many seasons, and then move on or run out of year.
spec fn is_wait(stops: [Tile], from: Season, wait: Int) -> Bool {
  0 <= wait < stops.size - from
    and stops.get(from + wait + 1) != stops[from]
    and every at in from..=from + wait { stops[at] == stops[from] }
}

spec fn names_true_wait(outlook: Outlook, stops: [Tile]) -> Bool {
  if outlook is :held_up(wait, easiest, _) { is_wait(stops, easiest.season, wait) }
}

spec fn is_true_in(climate: Climate, sign: Sign) -> Bool {
  place = climate.at(sign.tile)
  obstacle(place, sign.season) == sign.obstacle
    and place.temperatures[sign.season] == sign.temperature
}

// The player isn't sent to a tile that no piece opens, while one opens another that has a sign.
spec fn leads_with_an_opening(signs: [Sign], forecast: Forecast) -> Bool {
  every sign in signs {
    lists_its_openings(sign, forecast)
      and (sign.openings.is_empty() or not signs[0].openings.is_empty())
  }
}

spec fn lists_its_openings(sign: Sign, forecast: Forecast) -> Bool {
  every opening: Opening {
    sign.openings.has(opening)
      == opens(opening, forecast.world, forecast.sunlight, sign.tile, sign.season)
  }
}

// When the year runs out, the best place to save time is where the nomads wait the longest.
fn longest_wait(forecast: Forecast, camp: Tile, stops: [Tile]) -> Outlook {
  claim result is :too_far | :held_up(..) and are_signs_true(result, forecast.climate, stops)
  claim names_true_wait(result, stops) and leads_with_an_opening(result.signs(), forecast)

  var found = Outlook.too_far, longest = 0
  for season in calendar.seasons {
    invariant found is :too_far | :held_up(..) and are_signs_true(found, forecast.climate, stops)
    invariant names_true_wait(found, stops) and leads_with_an_opening(found.signs(), forecast)

    wait = wait_from(stops, season)
    if wait <= longest { continue }

    var signs = signs_ahead(forecast, camp, stops, season)
    if signs.is_empty() { continue }
    if stops.get(season + wait + 1) is some(next) {
      // They may hold back from a tile that's still open, because it's about to close.
      awaited = sign_at(forecast, next, season) else continue

      // The tile that they wait for needn't be nearer home.
      if not signs.has(awaited) { signs = (signs + [awaited]).sorted_by(difficulty) }
    }

    found = :held_up(wait, signs[0], signs[1..])
    longest = wait
  }

  found
}

fn wait_from(stops: [Tile], season: Season) -> Int {
  require season < stops.size

  claim is_wait(stops, season, result)

  later = stops[season + 1..]
  later.find_where(tile => tile != stops[season]) else later.size
}

// The tiles that would take the nomads nearer home as this season comes, but are closed to them.
fn signs_ahead(forecast: Forecast, camp: Tile, stops: [Tile], season: Season) -> List<Sign> {
  claim every sign in result { sign.season == season and is_true_in(forecast.climate, sign) }

  claim leads_with_an_opening(result, forecast)

  var east = 0
  for step in 0..season { east += degrees_east(stops[step], stops[step + 1]) }
  onward = steps_nearer_home(camp, stops[season], east)
  onward.filter_map(tile => sign_at(forecast, tile, season)).sorted_by(difficulty)
}

// The camp has to be fit in the last season, whatever the route, so that's looked at first.
fn trouble_at_camp(forecast: Forecast, camp: Tile, from: Int) -> Sign? {
  if sign_at(forecast, camp, season_count - 1) is some(trouble) { return trouble }
  calendar.seasons[from..].filter_map(season => sign_at(forecast, camp, season)).first()
}

fn sign_at(forecast: Forecast, tile: Tile, season: Season) -> Sign? {
  claim if result is some(sign) { lists_its_openings(sign, forecast) }

  place = forecast.climate.at(tile)
  Sign {
    tile,
    season,
    obstacle: try obstacle(place, season),
    temperature: place.temperatures[season],
    openings: openings_of(forecast.world, forecast.sunlight, tile, season),
  }
}

// A tile that one piece opens is easier than any that none does.
fn difficulty(sign: Sign) -> (Bool, Int) { (sign.openings.is_empty(), effort(sign)) }

// Roughly how much it would take to open a tile, where a degree counts as 1.
fn effort(sign: Sign) -> Int {
  degrees = max(0, max(coldest_mild - sign.temperature, sign.temperature - warmest_mild))
  match sign.obstacle {
    :cold | :heat => degrees
    :hunger => degrees + 1
    :ice | :sea | :mountain => 1000
  }
}
