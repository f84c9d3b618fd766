// Holds two bands' forecast to a slow model, which is written from README.md's words. It follows
// every walk and counts its crossings of the date line, where the game keeps the best and adds up
// degrees.
import ./bands { Band }
import ./calendar { Season, seasons }
import ./climate { Climate }
import ./globe { Tile, date_line_crossing, neighbors, tiles }
import ./helpers { crossing_paths, forecast_in, kept_apart, nearly_a_fair, world_with }
import ./meeting { Meeting }
import ./world { Piece, World }
import ./scouts

fn is_open(climate: Climate, tile: Tile, season: Season) -> Bool {
  place = climate.at(tile)
  has_food = place.ground == :village or place.vegetation is not :ice | :barrens | :desert
  place.ground is :open | :village and has_food and 8 <= place.temperatures[season] <= 22
}

// A walker is on a tile, and has made so many laps.
fn next_steps(climate: Climate, walker: (Tile, Int), season: Season) -> List<(Tile, Int)> {
  (from, laps) = walker
  onward = ([from] + neighbors(from)).filter(to => is_open(climate, to, season))
  onward.map(to => (to, laps + date_line_crossing(from, to)))
}

// For each season, the tiles on which some circuit spends it, lowest first.
fn haunts(climate: Climate, camp: Tile) -> List<List<Tile>> {
  var walkers: List<Set<(Tile, Int)>> = [Set.of([(camp, 0)])]
  for season in seasons {
    var moved = Set<(Tile, Int)>()
    for walker in walkers[season] {
      for step in next_steps(climate, walker, season) { moved.add(step) }
    }

    walkers.push(moved)
  }

  var homing = Set<(Tile, Int)>(), found = List<List<Tile>>()
  for laps in 1..=24 {
    if walkers[24].has((camp, laps)) { homing.add((camp, laps)) }
  }

  for season in reverse seasons {
    var here = Set<Tile>(), earlier = Set<(Tile, Int)>()
    for (tile, _) in homing { here.add(tile) }
    found.insert(0, tiles.filter(tile => here.has(tile)))
    for walker in walkers[season] {
      if next_steps(climate, walker, season).any(step => homing.has(step)) { earlier.add(walker) }
    }

    homing = earlier
  }

  found
}

fn expected_meeting(world: World, climate: Climate) -> Meeting? {
  (larks_camp, herons_camp) = (world.camps.larks, world.camps.of(:herons))
  (larks, herons) = (haunts(climate, larks_camp), haunts(climate, herons_camp))
  if larks[0].is_empty() or herons[0].is_empty() { return none }
  shared = seasons.flat_map(season => {
    larks[season].filter(tile => herons[season].has(tile)).map(tile => (season, tile))
  })

  if shared.first_where(it => world.placed.get(it.1) == :village) is some((season, tile)) {
    return Meeting { prospect: :fair, season, larks: tile, herons: tile }
  }

  if shared.first_where(it => it.1 != larks_camp and it.1 != herons_camp) is some((season, tile)) {
    return Meeting { prospect: :needs_village, season, larks: tile, herons: tile }
  }

  // Each time round, these take in the tiles that are a step further from each tile.
  var near: List<Set<Tile>> = tiles.map(tile => Set.of([tile]))
  loop {
    for edit around in near {
      for tile in copy around {
        for other in neighbors(tile) { around.add(other) }
      }
    }

    for season in seasons {
      for here in larks[season] {
        there = herons[season].first_where(it => it != here and near[here].has(it)) else continue
        return Meeting { prospect: :apart, season, larks: here, herons: there }
      }
    }
  }
}

fn is_true_circuit(climate: Climate, camp: Tile, stops: [Tile]) -> Bool {
  var walker = (camp, 0)
  for season in seasons {
    steps = next_steps(climate, walker, season)
    walker = steps.first_where(step => step.0 == stops[season + 1]) else return false
  }

  stops.size == 25 and stops[0] == camp and walker.0 == camp and walker.1 >= 1
}

fn check(world: World) {
  forecast = forecast_in(world)
  expect forecast.meeting == expected_meeting(world, forecast.climate)
  expect forecast.is_solved() == (forecast.meeting?.prospect == :fair)
  alone = world.camps.map(camp => scouts.find_route(forecast.climate, camp))
  meeting = forecast.meeting else {
    expect forecast.routes == alone
    return
  }

  for (band, pin) in [(Band.larks, meeting.larks), (Band.herons, meeting.herons)] {
    route = forecast.routes.of(band)
    expect is_true_circuit(forecast.climate, world.camps.of(band), route.trail.stops)
    expect route.trail.stops[meeting.season + 1] == pin
    expect route == alone.of(band) or alone.of(band).trail.stops[meeting.season + 1] != pin
  }

  if meeting.prospect == :needs_village {
    var built = copy world
    built.place(meeting.larks, :village)
    expect forecast_in(built).is_solved()
  }
}

// An upright world that's mild at about 40 degrees, north and south, and is watered from the poles.
fn two_belts() -> World {
  seas = tiles.filter(tile => globe.latitude(tile).abs() > 55.0)
  world_with(:sandbox, tilt: 0, larks: 31, herons: 154, seas: seas)
}

type Start = nearly | crossing | apart | belts
type Move = place(Tile, Piece) | larks_camp(Tile) | herons_camp(Tile)

// Random worlds seldom have a circuit, so these begin with two, and make a few moves.
test "two bands are forecast as the slow model says" (start: Start, moves: [Move; 3]) {
  set_time_limit(120s)
  var world = match start {
    :nearly => nearly_a_fair()
    :crossing => crossing_paths()
    :apart => kept_apart()
    :belts => two_belts()
  }

  for move in moves {
    _ = match move {
      :place(tile, piece) => world.place(tile, piece)
      :larks_camp(tile) => world.pitch_camp(:larks, tile)
      :herons_camp(tile) => world.pitch_camp(:herons, tile)
    } catch _ {}

    check(world)
  }
}

test "so they are wherever the Herons camp" {
  set_time_limit(120s)
  var world = each(crossing_paths(), kept_apart())
  for tile in tiles.filter(it => world.ground(it) == :open and it != world.camps.larks) {
    world.pitch_camp(:herons, tile)
    check(world)
  }
}
