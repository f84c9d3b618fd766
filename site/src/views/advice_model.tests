// Compares the advice with a slow model, which adds each piece and works the climate out afresh.
import random
import ../rules/climate { Climate }
import ../rules/forecast { forecast_for }
import ../rules/globe { Tile }
import ../rules/helpers { solved, tile_at }
import ../rules/levels { Level, stock }
import ../rules/outlook { Outlook, Sign, outlook_of }
import ../rules/scouts { Route }
import ../rules/sky { Orbit }
import ../rules/sunlight { Sunlight }
import ../rules/trail { Obstacle, Trail, obstacle }
import ../rules/world { Piece, World }
import ./wording { advice }

// What the player is told about one route, and the light that it was worked out in.
data Told { world: World, sunlight: Sunlight, outlook: Outlook, advice: Text }

fn told_of(world: World, route: Route) -> Told {
  sunlight = Sunlight.under(world.sky)
  outlook = outlook_of(forecast_for(world, sunlight), route)
  Told { world, sunlight, outlook, advice: advice(outlook, world.level) }
}

// Few worlds break only at the camp, so this makes up a trail that has got round, in three strides.
fn stride_round(camp: Tile) -> Route {
  east = F64(globe.longitude(camp))
  trail = Trail.from(camp).then(tile_at(0.0, east + 120.0)).then(tile_at(0.0, east + 240.0))
  Route { trail: trail.then(camp), is_circuit: false }
}

// Whether a piece of this kind opens a sign's tile, from at most so many steps away. No rule
// reaches as far as three.
fn Told.opens(self, piece: Piece, sign: Sign, steps: Int = 3) -> Bool {
  given = stock(@world.level)
  count = match piece {
    :sea => given.seas
    :mountain => given.mountains
    :village => given.villages
  }

  count > 0 and globe.tiles.any(site => {
    var land = @world.terrain()
    is_empty = land[site] == :open and not @world.camps.list().has(site)
    if not is_empty or globe.steps_between(site, sign.tile) > steps { return false }
    land[site] = piece.ground
    obstacle(Climate.of(land, @sunlight).at(sign.tile), sign.season) is none
  })
}

// Few random worlds get the nomads far, so this starts from a solution. It waters the camp's half
// of the world, changes the sky, and puts some pieces beside the camp.
fn drawn_world(level: Level, edit dice: random.Rng) -> World {
  var world = solved(level)
  if level == :sandbox {
    world.set_tilt(dice.below(61))
    world.pitch_camp(:larks, dice.below(globe.tile_count))
  }

  for orbit in Orbit.all {
    lean = (world.sky.rings.get(orbit) else 0) + 5 * (dice.below(13) - 6)
    match dice.below(4) {
      0 => world.remove_ring(orbit)
      1 | 2 => _ = world.set_ring(orbit, lean.clamp(-90, 90)) catch :none_left {}
      else => {}
    }
  }

  camp = if dice.below(2) == 0 {
    world.camps.larks
  } else {
    world.camps.herons else world.camps.larks
  }

  around = globe.neighbors(camp)
  for _ in 0..dice.below(7) {
    _ = world.place(around[dice.below(around.size)], Piece.all[dice.below(3)]) catch _ {}
  }

  half = globe.tiles.filter(tile => globe.latitude(tile) * globe.latitude(camp) > 0.0)
  for _ in 0..dice.below(if level == :sandbox { 20 } else { 9 }) {
    _ = world.place(half[dice.below(half.size)], :sea) catch _ {}
  }

  world
}

fn cure_for_camp(told: Told, camp: Sign) -> Str {
  if told.opens(:village, camp, steps: 1) { return "Build a village beside it." }
  if told.opens(:mountain, camp, steps: 1) { return "Raise a mountain beside it." }
  if told.opens(:sea, camp, steps: 1) { return "Dig a sea beside it." }
  "Take back what changed it."
}

test "a puzzle's camp that's unfit in Waking is given the first piece that opens it" {
  set_time_limit(120s)
  var dice = random.new(1), heard = Set<Text>()
  for _ in 0..2000 {
    world = drawn_world(Level.all[dice.below(Int(Level.sandbox))], edit dice)
    for home in world.camps.list() {
      told = told_of(world, stride_round(home))
      :camp_unfit(camp) = told.outlook else continue
      if camp.season != 23 { continue }
      expect told.advice == cure_for_camp(told, camp)
      heard.add(told.advice)
    }
  }

  expect heard.has("Build a village beside it.") and heard.has("Take back what changed it.")
}

// What each broken band is told, in some hundreds of worlds.
fn drawn_breaks() -> List<Told> {
  var dice = random.new(2), found = List<Told>()
  for _ in 0..400 {
    world = drawn_world(Level.all[dice.below(Level.all.size)], edit dice)
    for route in helpers.forecast_in(world).routes.list() { found.push(told_of(world, route)) }
  }

  found.filter(told => not told.outlook.signs().is_empty())
}

test "the tiles that a piece opens come first, and then those that are nearest to mild" {
  set_time_limit(120s)
  var mixed = 0
  for told in drawn_breaks() {
    ranks = told.outlook.signs().map(sign => {
      degrees = (sign.temperature - sign.temperature.clamp(8, 22)).abs()
      rank = match sign.obstacle {
        :cold | :heat => degrees
        :hunger => degrees + 1
        else => 1000
      }

      (not Piece.all.any(piece => told.opens(piece, sign)), rank)
    })

    expect ranks == ranks.sorted()
    if ranks[0].0 != ranks[ranks.size - 1].0 { mixed += 1 }
  }

  expect mixed > 50
}

test "a village is advised on ice or dry land just when nothing else opens it" {
  set_time_limit(120s)
  var heard = Set<(Obstacle, Bool)>()
  for told in drawn_breaks() {
    sign = told.outlook.signs()[0]
    needs_village = sign.obstacle is :ice | :hunger
      and told.opens(:village, sign)
      and not told.opens(:sea, sign)
      and not told.opens(:mountain, sign)
    expect (told.advice == "Build a village on it.") == needs_village
    if needs_village { expect told.opens(:village, sign, steps: 0) }
    heard.add((sign.obstacle, needs_village))
  }

  expect [Obstacle.ice, :hunger].all(it => heard.has((it, true))) and heard.has((:hunger, false))
}

// Each camp is also tried as if the nomads had got round to it.
test "a village is only advised if one opens the tile, and always for a cold one that it opens" {
  set_time_limit(120s)
  breaks = drawn_breaks()
  var heard = Set<Text>()
  for told in breaks + breaks.map(it => told_of(it.world, stride_round(it.world.camps.larks))) {
    sign = told.outlook.signs().first() else continue
    is_opened = told.opens(:village, sign)
    expect is_opened or not told.advice.contains("village")
    if sign.obstacle != :cold { continue }

    is_last_camp = told.outlook is :camp_unfit(_) and sign.season == 23
    if is_last_camp and told.world.level != :sandbox { continue }
    expect told.advice == match (is_last_camp, is_opened) {
      (false, true) => "Build a village beside it, or water some warmer land."
      (false, false) => "Water some warmer land, nearer the equator."
      (true, true) => "Build a village beside it, or move the camp."
      (true, false) => "Move the camp."
    }

    heard.add(told.advice)
  }

  expect heard.size == 4
}
