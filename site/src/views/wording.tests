import ../rules/helpers { outlook_in, true_sentence, world_with }
import ../rules/openings { Opening }
import ../rules/shadow { BareSky }
import ../rules/sky { Lean, Orbit, Sky }
import ../rules/world { Piece, allowance }

// Each piece opens it from the tile beside it.
fn sign(obstacle: Obstacle, temperature: Int = 15, opened_by: [Piece] = []) -> Sign {
  openings = opened_by.map(piece => Opening { piece, site: 46 })
  Sign { tile: 52, season: 19, obstacle, temperature, openings }
}

test "each outlook names its season and its trouble" {
  expect verdict(:blocked(sign(:cold, temperature: -3), []))
    == "In Deep Snow, the way on is too cold, at −3°."
  expect verdict(:held_up(3, sign(:hunger), []))
    == "The year runs out. From Deep Snow they wait 3 seasons, as the way on is too dry to graze."
  expect verdict(:camp_unfit(sign(:heat, temperature: 25)))
    == "They get round, but in Deep Snow the camp is too hot, at 25°."
}

test "advice never names a piece that the level lacks" {
  is_opened = each(false, true)
  for level in Level.all {
    for obstacle in Obstacle.all {
      pieces = Piece.all.filter(piece => is_opened and allowance(level, piece) > 0)
      (text, given) = (remedy(sign(obstacle, opened_by: pieces), level), stock(level))
      expect given.villages > 0 or not text.contains("village")
      expect given.mountains > 0 or not text.contains("mountain")
      expect given.rings > 0 or not text.contains(" ring")
    }
  }
}

test "a player whose camp is too cold isn't told to build on it, or to water other land" {
  world = world_with(
    :sandbox,
    tilt: 42,
    larks: 26,
    rings: [(:middle, 65), (:outer, -85)],
    seas: [5, 22, 28, 33, 36],
    villages: [0],
  )
  found = outlook_in(world)
  expect found is :camp_unfit(Sign { season: 23, obstacle: :cold, temperature: -2, .. })
  expect advice(found, :sandbox) == "Move the camp."
}

test "a puzzle's camp is given a village, then a mountain, then a sea, if it opens from beside it" {
  for (pieces, text) in [
    (Piece.all.list(), "Build a village beside it."),
    ([:sea, :mountain], "Raise a mountain beside it."),
    ([:sea], "Dig a sea beside it."),
  ] {
    camp = Sign { ..sign(:heat, opened_by: pieces), season: 23 }
    expect advice(:camp_unfit(camp), :crown) == text

    // Tile 46 is two steps from 37.
    expect advice(:camp_unfit(Sign { ..camp, tile: 37 }), :crown) == "Take back what changed it."
  }
}

table cure_by(piece: Piece) -> Str {
  :village  => "build a village beside it"
  :mountain => "raise a mountain beside it"
  :sea      => "dig a sea beside it"
}

// All that can mend a camp in the last season. A puzzle's can't be moved, so it needs a piece that
// opens it, or else to be as it started.
fn camp_cures(camp: Sign, level: Level) -> List<Str> {
  if level != :sandbox {
    return camp.openings.map(it => cure_by(it.piece)) + ["take back what changed it"]
  }

  match camp.obstacle {
    :hunger => [cure_by(:sea), "move the camp"]
    :heat => ["shade it with a ring", cure_by(:mountain), "move the camp"]
    :cold if camp.is_opened_by(:village) => [cure_by(:village), "move the camp"]
    else => ["move the camp"]
  }
}

test "whatever keeps the nomads from ending the year at home, each thing advised can mend it" {
  (level, trouble) = (each(Level.all), each(Obstacle.ice, :hunger, :cold, :heat))
  camp = sign(
    trouble,
    opened_by: each([], [Piece.village], [Piece.mountain], [Piece.sea], Piece.all.list()),
  )
  text = advice(:camp_unfit(Sign { ..camp, season: 23 }), level).lower_ascii()
  for part in text.replace(", or ", ", ").replace(".", "").split_text(", ") {
    expect camp_cures(camp, level).has(part)
  }
}

// A sign's tile may be the camp in any season, and nothing can be placed there.
test "no advice puts a piece on a sign's tile, unless a village opens it" {
  closed = sign(each(Obstacle.all), opened_by: each([], [Piece.sea], [Piece.sea, :mountain]))
  expect not remedy(closed, each(Level.all)).contains("on it")
}

test "latitudes are north or south" { expect [41.6, -14.2].map(latitude) == ["42° N", "14° S"] }

fn sentence(sky: Sky, orbit: Orbit) -> Str {
  lean = sky.rings.get(orbit) else panic("there's no such ring")
  effect_of(BareSky(sky.tilt, sky.brightness).shadow_of(orbit, lean))
}

test "a ring's sentence agrees with the light that the tiles lose to it, under any sky" (
  others: Sky,
  orbit: Orbit,
  lean: Lean,
) {
  set_time_limit(120s)
  var sky = copy others
  sky.rings[orbit] = lean
  expect sentence(sky, orbit) == true_sentence(sky, orbit)
}

test "so it does at every stop of every ring's slider, in each world" {
  set_time_limit(120s)
  level = each(Level.all.filter(it => stock(it).rings > 0))
  for orbit in Orbit.all {
    for lean in -90..=90 by 5 {
      var sky = Sky { tilt: level.tilt, brightness: level.brightness }
      sky.rings[orbit] = lean
      expect sentence(sky, orbit) == true_sentence(sky, orbit)
    }
  }
}

test "bands on tiles that touch are 1 step apart" {
  expect meeting_verdict(Meeting { prospect: :apart, season: 23, larks: 52, herons: 46 })
    == "They never meet. At their nearest, in Waking, they're 1 step apart."
}

test "a player who's told to build a village, and has none, is told to take one back" {
  meeting = Meeting { prospect: :needs_village, season: 3, larks: 46, herons: 46 }
  var world = World(:candle)
  for tile in [46, 28, 37, 26, 52, 31] {
    expect not meeting_advice(meeting, world).contains("take a village back first")
    world.place(tile, :village)
  }

  expect meeting_advice(meeting, world).contains("take a village back first")
}
