import ../rules/helpers { true_sentence }
import ../rules/shadow { BareSky }
import ../rules/sky { Lean, Orbit, Sky }

fn barrier(obstacle: Obstacle, temperature: Int = 15) -> Barrier {
  Barrier { tile: 0, season: 19, obstacle, temperature }
}

test "each outlook names its season and its trouble" {
  expect verdict(:blocked(barrier(:cold, temperature: -3), []))
    == "In Deep Snow, the way on is too cold, at −3°."
  expect verdict(:held_up(3, barrier(:hunger), []))
    == "The year runs out. From Deep Snow they wait 3 seasons, as the way on is too dry to graze."
  expect verdict(:camp_unfit(barrier(:heat, temperature: 25)))
    == "They get round, but in Deep Snow the camp is too hot, at 25°."
}

test "advice never names a piece that the level lacks" {
  for level in Level.all {
    for obstacle in Obstacle.all {
      (text, given) = (remedy(obstacle, level), stock(level))
      expect given.villages > 0 or not text.contains("village")
      expect given.mountains > 0 or not text.contains("mountain")
      expect given.rings > 0 or not text.contains(" ring")
    }
  }
}

test "latitudes are north or south" { expect [41.6, -14.2].map(latitude) == ["42° N", "14° S"] }

fn sentence(sky: Sky, orbit: Orbit) -> Str {
  lean = sky.rings.get(orbit) else panic("there's no such ring")
  effect_of(BareSky(sky.tilt, sky.brightness).shadow_of(orbit, lean))
}

test "a ring's sentence agrees with the light that the tiles lose to it, under any sky" (
  others: Sky,
  orbit: Orbit,
  lean: Lean,
) {
  set_time_limit(120s)
  var sky = copy others
  sky.rings[orbit] = lean
  expect sentence(sky, orbit) == true_sentence(sky, orbit)
}

test "so it does at every stop of every ring's slider, in each world" {
  set_time_limit(120s)
  level = each(Level.all.filter(it => stock(it).rings > 0))
  for orbit in Orbit.all {
    for lean in -90..=90 by 5 {
      var sky = Sky { tilt: level.tilt, brightness: level.brightness }
      sky.rings[orbit] = lean
      expect sentence(sky, orbit) == true_sentence(sky, orbit)
    }
  }
}
