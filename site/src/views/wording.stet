// The sentences that tell the player where they stand.
import ../rules/calendar
import ../rules/climate { Place }
import ../rules/levels { Level, stock }
import ../rules/meeting { Meeting }
import ../rules/outlook { Outlook, Sign }
import ../rules/shadow { Shadow }
import ../rules/solutions { Hint }
import ../rules/terrain { WaterDistance }
import ../rules/trail { Obstacle }
import ../rules/world { World }

pub table story_of(level: Level) -> Str {
  :dewdrop => "A kind little world that's only short of water. Dig seas, and the grass will follow."
  :kiln    => "An ocean lies where the summer pastures should be. Mountains can cool a way round it."
  :candle  => "The sun is faint, and winter reaches the tropics. Villages keep their hearths lit."
  :halo    => "The summers scorch. Lean a ring further than the sun climbs, and it shades them."
  :crown   => "A fierce sun, and dust enough for three rings. Grow forests in their shade."
  :topple  => "This world leans halfway over, and its seasons are savage. Use all that you know."
  :tryst   => "A chain of seas parts two bands. See each of them round, and find them a place to meet."
  :sash    => "The tropics are too hot to cross. One ring has to shade the way for both bands."
  :reel    => "Wild seasons, and a dry north. One band has to cross half the world to the fair."
  :sandbox => "A bare ball, and no limits. Tilt it, ring it, and pitch the camp where you like."
}

pub fn degrees(temperature: Int) -> Text {
  if temperature < 0 { "−{-temperature}°" } else { "{temperature}°" }
}

pub table trouble_of(obstacle: Obstacle) -> Str {
  :sea      => "open water"
  :mountain => "too steep"
  :ice      => "all ice"
  :hunger   => "too dry to graze"
  :cold     => "too cold"
  :heat     => "too hot"
}

pub fn verdict(outlook: Outlook) -> Text {
  match outlook {
    :unbroken => "The circuit is unbroken."
    :blocked(sign, _) => "In {calendar.name(sign.season)}, the way on is {described(sign)}."
    :camp_unfit(sign) => {
      "They get round, but in {calendar.name(sign.season)} the camp is {described(sign)}."
    }
    :held_up(seasons, sign, _) => {
      "The year runs out. From {calendar.name(sign.season)} they wait "
        + "{seasons.with_noun("season", "seasons")}, as the way on is {described(sign)}."
    }
    :too_far => "The year ends before they're home."
  }
}

fn described(sign: Sign) -> Text {
  trouble = trouble_of(sign.obstacle)
  if sign.obstacle is :cold | :heat { "{trouble}, at {degrees(sign.temperature)}" } else { trouble }
}

// The advice only names pieces that the level has.
pub fn advice(outlook: Outlook, level: Level) -> Str {
  // Whatever the words, nobody is told to spend a village that wouldn't open the tile.
  claim if result.contains("village") {
    outlook.signs().first() is some(named) and named.is_opened_by(:village)
  }

  match outlook {
    :unbroken => "The nomads can follow spring all year round."
    :too_far => "Find them a shorter way. The world is narrower toward the poles."
    :camp_unfit(sign) if sign.season == calendar.season_count - 1 => if level == :sandbox {
      own_camp_remedy(sign)
    } else {
      puzzle_camp_remedy(sign)
    }
    :blocked(sign, _) | :held_up(_, sign, _) | :camp_unfit(sign) => remedy(sign, level)
  }
}

fn remedy(sign: Sign, level: Level) -> Str {
  given = stock(level)
  match sign.obstacle {
    :ice | :hunger if sign.is_opened_by(:village) and not sign.is_opened_by(:sea) =>
      "Build a village on it."
    :hunger => "Dig a sea near the marked tiles, but off the path."
    :heat if given.rings > 0 and given.mountains > 0 =>
      "Shade it with a ring, or raise a mountain beside it."
    :heat if given.rings > 0 => "Shade it with a ring, or water some cooler land."
    :heat if given.mountains > 0 => "Raise a mountain beside it, or water some cooler land."
    :heat => "Water some cooler land, nearer the pole."
    :cold if sign.is_opened_by(:village) => "Build a village beside it, or water some warmer land."
    :cold => "Water some warmer land, nearer the equator."
    :sea | :mountain | :ice => "Open a way round it."
  }
}

// The year has to end at the camp, so no other way helps. Each puzzle's camp starts out fit for it,
// but what changed that may be needed for the rest of the circuit.
fn puzzle_camp_remedy(camp: Sign) -> Str {
  if camp.is_opened_beside(:village) { return "Build a village beside it." }
  if camp.is_opened_beside(:mountain) { return "Raise a mountain beside it." }
  if camp.is_opened_beside(:sea) { return "Dig a sea beside it." }
  "Take back what changed it."
}

fn own_camp_remedy(camp: Sign) -> Str {
  match camp.obstacle {
    :hunger => "Dig a sea beside it, or move the camp."
    :heat => "Shade it with a ring, raise a mountain beside it, or move the camp."
    :cold if camp.is_opened_by(:village) => "Build a village beside it, or move the camp."
    :cold | :sea | :mountain | :ice => "Move the camp."
  }
}

pub fn meeting_verdict(meeting: Meeting) -> Text {
  season = calendar.name(meeting.season)
  match meeting.prospect {
    :fair => "The bands meet at the fair in {season}."
    :needs_village => "They could meet in {season}. Build a village on the marked tile."
    :apart => {
      steps = meeting.steps().with_noun("step", "steps")
      "They never meet. At their nearest, in {season}, they're {steps} apart."
    }
  }
}

pub fn meeting_advice(meeting: Meeting, world: World) -> Str {
  match meeting.prospect {
    :fair => "Set out, and watch them gather."
    :needs_village if world.left(:village) <= 0 =>
      "You have none left, so take a village back first."
    :needs_village => "Both circuits are unbroken, and only a fair is missing."
    :apart => "Open a way between the marked tiles, or draw the trails together elsewhere."
  }
}

pub fn par_line(par: Int, is_helped: Bool) -> Text {
  if is_helped { "Par is {par}. Helped by a hint." } else { "Par is {par}." }
}

pub fn hint(next: Hint, world: World) -> Text {
  match next {
    :ring(..) if next.is_out_of_stock(world) =>
      "Take a ring back first. One way through needs another, and you have none left."
    :piece(_, piece) if next.is_out_of_stock(world) =>
      "Take a {piece.name} back first. The starred tile needs one, and you have none left."
    :ring(orbit, lean) => "One way through has the {orbit.name} ring at {degrees(lean)}."
    :piece(_, piece) => "One way through has a {piece.name} on the starred tile."
    :clear_the_rest =>
      "You have all that it takes, and something else is in the way. Take some back."
  }
}

pub table effect_of(shadow: Shadow) -> Str {
  :absent        => "Edge on to the sun, so it casts no shadow."
  :seasonless    => "With no tilt, there's no summer or winter."
  :mostly_summer => "It mostly shades the summer."
  :mostly_winter => "It mostly shades the winter."
  :both          => "It shades both summer and winter."
}

pub fn name_of(place: Place) -> Str {
  if place.ground == :open { place.vegetation.label } else { place.ground.label }
}

pub fn latitude(north: F64) -> Text {
  "{north.abs().to_fixed(0)}° {if north < 0.0 { "S" } else { "N" }}"
}

pub table water(distance: WaterDistance) -> Str {
  0    => "Here"
  1    => "Next to it"
  2    => "Two tiles away"
  else => "Out of reach"
}

pub fn welcome(found: Obstacle?) -> Str { trouble_of(found else return "good for the nomads") }
