// Adding rings and leaning them.
import random
import test_tabs { BrowserTab, TestColor, css, wait }
import ./player { Player, open_game, open_level, planet }
import ./rules/helpers { true_sentence }
import ./rules/sky { Orbit, Sky }

with test_tabs

const lean = "Lean of the inner ring"

fn brightness(color: TestColor) -> Int { color.r + color.g + color.b }

fn sentences(tab: BrowserTab) -> List<Text> { tab.texts(css(".ring small")) }

// Drags the slider's thumb through these shares of its length.
fn slide(tab: BrowserTab, shares: [F64]) {
  box = tab.bounding_box(lean)
  for i, share in shares {
    tab.point_at(lean, 1.0 + (box.width - 2.0) * share, box.height / 2.0)
    if i == 0 { tab.pointer_down() }
  }

  tab.pointer_up()
}

test "Halo is mended by a sea and a leaning ring" {
  tab = open_game()
  var player = open_level(tab, :halo)
  player.tap(61)
  tab.click("Add the inner ring")
  expect tab.is_visible("It mostly shades the winter.")
  expect not tab.is_visible("The circuit is unbroken.") and not tab.is_visible("Add a ring")
  tab.type(lean, "20")
  expect tab.is_visible("It mostly shades the summer.")
  tab.type(lean, "45")
  expect tab.is_visible("It mostly shades the summer.")
  expect tab.is_visible("The circuit is unbroken.") and tab.is_visible("2 pieces used. Par is 2.")
  tab.click("Remove the inner ring")
  expect not tab.is_visible("The circuit is unbroken.") and tab.is_visible("Add a ring")
}

test "one drag of a slider is undone in one step, and the next drag is another" {
  tab = open_game()
  slide(tab, [0.5, 0.6, 0.8, 1.0])
  expect tab.value(lean) == "90"
  slide(tab, [0.9, 0.4, 0.0])
  expect tab.texts(css(".ring output")) == ["−90°"]
  tab.click("Undo")
  expect tab.value(lean) == "90"
  tab.click("Undo")
  expect tab.value(lean) == "0" and tab.is_disabled("Undo")
}

test "a drag that ends where it began is no step, and leaves Redo as it was" {
  tab = open_game()
  var player = Player(tab)
  player.tap(46)
  tab.click("Undo")
  slide(tab, [0.5, 0.8, 0.5])
  expect tab.value(lean) == "0" and tab.is_disabled("Undo")
  tab.click("Redo")
  expect tab.is_visible("1 piece used. Par is 2.")
}

// In Low Sun, the sun is 24 degrees south, and a level inner ring shades from 6 to 15 north.
test "a ring's shadow is drawn on the winter side of the equator" {
  tab = open_game()
  _ = open_level(tab, :sandbox)
  tab.type("Season", "18")

  // These pixels are at about 10 degrees north and 25 south.
  spots = [(630.0, 400.0), (600.0, 538.0)]
  wait(1s)
  clear = spots.map(((x, y)) => brightness(tab.color_at(css(planet), x, y)))
  tab.click("Add the inner ring")
  wait(1s)
  shaded = spots.map(((x, y)) => brightness(tab.color_at(css(planet), x, y)))
  expect shaded[0] < clear[0] * 3 / 4 and shaded[1] == clear[1]
}

// These pixels are at about 37 degrees north and 17 south. They're in the afternoon, since at noon
// the ring itself is drawn over its shadow.
fn north_and_south(tab: BrowserTab) -> List<Int> {
  wait(1s)
  [(785.0, 290.0), (700.0, 522.0)].map(((x, y)) => brightness(tab.color_at(css(planet), x, y)))
}

test "in High Sun, the shadow is drawn in the south, until the ring leans past the sun" {
  tab = open_game()
  _ = open_level(tab, :sandbox)
  tab.type("Season", "6")
  clear = north_and_south(tab)
  tab.click("Add the inner ring")
  level = north_and_south(tab)
  expect level[0] == clear[0] and level[1] < clear[1] * 3 / 4
  tab.type(lean, "45")
  leaning = north_and_south(tab)
  expect leaning[0] < clear[0] * 3 / 4 and leaning[1] == clear[1]
}

test "only the sandbox can be tilted, and its camp moved" {
  tab = open_game()
  expect tab.count(css("label.slider")) == 0 and tab.count(css(".tool-camp")) == 0
  var player = open_level(tab, :sandbox)
  player.tap(58)
  tab.click(css(".tool-camp"))
  player.tap(58)
  expect tab.is_visible("The camp needs open land.")
  player.tap(28)
  tab.click("Sea")
  player.tap(28)
  expect tab.is_visible("The nomads' camp is there.")
  player.set_tilt(0)
  tab.click("Add the outer ring")
  expect tab.is_visible("Tilt 0° · Sun 100%")
  expect tab.is_visible("Edge on to the sun, so it casts no shadow.")
}

test "on Topple, a ring that leans less than the planet can shade the summer" {
  tab = open_game()
  _ = open_level(tab, :topple)
  tab.click("Add the inner ring")
  tab.type(lean, "35")
  expect sentences(tab) == ["It mostly shades the summer."]
  tab.type(lean, "15")
  expect sentences(tab) == ["It shades both summer and winter."]
  tab.click("Remove the inner ring")
  tab.click("Add the outer ring")
  for degrees in ["-50", "15"] {
    tab.type("Lean of the outer ring", degrees)
    expect sentences(tab) == ["It mostly shades the winter."]
  }
}

test "each of Crown's rings is judged as if it were alone" {
  tab = open_game()
  _ = open_level(tab, :crown)
  for (orbit, degrees) in [("inner", 20), ("middle", 15), ("outer", 10)] {
    tab.click("Add the {orbit} ring")
    tab.type("Lean of the {orbit} ring", "{degrees}")
  }

  expect sentences(tab) == [
    "It mostly shades the summer.",
    "It shades both summer and winter.",
    "It mostly shades the winter.",
  ]
  tab.type("Lean of the outer ring", "30")
  expect sentences(tab)[2] == "Edge on to the sun, so it casts no shadow."
}

test "a ring's sentence keeps up with the tilt, and with Undo" {
  tab = open_game()
  var player = open_level(tab, :sandbox)
  player.set_tilt(0)
  tab.click("Add the inner ring")
  tab.type(lean, "40")
  expect sentences(tab) == ["With no tilt, there's no summer or winter."]
  tab.type(lean, "0")
  expect sentences(tab) == ["Edge on to the sun, so it casts no shadow."]
  player.set_tilt(30)
  expect sentences(tab) == ["It mostly shades the winter."]
  tab.click("Undo")
  expect sentences(tab) == ["Edge on to the sun, so it casts no shadow."]
}

// Hours are whole, so the sun's strength can tip a close call. Under Halo's, this ring takes
// exactly two thirds in winter, and under one of 100% it would take a little less.
test "a ring is judged under its own world's sun" {
  tab = open_game()
  _ = open_level(tab, :halo)
  tab.click("Add the outer ring")
  tab.type("Lean of the outer ring", "-65")
  expect sentences(tab) == ["It mostly shades the winter."]
}

type Step = lean | tilt | add_or_remove | undo | redo

fn take_step(tab: BrowserTab, step: Step, edit dice: random.Rng) {
  orbit = Orbit.all[dice.below(Orbit.all.size)].name
  (slider, add) = ("Lean of the {orbit} ring", "Add the {orbit} ring")
  match step {
    :lean => if tab.is_visible(slider) { tab.type(slider, "{dice.below(37) * 5 - 90}") }
    :tilt => tab.type(css("label.slider input"), "{dice.below(61)}")
    :add_or_remove => tab.click(if tab.is_visible(add) { add } else { "Remove the {orbit} ring" })
    :undo => if not tab.is_disabled("Undo") { tab.click("Undo") }
    :redo => if not tab.is_disabled("Redo") { tab.click("Redo") }
  }
}

// The sandbox's sky, as its sliders show it.
fn sky_shown(tab: BrowserTab) -> Sky {
  var sky = Sky { tilt: tab.value(css("label.slider input")).to_int() else panic("no tilt") }
  for orbit in Orbit.all {
    slider = "Lean of the {orbit.name} ring"
    if tab.is_visible(slider) {
      sky.rings[orbit] = tab.value(slider).to_int() else panic("no lean")
    }
  }

  sky
}

// Opening the page is slow, so this takes one long walk and not many short ones.
test "whatever is done to the sky, each ring's sentence says what it takes" {
  set_time_limit(120s)
  tab = open_game()
  _ = open_level(tab, :sandbox)
  for orbit in Orbit.all { tab.click("Add the {orbit.name} ring") }
  var dice = random.new(1)
  for _ in 0..80 {
    step = Step.all[dice.below(Step.all.size)]
    take_step(tab, step, edit dice)
    sky = sky_shown(tab)
    expect sentences(tab) == sky.rings.keys().map(orbit => Text(true_sentence(sky, orbit)))
  }
}

// The model lists each sky that a step has led to. The drags have only three places to go, so that
// many end where they began.
test "Undo and Redo pass through just the skies that the player stopped at" {
  set_time_limit(120s)
  tab = open_game()
  _ = open_level(tab, :sandbox)
  var dice = random.new(1), skies: List<Sky> = [sky_shown(tab)], at = 0
  for _ in 0..60 {
    match dice.below(6) {
      0 | 1 => {
        tab.press("ctrl+z")
        at = max(at - 1, 0)
      }
      2 => {
        tab.press("ctrl+shift+z")
        at = min(at + 1, skies.size - 1)
      }
      else => {
        if tab.is_visible(lean) and dice.below(4) > 0 {
          slide(tab, List.filled_by(3, _ => F64(dice.below(3)) / 2.0))
        } else {
          take_step(tab, :add_or_remove, edit dice)
        }

        if sky_shown(tab) != skies[at] {
          at += 1
          skies.truncate(at)
          skies.push(sky_shown(tab))
        }
      }
    }

    expect sky_shown(tab) == skies[at]
    expect (tab.is_enabled("Undo"), tab.is_enabled("Redo")) == (at > 0, at < skies.size - 1)
  }
}

test "each press of an arrow on a ring's slider is one step to undo, and that's saved" {
  tab = open_game()
  tab.focus(lean)
  for _ in 0..2 { tab.press("right") }
  expect tab.texts(css(".ring output")) == ["10°"]
  tab.click("Undo")
  expect tab.texts(css(".ring output")) == ["5°"]
  tab.reload()
  expect tab.texts(css(".ring output")) == ["5°"]
}

test "a world that gives no ring says so" {
  no_dust = "There's no dust here to make a ring of."
  tab = open_game()
  expect not tab.is_visible(no_dust)
  _ = open_level(tab, :kiln)
  expect tab.is_visible(no_dust)
}
