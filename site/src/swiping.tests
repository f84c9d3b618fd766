// A finger on a slider, which may have come to set it or to scroll the page.
import random
import test_tabs { BrowserTab, css, wait }
import ./player { open_game, save_of, saved_world, state }
import ./rules/helpers { solved }
import ./rules/sky { Orbit }
import ./rules/world { World }
import ./screen { stars }

with test_tabs

const lean = "Lean of the inner ring"
const tilt = "Tilt"

// Scrolls the slider to where a thumb would be, or as near as the page goes.
fn bring_up(tab: BrowserTab, slider: Str) {
  tab.scroll_by(css(".dock"), 0.0, tab.bounding_box(slider).y - 650.0)
  wait(1s)
}

// A finger lands so many pixels from the slider's left end, and moves this far before it lifts.
fn swipe(tab: BrowserTab, slider: Str, from: F64, right: F64 = 0.0, down: F64 = 0.0) {
  middle = tab.bounding_box(slider).height / 2.0
  tab.finger_down(slider, from, middle)
  if right != 0.0 or down != 0.0 { tab.finger_move(slider, from + right, middle + down) }
  tab.finger_up()
  wait(1s)
}

test "on Halo, a swipe up from the ring's slider scrolls the page, and the circuit stays whole" {
  tab = open_game(save: save_of(solved(:halo)), is_phone: true)
  bring_up(tab, lean)
  before = tab.bounding_box(lean).y
  swipe(tab, lean, 30.0, down: -150.0)
  expect tab.bounding_box(lean).y < before - 100.0
  expect tab.value(lean) == "45" and tab.is_visible("The circuit is unbroken.")
  tab.reload()
  expect tab.value(lean) == "45" and tab.is_visible("The circuit is unbroken.")
}

test "a swipe up from the tilt's slider leaves nothing to undo" {
  tab = open_game(save: save_of(World(:sandbox)), is_phone: true)
  bring_up(tab, tilt)
  before = tab.bounding_box(tilt).y
  swipe(tab, tilt, 30.0, down: -150.0)
  expect tab.bounding_box(tilt).y < before - 100.0
  expect tab.value(tilt) == "24" and tab.is_disabled("Undo")
}

test "a sideways drag or a tap sets a slider, is saved, and is one step to undo" {
  set_time_limit(120s)
  (world, slider, first, last) =
    each((solved(:halo), lean, "45", "90"), (World(:sandbox), tilt, "24", "60"))
  tab = open_game(save: save_of(world), is_phone: true)
  bring_up(tab, slider)
  end = tab.bounding_box(slider).width - 2.0
  for from in [30.0, end] {
    swipe(tab, slider, from, right: end - from)
    sky = saved_world(tab).sky
    expect tab.value(slider) == last and (sky.rings.get(:inner) == 90 or sky.tilt == 60)
    tab.press("ctrl+z")
    expect tab.value(slider) == first and saved_world(tab) == world and tab.is_disabled("Undo")
  }
}

// This finds the sliders on the page, so it covers one that's added later. Putting a value back
// afterward wouldn't pass, since the walk and what Redo holds would have gone.
test "no scroll from any part of any slider changes anything" {
  set_time_limit(120s)
  var world = World(:sandbox), dice = random.new(1)
  for orbit in Orbit.all { world.set_ring(orbit, 45) }
  tab = open_game(save: save_of(world), is_phone: true)
  tab.type(tilt, "40")
  tab.click("Undo")
  tab.click("Set out")
  wait(2s)
  before = state(tab)
  expect tab.is_enabled("Redo") and tab.is_visible("Back to camp")

  sliders = css("input[type=range]")
  expect tab.count(sliders) == 5
  for index in 0..tab.count(sliders) {
    for down in [-90.0, 90.0, -40.0, 40.0] {
      tab.scroll_by(css(".dock"), 0.0, tab.bounding_boxes(sliders)[index].y - 500.0)
      wait(1s)
      (box, page) = (tab.bounding_boxes(sliders)[index], tab.bounding_box(css("html")))
      (x, y) = (box.x + 1.0 + dice.float() * (box.width - 2.0), box.y - page.y + box.height / 2.0)

      // A thumb wobbles as it lands, and doesn't go straight.
      (wobble, drift) = (dice.float() * 24.0 - 12.0, (dice.float() - 0.5) * down)
      tab.finger_down(css("html"), x, y)
      tab.finger_move(css("html"), x + wobble, y)
      tab.finger_move(css("html"), x + drift, y + down)
      tab.finger_up()
      wait(1s)
      expect state(tab) == before

      // The browser itself won't scroll if the first 15 pixels are mostly sideways.
      is_hooked = wobble.abs() > 9.0 and wobble * drift > 0.0
      expect is_hooked or tab.bounding_box(css("html")).y != page.y
    }
  }
}

test "a scroll earns no stars, though it starts where the ring would solve the world" {
  var world = solved(:halo)
  world.set_ring(:inner, 0)
  tab = open_game(save: save_of(world), is_phone: true)
  bring_up(tab, lean)
  at_45 = 8.0 + (tab.bounding_box(lean).width - 16.0) * 0.75
  before = state(tab)
  swipe(tab, lean, at_45, down: 100.0)
  expect state(tab) == before
  bring_up(tab, lean)
  swipe(tab, lean, at_45)
  expect stars(tab) == "3 of 3 stars"
}
