// A finger on a slider, which may have come to set it or to scroll the page.
import test_tabs { BrowserTab, css, wait }
import ./player { open_on_phone, saved_world }
import ./rules/helpers { solved }
import ./rules/world { World }

with test_tabs

const lean = "Lean of the inner ring"
const tilt = "Tilt"

// Scrolls the slider to where a thumb would be, or as near as the page goes.
fn bring_up(tab: BrowserTab, slider: Str) {
  tab.scroll_by(css(".dock"), 0.0, tab.bounding_box(slider).y - 650.0)
  wait(1s)
}

// A finger lands so many pixels from the slider's left end, and moves this far before it lifts.
fn swipe(tab: BrowserTab, slider: Str, from: F64, right: F64 = 0.0, down: F64 = 0.0) {
  middle = tab.bounding_box(slider).height / 2.0
  tab.finger_down(slider, from, middle)
  if right != 0.0 or down != 0.0 { tab.finger_move(slider, from + right, middle + down) }
  tab.finger_up()
  wait(1s)
}

test "on Halo, a swipe up from the ring's slider scrolls the page, and the circuit stays whole" {
  tab = open_on_phone(solved(:halo))
  bring_up(tab, lean)
  before = tab.bounding_box(lean).y
  swipe(tab, lean, 30.0, down: -150.0)
  expect tab.bounding_box(lean).y < before - 100.0
  expect tab.value(lean) == "45" and tab.is_visible("The circuit is unbroken.")
  tab.reload()
  expect tab.value(lean) == "45" and tab.is_visible("The circuit is unbroken.")
}

test "a swipe up from the tilt's slider leaves nothing to undo" {
  tab = open_on_phone(World(:sandbox))
  bring_up(tab, tilt)
  before = tab.bounding_box(tilt).y
  swipe(tab, tilt, 30.0, down: -150.0)
  expect tab.bounding_box(tilt).y < before - 100.0
  expect tab.value(tilt) == "24" and tab.is_disabled("Undo")
}

test "a sideways drag or a tap sets a slider, is saved, and is one step to undo" {
  set_time_limit(120s)
  (world, slider, first, last) =
    each((solved(:halo), lean, "45", "90"), (World(:sandbox), tilt, "24", "60"))
  tab = open_on_phone(world)
  bring_up(tab, slider)
  end = tab.bounding_box(slider).width - 2.0
  for from in [30.0, end] {
    swipe(tab, slider, from, right: end - from)
    sky = saved_world(tab).sky
    expect tab.value(slider) == last and (sky.rings.get(:inner) == 90 or sky.tilt == 60)
    tab.press("ctrl+z")
    expect tab.value(slider) == first and saved_world(tab) == world and tab.is_disabled("Undo")
  }
}
