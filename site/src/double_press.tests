// The second half of a double click or tap, when the first has changed what's under the pointer.
import test_tabs { BrowserTab, css, wait }
import ./player { open_game, open_level, open_on_phone, open_world, planet, saved_world }
import ./rules/helpers { solved }
import ./rules/world { World }

with test_tabs

const kiln = "dialog button[aria-label=Kiln]"

// This presses wherever the mouse is.
fn press(tab: BrowserTab) {
  tab.pointer_down()
  tab.pointer_up()
}

// The part of the page that can be pressed.
fn front(tab: BrowserTab) -> Str {
  if tab.count(css("dialog")) > 0 { "dialog" } else { "main" }
}

// The point is measured from the window's corner.
fn tap_at(tab: BrowserTab, x: F64, y: F64) {
  box = tab.bounding_box(css(front(tab)))
  tab.finger_down(css(front(tab)), x - box.x, y - box.y)
  tab.finger_up()
}

fn is_untouched_kiln(tab: BrowserTab) -> Bool {
  tab.texts(css(".quest h2")) == ["Kiln"]
    and tab.is_visible("0 pieces used. Par is 2.")
    and tab.is_disabled("Undo")
}

test "a double click on Kiln in Worlds only opens it" {
  tab = open_game()
  tab.click("Worlds")
  tab.double_click(css(kiln))
  expect is_untouched_kiln(tab)
}

test "so does a double tap on a phone" {
  tab = open_on_phone(World(:dewdrop))
  tab.tap("Worlds")
  wait(1s)
  box = tab.bounding_box(css(kiln))
  for _ in 0..2 {
    tap_at(tab, box.x + box.width / 2.0, box.y + box.height / 2.0)
    wait(120ms)
  }

  expect is_untouched_kiln(tab)
}

test "a solved Kiln stays solved, and a click on the same spot a second later digs a sea" {
  set_time_limit(120s)
  tab = open_world(solved(:kiln)).tab
  _ = open_level(tab, :dewdrop)
  tab.click("Worlds")
  tab.double_click(css(kiln))
  expect saved_world(tab) == solved(:kiln) and tab.is_visible("The circuit is unbroken.")
  wait(1s)
  press(tab)
  expect saved_world(tab).placed.keys() == [27, 44, 28]
}

test "a double click answers the hint's question, and digs nothing" {
  var player = open_level(open_game(), :kiln)
  tab = player.tab
  tab.click("Hint")
  tab.double_click("Keep trying")
  expect is_untouched_kiln(tab) and tab.count(css(".outlook .hint")) == 0
  tab.click("Hint")
  tab.double_click("Show the hint")
  expect tab.is_visible("0 pieces used. Par is 2. Helped by a hint.")
  player.watch_glide_to(27)
  star = player.color_of(27)
  expect (star.r, star.g, star.b) == (0xff, 0xd4, 0x79)
}

test "a double click answers Start over's question, and digs nothing" {
  var world = World(:sandbox)
  world.place(27, :sea)
  tab = open_world(world).tab
  tab.click("Start over")
  tab.double_click("Keep it")
  expect saved_world(tab) == world
  tab.click("Start over")
  tab.double_click("Clear it")
  expect saved_world(tab) == World(:sandbox)
  tab.click("Undo")
  expect saved_world(tab) == world
}

test "a double click adds a ring, and doesn't lean it" {
  orbit = each("middle", "inner")
  tab = open_world(World(:halo)).tab
  tab.double_click("Add the {orbit} ring")
  expect tab.value("Lean of the {orbit} ring") == "0"
  tab.click("Undo")
  expect saved_world(tab) == World(:halo)
}

test "two quick presses on the planet, or on Undo, both count" {
  var player = open_world(World(:kiln))
  tab = player.tab
  player.point_at(27)
  tab.double_click(css(planet))
  expect saved_world(tab) == World(:kiln) and tab.is_enabled("Undo")
  for tile in [27, 35] { player.tap(tile) }
  expect tab.is_visible("2 pieces used. Par is 2.")
  tab.double_click("Undo")
  expect saved_world(tab) == World(:kiln)
}
