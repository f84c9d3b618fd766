// The second half of a double click or tap, when the first has changed what's under the pointer.
import test_tabs { BrowserTab, css, wait }
import ./player { Player, open_game, open_level, open_world, planet, save_of, saved_world, state }
import ./rules/helpers { solved, world_with }
import ./rules/levels { Level }
import ./rules/world { World }
import ./screen { gold, hint }

with test_tabs

const kiln = "dialog button[aria-label=Kiln]"

// This presses wherever the mouse is.
fn press(tab: BrowserTab) {
  tab.pointer_down()
  tab.pointer_up()
}

// The part of the page that can be pressed.
fn front(tab: BrowserTab) -> Str {
  if tab.count(css("dialog")) > 0 { "dialog" } else { "main" }
}

// The point is measured from the window's corner.
fn tap_at(tab: BrowserTab, x: F64, y: F64) {
  target = css(front(tab))
  box = tab.bounding_box(target)
  tab.finger_down(target, x - box.x, y - box.y)
  tab.finger_up()
}

fn is_untouched_kiln(tab: BrowserTab) -> Bool {
  tab.texts(css(".quest h2")) == ["Kiln"]
    and tab.is_visible("0 pieces used. Par is 2.")
    and tab.is_disabled("Undo")
}

test "a double click on Kiln in Worlds only opens it" {
  tab = open_game()
  tab.click("Worlds")
  tab.double_click(css(kiln))
  expect is_untouched_kiln(tab)
}

test "so does a double tap on a phone" {
  tab = open_game(save: save_of(World(:dewdrop)), is_phone: true)
  tab.tap("Worlds")
  wait(1s)
  box = tab.bounding_box(css(kiln))
  for _ in 0..2 {
    tap_at(tab, box.x + box.width / 2.0, box.y + box.height / 2.0)
    wait(120ms)
  }

  expect is_untouched_kiln(tab)
}

test "a solved Kiln stays solved, and a click on the same spot a second later digs a sea" {
  set_time_limit(120s)
  tab = open_world(solved(:kiln)).tab
  _ = open_level(tab, :dewdrop)
  tab.click("Worlds")
  tab.double_click(css(kiln))
  expect saved_world(tab) == solved(:kiln) and tab.is_visible("The circuit is unbroken.")
  wait(1s)
  press(tab)
  expect saved_world(tab).placed.keys() == [27, 44, 28]
}

test "a double click answers the hint's question, and digs nothing" {
  var player = open_level(open_game(), :kiln)
  tab = player.tab
  tab.click("Hint")
  tab.double_click("Keep trying")
  expect is_untouched_kiln(tab) and hint(tab).is_empty()
  tab.click("Hint")
  tab.double_click("Show the hint")
  expect tab.is_visible("0 pieces used. Par is 2. Helped by a hint.")
  player.watch_glide_to(27)
  expect player.color_of(27) == gold
}

test "a double click answers Start over's question, and digs nothing" {
  world = world_with(:sandbox, seas: [27])
  tab = open_world(world).tab
  tab.click("Start over")
  tab.double_click("Keep it")
  expect saved_world(tab) == world
  tab.click("Start over")
  tab.double_click("Clear it")
  expect saved_world(tab) == World(:sandbox)
  tab.click("Undo")
  expect saved_world(tab) == world
}

test "a double click adds a ring, and doesn't lean it" {
  orbit = each("middle", "inner")
  tab = open_world(World(:halo)).tab
  tab.double_click("Add the {orbit} ring")
  expect tab.value("Lean of the {orbit} ring") == "0"
  tab.click("Undo")
  expect saved_world(tab) == World(:halo)
}

test "two quick presses on the planet, or on Undo, both count" {
  var player = open_world(World(:kiln))
  tab = player.tab
  player.point_at(27)
  tab.double_click(css(planet))
  expect saved_world(tab) == World(:kiln) and tab.is_enabled("Undo")
  for tile in [27, 35] { player.tap(tile) }
  expect tab.is_visible("2 pieces used. Par is 2.")
  tab.double_click("Undo")
  expect saved_world(tab) == World(:kiln)
}

// Each screen is reached from a saved world, by one button or by none.
table Screen     | level: Level | opener: Str? {
  first_world    | :dewdrop     | none
  rings          | :crown       | none
  worlds         | :halo        | "Worlds"
  guide          | :halo        | "How to play"
  hint_question  | :halo        | "Hint"
  clear_question | :sandbox     | "Start over"
  homecoming     | :kiln        | "Set out"
}

// Each has something to take back, and only the homecoming's needs to be solved.
fn world_for(screen: Screen) -> World {
  if screen == :homecoming { return solved(screen.level) }
  world_with(screen.level, rings: [(:inner, 0)], seas: [61])
}

fn go_to(tab: BrowserTab, screen: Screen, save: Text?) {
  tab.store(:local, "progress", save)
  if screen == :homecoming { tab.reload() } else { tab.press("escape") }
  if screen.opener is some(button) { tab.click(button) }
  wait(if screen == :homecoming { 23s } else { 1s })
}

fn point_at(tab: BrowserTab, x: F64, y: F64) {
  target = css(front(tab))
  box = tab.bounding_box(target)
  tab.point_at(target, x - box.x, y - box.y)
}

// A hand doesn't come down twice on just the same spot. The tile's card follows the mouse, so
// that's moved before the page is read.
fn is_second_click_idle(tab: BrowserTab, x: F64, y: F64) -> Bool {
  point_at(tab, x, y)
  press(tab)
  wait(120ms)
  point_at(tab, x + 2.0, y - 1.0)
  after_one = state(tab)
  press(tab)
  state(tab) == after_one
}

fn is_second_tap_idle(tab: BrowserTab, x: F64, y: F64) -> Bool {
  tap_at(tab, x, y)
  wait(120ms)
  after_one = state(tab)
  tap_at(tab, x + 8.0, y - 4.0)
  state(tab) == after_one
}

// Only these do something new each time that they're pressed.
const repeaters = "[aria-label=Undo], [aria-label=Redo], .year button, .actions button:last-child"

// This finds a screen's buttons for itself, so it covers one that's added later.
fn press_each_twice(tab: BrowserTab, screen: Screen, is_phone: Bool) {
  save = tab.stored(:local, "progress")
  go_to(tab, screen, save)
  expect (front(tab) == "dialog") == (screen.opener is not none)
  buttons = css("{front(tab)} button:enabled:not({repeaters})")
  for index in 0..tab.bounding_boxes(buttons).size {
    if index > 0 { go_to(tab, screen, save) }
    if is_phone or screen == :guide {
      tab.scroll_by(css(front(tab)), 0.0, tab.bounding_boxes(buttons)[index].y - 600.0)
    }

    box = tab.bounding_boxes(buttons)[index]
    (x, y) = (box.x + box.width / 2.0, box.y + box.height / 2.0)
    expect if is_phone { is_second_tap_idle(tab, x, y) } else { is_second_click_idle(tab, x, y) }
  }
}

test "on every button of every screen, two quick clicks do just what one does" {
  set_time_limit(120s)
  screen = each(Screen.all)
  press_each_twice(open_world(world_for(screen)).tab, screen, false)
}

test "so do two quick taps on a phone" {
  set_time_limit(120s)
  screen = each(Screen.all)
  press_each_twice(open_game(save: save_of(world_for(screen)), is_phone: true), screen, true)
}

test "a quick press elsewhere plays as usual" {
  tab = open_game()
  tab.click("Worlds")
  tab.click(css(kiln))
  var player = Player(tab, level: :kiln)
  player.tap(27)
  expect tab.is_visible("1 piece used. Par is 2.")

  // These two spots are 4 pixels apart.
  tab.point_at("Undo", tab.bounding_box("Undo").width - 2.0, 18.0)
  press(tab)
  expect tab.is_visible("0 pieces used. Par is 2.")
  tab.point_at("Redo", 2.0, 18.0)
  press(tab)
  expect tab.is_visible("1 piece used. Par is 2.")
}

test "a double press outside a dialog only closes it, whatever is behind" {
  set_time_limit(120s)
  tab = open_world(world_for(:guide)).tab
  for behind in [css(planet), "Start over", "Lean of the inner ring", "Remove the inner ring"] {
    box = tab.bounding_box(behind)
    tab.click("How to play")
    wait(1s)
    (x, y) = if behind == css(planet) {
      (box.x + 900.0, 352.0)
    } else {
      (box.x + box.width - 12.0, box.y + 12.0)
    }

    expect is_second_click_idle(tab, x, y) and front(tab) == "main"
  }
}

// The focus goes back to the planet, where the same key uses the tool.
test "a key that closes a dialog digs nothing if it's pressed twice, and does a second later" {
  key = each("enter", "space")
  tab = open_game()
  tab.press_in(css(planet), "up")
  tab.press("w")
  wait(1s)
  for _ in 0..2 {
    tab.press(key)
    wait(120ms)
  }

  expect front(tab) == "main" and tab.is_disabled("Undo")
  wait(1s)
  tab.press(key)
  expect tab.is_visible("1 piece used. Par is 2.")
}
