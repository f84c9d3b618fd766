// Turning and zooming the planet, by the mouse and with two fingers.
import test_tabs { BrowserTab, css, wait }
import ./player { open_game, open_level, planet }

with test_tabs

// In this window the planet's middle is here, and its radius is 264 pixels until it's zoomed.
const middle_x = 640.0
const middle_y = 352.0

// The sandbox has no rings or peaks to hide the rim, and any tap on it would dig a sea.
fn open_sandbox() -> BrowserTab {
  tab = open_game()
  _ = open_level(tab, :sandbox)
  tab
}

// Only the planet is opaque. Its rim is made of flat tiles, so it's given a few pixels either way.
fn has_radius(tab: BrowserTab, radius: F64) -> Bool {
  wait(1s)
  tab.color_at(css(planet), middle_x + radius - 6.0, middle_y).a == 255
    and tab.color_at(css(planet), middle_x + radius + 6.0, middle_y).a < 255
}

// Both figures are the pixels between the fingers. They rest before they lift, so nothing coasts.
fn pinch(tab: BrowserTab, from: F64, to: F64) {
  tab.finger_down(css(planet), middle_x - from / 2.0, middle_y, finger: 1)
  tab.finger_down(css(planet), middle_x + from / 2.0, middle_y, finger: 2)
  tab.finger_move(css(planet), middle_x - to / 2.0, middle_y, finger: 1)
  tab.finger_move(css(planet), middle_x + to / 2.0, middle_y, finger: 2)
  wait(300ms)
  tab.finger_up(finger: 1)
  tab.finger_up(finger: 2)
}

test "the planet is drawn, and turns under the hand" {
  tab = open_game()
  before = tab.color_at(css(planet), 640.0, 352.0)
  expect before.a == 255
  tab.point_at(css(planet), 640.0, 352.0)
  tab.pointer_down()
  tab.point_at(css(planet), 800.0, 352.0)
  wait(1s)
  tab.pointer_up()
  expect tab.color_at(css(planet), 640.0, 352.0) != before
}

test "the wheel zooms out, until the old rim is in space" {
  tab = open_game()
  expect tab.color_at(css(planet), 640.0, 130.0).a == 255
  tab.scroll_by(css(planet), 0.0, 2000.0)
  wait(1s)
  expect tab.color_at(css(planet), 640.0, 130.0).a < 255
}

test "the planet grows and shrinks with the gap between two fingers, and no piece is placed" {
  tab = open_sandbox()
  expect has_radius(tab, 264.0)
  pinch(tab, 200.0, 300.0)
  expect has_radius(tab, 396.0)
  pinch(tab, 300.0, 150.0)
  expect has_radius(tab, 198.0)
  expect tab.is_disabled("Undo")
}

test "a pinch stops at twice the size and at 55%" {
  tab = open_sandbox()
  pinch(tab, 80.0, 400.0)
  expect has_radius(tab, 528.0)
  pinch(tab, 480.0, 60.0)
  expect has_radius(tab, 145.0)
}

test "two fingers that don't move place nothing, and the next tap does" {
  tab = open_sandbox()
  pinch(tab, 100.0, 100.0)
  expect tab.is_disabled("Undo")
  tab.finger_down(css(planet), middle_x, middle_y + 100.0)
  tab.finger_up()
  expect tab.is_enabled("Undo")
}

test "after a pinch is interrupted, one finger turns the planet and doesn't zoom it" {
  tab = open_sandbox()
  tab.finger_down(css(planet), middle_x - 50.0, middle_y, finger: 1)
  tab.finger_down(css(planet), middle_x + 50.0, middle_y, finger: 2)
  tab.cancel_touch()
  gaze = tab.attribute(css(".gaze"), "cx")
  tab.finger_down(css(planet), middle_x, middle_y)
  tab.finger_move(css(planet), middle_x + 150.0, middle_y)
  wait(300ms)
  tab.finger_up()
  expect has_radius(tab, 264.0) and tab.attribute(css(".gaze"), "cx") != gaze
  expect tab.is_disabled("Undo")
}

test "a tap lands on the tile that's drawn under it once the planet is zoomed" {
  tab = open_sandbox()
  pinch(tab, 100.0, 200.0)
  (x, y) = (middle_x + 150.0, middle_y + 150.0)
  wait(1s)
  sand = tab.color_at(css(planet), x, y)
  tab.finger_down(css(planet), x, y)
  tab.finger_up()
  wait(1s)
  water = tab.color_at(css(planet), x, y)
  expect sand.r > sand.b and water.b > water.g and water.g > water.r
}
