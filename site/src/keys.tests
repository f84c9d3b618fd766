// Playing on the planet with the keys alone.
import test_tabs { BrowserTab, css, wait }
import ./player { open_game, open_level, planet }

with test_tabs

// This takes the cursor from the camp to the far side of the world.
fn go_far_east(tab: BrowserTab) {
  tab.focus(css(planet))
  for _ in 0..11 { tab.press("right") }
  wait(1s)
}

test "in a new world, Enter digs no sea on the far side, where the last one's cursor was" {
  tab = open_game()
  go_far_east(tab)
  _ = open_level(tab, :kiln)
  tab.press_in(css(planet), "enter")
  expect tab.is_visible("0 pieces used. Par is 2.")
}

test "after a hint turns the planet, the first arrow chooses the starred tile" {
  tab = open_game()
  tab.click("Hint")
  wait(1s)
  tab.press_in(css(planet), "right")
  tab.press("enter")
  expect tab.is_visible("1 piece used. Par is 2.") and tab.count(css(".outlook .hint")) == 0
}
