// The nomads' trail, and how far round it gets.
import test_tabs { css }
import ./player { Player, open_game }
import ./screen { gold, percents }

with test_tabs

test "the page says where the trail breaks, until two seas mend it" {
  tab = open_game()
  var player = Player(tab)

  // The trail ends 70 degrees east of the camp after four seasons, and 70 / 360 is 19%.
  expect percents(tab) == ["19%"] and tab.count(css(".walked")) == 4
  expect tab.is_visible("In Long Evenings, the way on is too dry to graze.")
  player.tap(5)
  player.tap(27)
  expect percents(tab) == ["100%"] and tab.count(css(".walked")) == 24
  expect tab.is_visible("The circuit is unbroken.")
  tab.click("Undo")
  expect not tab.is_visible("The circuit is unbroken.")
}

test "the stop that's lit is the one for the season that's showing" {
  tab = open_game()
  var player = Player(tab)
  tab.type("Season", "1")
  is_lit = [46, 28, 37].map(tile => player.color_of(tile, up: 9.0) == gold)
  expect is_lit == [false, true, false]
}
