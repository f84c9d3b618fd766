// Finding the nomads a circuit.
import test_tabs { css, wait }
import ./player { Player, open_game, planet }

with test_tabs

test "the page says where the trail breaks, until two seas mend it" {
  tab = open_game()
  var player = Player(tab)

  // The trail ends 70 degrees east of the camp after four seasons, and 70 / 360 is 19%.
  expect tab.texts(css(".progress strong")) == ["19%"] and tab.count(css(".walked")) == 4
  expect tab.is_visible("In Long Evenings, the way on is too dry to graze.")
  player.tap(5)
  player.tap(27)
  expect tab.texts(css(".progress strong")) == ["100%"] and tab.count(css(".walked")) == 24
  expect tab.is_visible("The circuit is unbroken.")
  tab.click("Undo")
  expect not tab.is_visible("The circuit is unbroken.")
}

test "Show me turns to the marked tile, in the season that it's needed" {
  tab = open_game()
  tab.click("Show me")
  wait(1s)
  expect tab.is_visible("Long Evenings")

  // The tile is 10 degrees north of the middle, and its sign has a blue drop at the center.
  drop = tab.color_at(css(planet), 646.0, 309.0)
  expect (drop.r, drop.g, drop.b) == (0x6c, 0xc6, 0xf2)
}
