// Finding the nomads a circuit.
import test_tabs { css, wait }
import ./player { Player, open_game, planet }
import ./screen { drop, gold, percents, red_cloak, stars }

with test_tabs

test "the page says where the trail breaks, until two seas mend it" {
  tab = open_game()
  var player = Player(tab)

  // The trail ends 70 degrees east of the camp after four seasons, and 70 / 360 is 19%.
  expect percents(tab) == ["19%"] and tab.count(css(".walked")) == 4
  expect tab.is_visible("In Long Evenings, the way on is too dry to graze.")
  player.tap(5)
  player.tap(27)
  expect percents(tab) == ["100%"] and tab.count(css(".walked")) == 24
  expect tab.is_visible("The circuit is unbroken.")
  tab.click("Undo")
  expect not tab.is_visible("The circuit is unbroken.")
}

test "Show me turns to the marked tile, in the season that it's needed" {
  tab = open_game()
  tab.click("Show me")
  wait(1s)
  expect tab.is_visible("Long Evenings")

  // The tile is 10 degrees north of the middle, and its sign has a blue drop at the center.
  expect tab.color_at(css(planet), 646.0, 309.0) == drop
}

test "on an unbroken circuit, the nomads come home after a year, and are greeted once" {
  set_time_limit(120s)
  tab = open_game()
  var player = Player(tab)
  player.tap(5)
  player.tap(27)
  tab.click("Set out")
  wait(21s)
  expect tab.is_visible("Waking") and not tab.is_visible("Home again")
  wait(1500ms)
  expect tab.is_visible(
    "The nomads went round the world in 19 steps, and it was spring all the way."
  )
  expect tab.is_visible("You used 2 pieces. Par is 2.")
  tab.click("Keep watching")
  wait(23s)
  expect tab.is_visible("Back to camp") and not tab.is_visible("Home again")
}

test "on a broken trail, the year stops where the nomads do" {
  tab = open_game()
  tab.click("Set out")
  wait(10s)
  expect tab.is_visible("Long Evenings") and tab.is_visible("Play the seasons")
  expect tab.is_visible("Back to camp") and not tab.is_visible("Home again")

  // The camera has followed them to tile 26, where their leader stands in a red cloak.
  var player = Player(tab)
  player.watch_glide_to(26)
  expect player.color_of(26, right: 3.0, up: 3.0) == red_cloak
}

test "the stop that's lit is the one for the season that's showing" {
  tab = open_game()
  var player = Player(tab)
  tab.type("Season", "1")
  is_lit = [46, 28, 37].map(tile => player.color_of(tile, up: 9.0) == gold)
  expect is_lit == [false, true, false]
}

test "the greeting leads on to the next world, with the nomads in camp" {
  set_time_limit(120s)
  tab = open_game()
  var player = Player(tab)
  for tile in [5, 27, 103] { player.tap(tile) }
  tab.click("Set out")
  wait(23s)
  expect stars(tab, within: "dialog") == "2 of 3 stars"
  tab.click("Next: Kiln")
  expect tab.texts(css(".quest h2")) == ["Kiln"]
  expect tab.is_visible("Set out") and not tab.is_visible("Home again")
}

test "changing the world or the season calls off a walk" {
  tab = open_game()
  var player = Player(tab)
  player.tap(5)
  tab.click("Set out")
  wait(1s)
  tab.click("Undo")
  expect tab.is_visible("Set out")
  tab.click("Redo")
  expect tab.is_visible("Set out")
  tab.click("Set out")
  expect not tab.is_visible("Set out")
  tab.type("Season", "23")
  expect tab.is_visible("Set out")
}

test "the overview draws the trail from the camp, and closes it into a loop" {
  tab = open_game()
  var player = Player(tab)
  open = (tab.attribute(css(".trail"), "points") else "").split(' ').list()

  // The camp is at 27.7 degrees north, and 62.3 degrees of the disc's 120 is 51.9.
  expect open.size == 5 and open[0] == "0.0,51.9" and open[4] != open[0]
  player.tap(5)
  player.tap(27)
  closed = (tab.attribute(css(".trail"), "points") else "").split(' ').list()
  expect closed.size == 25 and closed[24] == closed[0]
}

test "a click on the overview turns the globe to that place" {
  tab = open_game()
  tab.click(css(".overview polygon:nth-of-type(53)"))
  wait(1s)
  expect (tab.attribute(css(".gaze"), "cx")?.to_float() else 99.0).abs() < 0.01
}
