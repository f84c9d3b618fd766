// Placing pieces and taking them back.
import test_tabs { BrowserTab, css, wait }
import ./player { Player, open_game, open_level, planet }
import ./rules/helpers { tile_at }
import ./rules/levels { starting_camps }

with test_tabs

fn seas_left(tab: BrowserTab) -> List<Text> { tab.texts(css(".tool-sea .left")) }

test "a sea turns the desert round it green, and a second tap takes it back" {
  tab = open_game()
  var player = Player(tab)
  (dug, beside) = (tile_at(25.0, 150.0), tile_at(28.0, 135.0))
  sand = player.color_of(beside)
  expect sand.r > sand.g and sand.g > sand.b
  player.tap(dug)
  (water, grass) = (player.color_of(dug), player.color_of(beside))
  expect water.b > water.g and water.g > water.r
  expect grass.g > grass.r and grass.g > grass.b
  expect seas_left(tab) == ["9 left"]
  player.tap(dug)
  expect seas_left(tab) == ["10 left"]
  expect player.color_of(beside).r > player.color_of(beside).g
}

test "turning the globe, tapping space, a canceled touch and the Look tool place nothing" {
  tab = open_game()
  var player = Player(tab)
  pixel = player.find(tile_at(30.0, 180.0))
  tab.point_at(css(planet), 640.0, 20.0)
  tab.pointer_down()
  tab.pointer_up()
  tab.finger_down(css(planet), pixel.x, pixel.y)
  tab.cancel_touch()
  tab.click("Look")
  player.tap(tile_at(30.0, 180.0))
  expect seas_left(tab) == ["10 left"] and tab.is_disabled("Undo")
}

test "a refused tap says why, and changes nothing" {
  set_time_limit(120s)
  tab = open_game()
  var player = Player(tab)
  player.tap(starting_camps(:dewdrop).larks)
  expect tab.is_visible("The nomads' camp is there.")
  player.tap(tile_at(22.0, 28.0))
  expect tab.is_visible("That was here before you, and it stays.")
  expect tab.is_disabled("Undo")
  for step in 0..11 { player.tap(tile_at(25.0, 70.0 + 20.0 * F64(step))) }
  expect tab.is_visible("You have none left. Choose one that you placed, to take it back.")
  expect seas_left(tab) == ["0 left"]
}

test "Undo and Redo go one step at a time, and Start over can be undone" {
  tab = open_game()
  var player = Player(tab)
  expect tab.is_disabled("Start over")
  player.tap(tile_at(25.0, 70.0))
  player.tap(tile_at(45.0, 70.0))
  tab.click("Undo")
  expect seas_left(tab) == ["9 left"]
  tab.click("Redo")
  expect seas_left(tab) == ["8 left"] and tab.is_disabled("Redo")
  tab.click("Start over")
  expect seas_left(tab) == ["10 left"]
  tab.click("Undo")
  expect seas_left(tab) == ["8 left"]
}

test "a tap that catches a spinning globe places nothing, and the next one does" {
  tab = open_game()
  _ = open_level(tab, :sandbox)
  tab.point_at(css(planet), 500.0, 450.0)
  tab.pointer_down()
  for step in 1..=5 {
    wait(16ms)
    tab.point_at(css(planet), 500.0 + 30.0 * F64(step), 450.0)
  }

  tab.pointer_up()
  tab.pointer_down()
  tab.pointer_up()
  expect tab.is_disabled("Undo")
  tab.pointer_down()
  tab.pointer_up()
  expect tab.is_enabled("Undo")
}

test "only an untouched Dewdrop says how to begin" {
  first_steps = "Drag the world to turn it. Tap a dry tile to dig a sea."
  tab = open_game()
  var player = Player(tab)
  expect tab.is_visible(first_steps)
  player.tap(5)
  expect not tab.is_visible(first_steps)
  tab.click("Undo")
  expect tab.is_visible(first_steps)
  _ = open_level(tab, :kiln)
  expect not tab.is_visible(first_steps)
}
