import test_tabs { css, wait }
import ./player { open_game, open_level, planet }

with test_tabs

test "the planet is drawn, and turns under the hand" {
  tab = open_game()
  before = tab.color_at(css(planet), 640.0, 352.0)
  expect before.a == 255
  tab.point_at(css(planet), 640.0, 352.0)
  tab.pointer_down()
  tab.point_at(css(planet), 800.0, 352.0)
  wait(1s)
  tab.pointer_up()
  expect tab.color_at(css(planet), 640.0, 352.0) != before
}

test "the seasons pass by themselves, until they're paused" {
  tab = open_game(is_calm: false)
  expect tab.is_visible("New Grass")
  wait(4s)
  expect tab.is_visible("Soft Rain") and tab.is_visible("Season 3 of 24")
  tab.click("Pause the seasons")
  wait(4s)
  expect tab.is_visible("Soft Rain")
}

test "the slider holds a season, and the year comes round from the last to the first" {
  tab = open_game(is_calm: false)
  tab.type("Season", "23")
  wait(4s)
  expect tab.is_visible("Waking")
  tab.click("Play the seasons")
  wait(2s)
  expect tab.is_visible("New Grass")
}

test "a piece can be placed and undone with the keys alone" {
  tab = open_game()
  tab.focus(css(planet))
  tab.press("enter")
  expect tab.is_disabled("Undo")
  tab.press("up")
  expect tab.texts(css(".tile header p")) == ["42° N"]
  tab.press("enter")
  expect tab.texts(css(".tile h3")) == ["Sea"]
  tab.press("ctrl+z")
  expect tab.texts(css(".tile h3")) == ["Forest"]
}

test "the shortcuts step through the seasons, and only choose tools that the level has" {
  tab = open_game()
  tab.press(",")
  expect tab.is_visible("Season 24 of 24")
  tab.press(".")
  expect tab.is_visible("Season 1 of 24")
  tab.press("2")
  expect tab.attribute(css(".tool-sea"), "aria-pressed") == "true"
  tab.press("5")
  expect tab.attribute(css(".tool-look"), "aria-pressed") == "true"
  tab.press("?")
  expect tab.is_visible("The nomads")
  tab.press("escape")
  expect not tab.is_visible("The nomads")
}

test "the page fits a phone, where a tap places a piece" {
  tab = open_game()
  _ = open_level(tab, :sandbox)
  tab.resize(360, 740)
  expect not tab.overflows_horizontally(css("html"))
  tab.tap(css(planet))
  expect tab.texts(css(".tile h3")) == ["Sea"]
}

test "clicking at random breaks nothing" {
  set_time_limit(120s)
  open_game().run_random_steps(60)
}

test "no panel is cut off in a wide window, with every tool and ring showing" {
  tab = open_game()
  _ = open_level(tab, :sandbox)
  for orbit in ["inner", "middle", "outer"] { tab.click("Add the {orbit} ring") }
  for width in [1000, 1280, 1920] {
    tab.resize(width, 800)
    for panel in [".left-rail", ".right-rail", ".dock"] {
      expect not tab.overflows_horizontally(css(panel))
    }
  }
}

test "the wheel zooms out, until the old rim is in space" {
  tab = open_game()
  expect tab.color_at(css(planet), 640.0, 130.0).a == 255
  tab.scroll_by(css(planet), 0.0, 2000.0)
  wait(1s)
  expect tab.color_at(css(planet), 640.0, 130.0).a < 255
}
