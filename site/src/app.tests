// The page as a whole: that it fits the window, and stands up to random clicks.
import test_tabs { css }
import ./player { open_game, open_level, open_world, planet }
import ./rules/helpers { nearly_a_fair }

with test_tabs

test "the page fits a phone, where a tap places a piece" {
  tab = open_game()
  _ = open_level(tab, :sandbox)
  tab.resize(360, 740)
  expect not tab.overflows_horizontally(css("html"))
  tab.tap(css(planet))
  expect tab.texts(css(".tile h3")) == ["Sea"]
}

test "clicking at random breaks nothing" {
  set_time_limit(120s)
  open_game().run_random_steps(60)
}

test "no panel is cut off in a wide window, with every tool and ring showing" {
  tab = open_game()
  _ = open_level(tab, :sandbox)
  for orbit in ["inner", "middle", "outer"] { tab.click("Add the {orbit} ring") }
  for width in [1000, 1280, 1920] {
    tab.resize(width, 800)
    for panel in [".left-rail", ".right-rail", ".dock"] {
      expect not tab.overflows_horizontally(css(panel))
    }
  }
}

test "two bands fit a phone and a narrow rail, and clicking at random breaks nothing" {
  set_time_limit(120s)
  tab = open_world(nearly_a_fair(villages: [130])).tab
  for (width, panel) in [(360, "html"), (360, ".dock"), (1000, ".left-rail"), (1280, ".dock")] {
    tab.resize(width, 800)
    expect not tab.overflows_horizontally(css(panel))
  }

  tab.run_random_steps(40)
}
