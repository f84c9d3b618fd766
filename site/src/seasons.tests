// The passing of the seasons.
import test_tabs { wait }
import ./player { open_game }

with test_tabs

test "the seasons pass by themselves, until they're paused" {
  tab = open_game(is_calm: false)
  expect tab.is_visible("New Grass")
  wait(4s)
  expect tab.is_visible("Soft Rain") and tab.is_visible("Season 3 of 24")
  tab.click("Pause the seasons")
  wait(4s)
  expect tab.is_visible("Soft Rain")
}

test "the slider holds a season, and the year comes round from the last to the first" {
  tab = open_game(is_calm: false)
  tab.type("Season", "23")
  wait(4s)
  expect tab.is_visible("Waking")
  tab.click("Play the seasons")
  wait(2s)
  expect tab.is_visible("New Grass")
}
