// Two bands on the road.
import test_tabs { css, wait }
import ./player { Player, open_world }
import ./rules/globe { Tile }
import ./rules/helpers { forecast_in, nearly_a_fair }

with test_tabs

const red_cloak = (0xe2, 0x53, 0x3f)
const pale_cloak = (0x9b, 0xe7, 0xff)

// The Larks walk 11 pixels above the middle of their tile, and the Herons as far below.
fn leaders_cloak(edit player: Player, tile: Tile, lane: F64) -> (Int, Int, Int) {
  color = player.color_of(tile, right: 3.0, up: 3.0 + lane)
  (color.r, color.g, color.b)
}

test "two circuits with no fair are walked year after year, and never greeted" {
  set_time_limit(120s)
  tab = open_world(nearly_a_fair()).tab
  tab.click("Set out")
  wait(21s)
  expect tab.is_visible("Waking")
  wait(2s)
  expect tab.is_visible("Blossom") and tab.is_visible("Back to camp")
  expect not tab.is_visible("Home again")
}

test "a band stops where its trail breaks, while the other walks out the year" {
  set_time_limit(120s)
  var world = nearly_a_fair(villages: [130])
  world.clear(164)
  var player = open_world(world)
  tab = player.tab
  tab.click("Set out")
  wait(15s)
  expect tab.is_visible("Pause the seasons")
  wait(10s)
  expect tab.is_visible("Waking") and tab.is_visible("Play the seasons")
  expect not tab.is_visible("Home again")

  // The camera has come back to the break.
  player.watch_glide_to(134)
  expect leaders_cloak(edit player, 134, -11.0) == pale_cloak
  tab.click(css(".overview figure:first-child polygon:nth-of-type(53)"))
  player.watch_glide_to(52)
  expect leaders_cloak(edit player, 52, 11.0) == red_cloak
}

test "when both trails break, the year stops at the later break" {
  set_time_limit(120s)
  var world = nearly_a_fair()
  for tile in [164, 0] { world.clear(tile) }
  var player = open_world(world)
  player.tab.click("Set out")
  wait(10s)
  expect player.tab.is_visible("Great Heat") and player.tab.is_visible("Play the seasons")
  end = forecast_in(world).route.trail.end()
  player.watch_glide_to(end)
  expect leaders_cloak(edit player, end, 11.0) == red_cloak
}

test "the bands linger at the fair, under its lanterns, and the year ends with Home again" {
  set_time_limit(120s)
  var player = open_world(nearly_a_fair(villages: [130]))
  tab = player.tab

  // The maypole has a pink top. The desert on 87 is far enough off to be in the dusk.
  tab.click("Show me")
  player.watch_glide_to(130)
  top = player.color_of(130, up: 72.0)
  expect tab.is_visible("Deep Snow") and (top.r, top.g, top.b) == (0xff, 0x7a, 0xc8)
  by_day = player.color_of(87)
  tab.click("Set out")
  wait(18s)
  expect tab.is_visible("Deep Snow")
  wait(2s)
  expect player.color_of(87).r < by_day.r / 2
  wait(2s)
  expect tab.is_visible("Deep Snow") and not tab.is_visible("Home again")
  wait(6s)
  expect tab.is_visible("Home again")
  expect tab.texts(css("dialog p")) == [
    "Both bands went round the world, the Larks in 22 steps and the Herons in 24 steps. "
      + "They met at the fair in Deep Snow.",
  ]
}
