// The signs on the planet when the nomads are held up, and what the panel says of them.
import test_tabs
import ./player { Player, open_game, open_level }
import ./rules/globe { Tile }
import ./rules/levels { Level }
import ./screen { bar, drop, percents, sun }

with test_tabs

fn dig_seas(level: Level, seas: [Tile]) -> Player {
  var player = open_level(open_game(), level)
  for tile in seas { player.tap(tile) }
  player
}

test "the tile that the nomads wait for is marked, beside those that are too dry" {
  set_time_limit(120s)
  var player = dig_seas(:dewdrop, [38, 64, 83, 108])
  expect percents(player.tab) == ["92%"]
  expect player.tab.is_visible(
    "The year runs out. From White Dew they wait 3 seasons, as the way on is too dry to graze."
  )
  expect [33, 54, 60].map(tile => player.color_of(tile)) == [drop, drop, sun]
}

test "the panel and Show me go by that tile, when it's the easiest to open" {
  set_time_limit(120s)
  var player = dig_seas(:dewdrop, [26, 35, 48, 54, 102])
  expect player.tab.is_visible(
    "The year runs out. From Great Heat they wait 4 seasons, as the way on is too hot, at 24°."
  )
  player.tab.click("Show me")
  player.watch_glide_to(53)
  expect player.tab.is_visible("Great Heat")
  expect [53, 47].map(tile => player.color_of(tile)) == [sun, sun]
}

test "a wait for a tile that's nearer home is blamed on that tile" {
  set_time_limit(120s)
  var player = dig_seas(:kiln, [26, 30, 50])
  expect player.tab.is_visible(
    "The year runs out. From High Sun they wait 3 seasons, as the way on is too hot, at 23°."
  )
  expect [37, 26, 11].map(tile => player.color_of(tile)) == [sun, bar, bar]
}
