// The signs on the planet when the nomads are held up, and what the panel says of them.
import test_tabs { css }
import ./player { Player, open_game, open_level }
import ./rules/globe { Tile }
import ./rules/levels { Level }

with test_tabs

// These are the colors at the center of a sign.
const drop = (0x6c, 0xc6, 0xf2)
const sun = (0xff, 0xab, 0x5e)
const bar = (0xff, 0xff, 0xff)

fn dig_seas(level: Level, seas: [Tile]) -> Player {
  var player = open_level(open_game(), level)
  for tile in seas { player.tap(tile) }
  player
}

fn centers(edit player: Player, tiles: [Tile]) -> List<(Int, Int, Int)> {
  tiles.map(tile => {
    color = player.color_of(tile)
    (color.r, color.g, color.b)
  })
}

test "the tile that the nomads wait for is marked, beside those that are too dry" {
  set_time_limit(120s)
  var player = dig_seas(:dewdrop, [38, 64, 83, 108])
  expect player.tab.texts(css(".progress strong")) == ["92%"]
  expect player.tab.is_visible(
    "The year runs out. From White Dew they wait 3 seasons, as the way on is too dry to graze."
  )
  expect centers(edit player, [33, 54, 60]) == [drop, drop, sun]
}

test "the panel and Show me go by that tile, when it's the easiest to open" {
  set_time_limit(120s)
  var player = dig_seas(:dewdrop, [26, 35, 48, 54, 102])
  expect player.tab.is_visible(
    "The year runs out. From Great Heat they wait 4 seasons, as the way on is too hot, at 24°."
  )
  player.tab.click("Show me")
  player.watch_glide_to(53)
  expect player.tab.is_visible("Great Heat")
  expect centers(edit player, [53, 47]) == [sun, sun]
}

test "a wait for a tile that's nearer home is blamed on that tile" {
  set_time_limit(120s)
  var player = dig_seas(:kiln, [26, 30, 50])
  expect player.tab.is_visible(
    "The year runs out. From High Sun they wait 3 seasons, as the way on is too hot, at 23°."
  )
  expect centers(edit player, [37, 26, 11]) == [sun, bar, bar]
}
