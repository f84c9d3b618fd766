// What the panel advises for a closed tile, and which tile it goes by.
import test_tabs { css, wait }
import ./player { Player, open_world }
import ./rules/globe { Tile }
import ./rules/helpers { outlook_in, world_with }
import ./rules/world { World }
import ./screen { faced_tile, stars, verdict_and_advice }

with test_tabs

test "on Reel, a cold camp is mended by a village, and the ring stays" {
  set_time_limit(120s)
  var player = open_world(world_with(:reel, rings: [(:middle, 60)], seas: [2, 58]))
  tab = player.tab
  expected: List<Text> = [
    "They get round, but in Waking the camp is too cold, at 7°.",
    "Build a village beside it.",
  ]
  expect verdict_and_advice(tab) == expected

  // It's still the advice when there's no village left.
  tab.click(css(".tool-village"))
  for tile in [189, 190, 191] { player.tap(tile) }
  expect tab.is_visible("6 pieces used. Par is 5.") and verdict_and_advice(tab) == expected
  for _ in 0..3 { tab.click("Undo") }
  tab.click(css(".tool-mountain"))
  player.tap(103)
  expect verdict_and_advice(tab) == expected
  tab.click(css(".tool-village"))
  player.tap(46)
  expect tab.is_visible("The bands meet at the fair in Geese.")
  expect stars(tab) == "3 of 3 stars"
}

fn marked(world: World) -> List<Tile> { outlook_in(world).barriers().map(it => it.tile).sorted() }

// Presses Show me, and returns the tile that the planet turns to.
fn show_me(edit player: Player) -> Tile {
  player.tab.click("Show me")
  wait(1s)
  tile = faced_tile(player.tab)
  player.watch_glide_to(tile)
  tile
}

test "on Sash, the panel goes by the ice that a village opens, and not by an old sea" {
  set_time_limit(120s)
  world = world_with(:sash, seas: [2])
  var player = open_world(world)
  tab = player.tab
  expect marked(world) == [5, 17, 29]
  expect verdict_and_advice(tab) == ["In Thunder, the way on is all ice.", "Build a village on it."]
  expect show_me(edit player) == 5 and tab.is_visible("Thunder")
  expect tab.texts(css(".band-larks")) == ["Larks 38%"]
  tab.click(css(".tool-village"))
  player.tap(5)
  expect tab.texts(css(".band-larks")) == ["Larks 61%"]
}

test "on Kiln, it goes by the dry tile that a sea opens" {
  world = world_with(:kiln, mountains: [37])
  var player = open_world(world)
  expect marked(world) == [24, 42, 59]
  expect verdict_and_advice(player.tab) == [
    "In Woodsmoke, the way on is too dry to graze.",
    "Dig a sea near the marked tiles, but off the path.",
  ]
  expect show_me(edit player) == 42
}

test "when no piece opens a marked tile, it goes by the one that's nearest to mild" {
  world = world_with(:kiln, mountains: [35])
  var player = open_world(world)
  expect show_me(edit player) == 56
}

test "dry land that only a village opens is given one" {
  world = world_with(:sandbox, tilt: 12, larks: 187)
  var player = open_world(world)
  expect verdict_and_advice(player.tab)
    == ["In New Grass, the way on is too dry to graze.", "Build a village on it."]
  expect show_me(edit player) == 178
}

const warmer_land = "Water some warmer land, nearer the equator."

test "on Candle, a village is advised until the cold tile has one beside it" {
  var player = open_world(World(:candle))
  tab = player.tab
  expect verdict_and_advice(tab) == [
    "In Lambing, the way on is too cold, at 7°.",
    "Build a village beside it, or water some warmer land.",
  ]
  tab.click(css(".tool-village"))
  player.tap(124)
  expect verdict_and_advice(tab)
    == ["In Long Evenings, the way on is too cold, at 3°.", warmer_land]
}

test "on Reel, no village is advised for a tile that's too cold for one" {
  expect verdict_and_advice(open_world(world_with(:reel, rings: [(:middle, 60)], seas: [2])).tab)
    == ["In Falling Leaves, the way on is too cold, at −10°.", warmer_land]
}
