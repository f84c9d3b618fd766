// The signs on the tiles that are closed to the nomads, which of them the panel and Show me go by,
// and what the panel advises.
import test_tabs { css, wait }
import ./player { Player, open_game, open_level, open_world, planet, saved_world }
import ./rules/globe { Tile }
import ./rules/helpers { forecast_in, nearly_a_fair, outlook_in, world_with }
import ./rules/levels { Level }
import ./rules/outlook { outlook_of }
import ./rules/world { World }
import ./screen { bar, drop, faced_tile, percents, snowflake, stars, sun, verdict_and_advice }

with test_tabs

const warmer_land = "Water some warmer land, nearer the equator."

fn dig_seas(level: Level, seas: [Tile]) -> Player {
  var player = open_level(open_game(), level)
  for tile in seas { player.tap(tile) }
  player
}

fn tiles_with_signs(world: World) -> List<Tile> {
  outlook_in(world).signs().map(it => it.tile).sorted()
}

// Presses Show me, and returns the tile that the planet turns to.
fn show_me(edit player: Player) -> Tile {
  player.tab.click("Show me")
  wait(1s)
  tile = faced_tile(player.tab)
  player.watch_glide_to(tile)
  tile
}

test "Show me turns to the sign, in the season that it's needed" {
  tab = open_game()
  tab.click("Show me")
  wait(1s)
  expect tab.is_visible("Long Evenings")

  // The tile is 10 degrees north of the middle, and its sign has a blue drop at the center.
  expect tab.color_at(css(planet), 646.0, 309.0) == drop
}

test "the tile that the nomads wait for has a sign, beside those that are too dry" {
  set_time_limit(120s)
  var player = dig_seas(:dewdrop, [38, 64, 83, 108])
  expect percents(player.tab) == ["92%"]
  expect player.tab.is_visible(
    "The year runs out. From White Dew they wait 3 seasons, as the way on is too dry to graze."
  )
  expect [33, 54, 60].map(tile => player.color_of(tile)) == [drop, drop, sun]
}

test "the panel and Show me go by that tile, when it's the easiest to open" {
  set_time_limit(120s)
  var player = dig_seas(:dewdrop, [26, 35, 48, 54, 102])
  expect player.tab.is_visible(
    "The year runs out. From Great Heat they wait 4 seasons, as the way on is too hot, at 24°."
  )
  player.tab.click("Show me")
  player.watch_glide_to(53)
  expect player.tab.is_visible("Great Heat")
  expect [53, 47].map(tile => player.color_of(tile)) == [sun, sun]
}

test "a wait for a tile that's nearer home is blamed on that tile" {
  set_time_limit(120s)
  var player = dig_seas(:kiln, [26, 30, 50])
  expect player.tab.is_visible(
    "The year runs out. From High Sun they wait 3 seasons, as the way on is too hot, at 23°."
  )
  expect [37, 26, 11].map(tile => player.color_of(tile)) == [sun, bar, bar]
}

test "the signs and Show me are for the band that's named" {
  set_time_limit(120s)
  var world = nearly_a_fair(villages: [130])
  for tile in [164, 0] { world.clear(tile) }
  forecast = forecast_in(world)
  signs = forecast.routes.list().map(route => { outlook_of(forecast, route).signs()[0].tile })

  var player = open_world(world)
  player.tab.click("Show me")
  player.watch_glide_to(signs[0])
  expect player.tab.is_visible("Hay") and player.color_of(signs[0]) == drop
  expect player.color_of(signs[1]) != drop
  player.tab.click(css(".band-herons"))
  player.tab.click("Show me")
  player.watch_glide_to(signs[1])
  expect player.tab.is_visible("Great Heat") and player.color_of(signs[1]) == drop
  expect player.color_of(signs[0]) != drop
}

test "on Reel, a cold camp is mended by a village, and the ring stays" {
  set_time_limit(120s)
  var player = open_world(world_with(:reel, rings: [(:middle, 60)], seas: [2, 58]))
  tab = player.tab
  expected: List<Text> = [
    "They get round, but in Waking the camp is too cold, at 7°.",
    "Build a village beside it.",
  ]
  expect verdict_and_advice(tab) == expected

  // It's still the advice when there's no village left.
  tab.click(css(".tool-village"))
  for tile in [189, 190, 191] { player.tap(tile) }
  expect tab.is_visible("6 pieces used. Par is 5.") and verdict_and_advice(tab) == expected
  for _ in 0..3 { tab.click("Undo") }
  tab.click(css(".tool-mountain"))
  player.tap(103)
  expect verdict_and_advice(tab) == expected
  tab.click(css(".tool-village"))
  player.tap(46)
  expect tab.is_visible("The bands meet at the fair in Geese.")
  expect stars(tab) == "3 of 3 stars"
}

test "on Sash, the panel goes by the ice that a village opens, and not by an old sea" {
  set_time_limit(120s)
  world = world_with(:sash, seas: [2])
  var player = open_world(world)
  tab = player.tab
  expect tiles_with_signs(world) == [5, 17, 29]
  expect verdict_and_advice(tab) == ["In Thunder, the way on is all ice.", "Build a village on it."]
  expect show_me(edit player) == 5 and tab.is_visible("Thunder")
  expect tab.texts(css(".band-larks")) == ["Larks 38%"]
  tab.click(css(".tool-village"))
  player.tap(5)
  expect tab.texts(css(".band-larks")) == ["Larks 61%"]
}

test "on Kiln, it goes by the dry tile that a sea opens" {
  world = world_with(:kiln, mountains: [37])
  var player = open_world(world)
  expect tiles_with_signs(world) == [24, 42, 59]
  expect verdict_and_advice(player.tab) == [
    "In Woodsmoke, the way on is too dry to graze.",
    "Dig a sea near the marked tiles, but off the path.",
  ]
  expect show_me(edit player) == 42
}

test "when no piece opens a tile with a sign, it goes by the one that's nearest to mild" {
  world = world_with(:kiln, mountains: [35])
  var player = open_world(world)
  expect show_me(edit player) == 56
}

test "dry land that only a village opens is given one" {
  world = world_with(:sandbox, tilt: 12, larks: 187)
  var player = open_world(world)
  expect verdict_and_advice(player.tab)
    == ["In New Grass, the way on is too dry to graze.", "Build a village on it."]
  expect show_me(edit player) == 178
}

test "on Candle, a village is advised until the cold tile has one beside it" {
  var player = open_world(World(:candle))
  tab = player.tab
  expect verdict_and_advice(tab) == [
    "In Lambing, the way on is too cold, at 7°.",
    "Build a village beside it, or water some warmer land.",
  ]
  expect player.color_of(outlook_in(World(:candle)).signs()[0].tile) == snowflake
  tab.click(css(".tool-village"))
  player.tap(124)
  expect verdict_and_advice(tab)
    == ["In Long Evenings, the way on is too cold, at 3°.", warmer_land]
}

test "on Reel, no village is advised for a tile that's too cold for one" {
  expect verdict_and_advice(open_world(world_with(:reel, rings: [(:middle, 60)], seas: [2])).tab)
    == ["In Falling Leaves, the way on is too cold, at −10°.", warmer_land]
}

test "the advice for a hot tile names just the pieces that the world gives" {
  tab = open_game()
  for (level, advice) in [
    (Level.kiln, "Raise a mountain beside it, or water some cooler land."),
    (Level.halo, "Shade it with a ring, or water some cooler land."),
    (Level.crown, "Shade it with a ring, or raise a mountain beside it."),
  ] {
    _ = open_level(tab, level)
    expect tab.texts(css(".advice")) == [advice]
  }
}

test "the advice for open water is to go round it" {
  expect verdict_and_advice(dig_seas(:kiln, [41]).tab)
    == ["In Long Evenings, the way on is open water.", "Open a way round it."]
}

test "when the way is just too long, no tile has a sign, and Show me turns to the trail's end" {
  set_time_limit(120s)
  var player = dig_seas(:candle, [60, 49])
  tab = player.tab
  expect percents(tab) == ["95%"]
  expect verdict_and_advice(tab) == [
    "The year ends before they're home.",
    "Find them a shorter way. The world is narrower toward the poles.",
  ]
  expect show_me(edit player) == 73 and tab.is_visible("New Grass")
  expect tiles_with_signs(saved_world(tab)).is_empty()
  for tile in globe.neighbors(73) {
    expect not [drop, sun, snowflake, bar].has(player.color_of(tile))
  }
}
