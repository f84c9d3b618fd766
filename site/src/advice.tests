// What the panel advises for a closed tile, and which tile it goes by.
import test_tabs { BrowserTab, css, wait }
import ./picture/camera { facing }
import ./picture/polar
import ./player { Player, open_world }
import ./rules/globe { Tile }
import ./rules/helpers { outlook_in, world_with }
import ./rules/levels { Level }
import ./rules/sphere
import ./rules/world { Piece, World }

with test_tabs

fn panel(tab: BrowserTab) -> List<Text> { tab.texts(css(".verdict, .advice")) }

test "on Reel, a cold camp is mended by a village, and the ring stays" {
  set_time_limit(120s)
  var player = open_world(world_with(:reel, rings: [(:middle, 60)], seas: [2, 58]))
  tab = player.tab
  expected: List<Text> = [
    "They get round, but in Waking the camp is too cold, at 7°.",
    "Build a village beside it.",
  ]
  expect panel(tab) == expected

  // It's still the advice when there's no village left.
  tab.click(css(".tool-village"))
  for tile in [189, 190, 191] { player.tap(tile) }
  expect tab.is_visible("6 pieces used. Par is 5.") and panel(tab) == expected
  for _ in 0..3 { tab.click("Undo") }
  tab.click(css(".tool-mountain"))
  player.tap(103)
  expect panel(tab) == expected
  tab.click(css(".tool-village"))
  player.tap(46)
  expect tab.is_visible("The bands meet at the fair in Geese.")
  expect tab.attribute(css(".quest .stars"), "aria-label") == "3 of 3 stars"
}

fn marked(world: World) -> List<Tile> { outlook_in(world).barriers().map(it => it.tile).sorted() }

// Presses Show me, and reads from the overview's ring which tile the planet turns to.
fn shown(edit player: Player, world: World) -> Tile {
  player.tab.click("Show me")
  wait(1s)
  [x, y] = ["cx", "cy"].map(name => {
    player.tab.attribute(css(".overview figure:first-child .gaze"), name)?.to_float()
      else panic("no ring")
  }) else panic("no place")

  tile = marked(world).min_by(tile => {
    camera = facing(globe.center(tile))
    at = polar.flatten(sphere.point_at(camera.latitude, camera.longitude), world.camp)
    (at.x - x).hypot(at.y - y)
  }) else panic("nothing is marked")

  player.watch_glide_to(tile)
  tile
}

test "on Sash, the panel goes by the ice that a village opens, and not by an old sea" {
  set_time_limit(120s)
  world = world_with(:sash, seas: [2])
  var player = open_world(world)
  tab = player.tab
  expect marked(world) == [5, 17, 29]
  expect panel(tab) == ["In Thunder, the way on is all ice.", "Build a village on it."]
  expect shown(edit player, world) == 5 and tab.is_visible("Thunder")
  expect tab.texts(css(".band-larks")) == ["Larks 38%"]
  tab.click(css(".tool-village"))
  player.tap(5)
  expect tab.texts(css(".band-larks")) == ["Larks 61%"]
}

test "on Kiln, it goes by the dry tile that a sea opens" {
  world = world_with(:kiln, mountains: [37])
  var player = open_world(world)
  expect marked(world) == [24, 42, 59]
  expect panel(player.tab) == [
    "In Woodsmoke, the way on is too dry to graze.",
    "Dig a sea near the marked tiles, but off the path.",
  ]
  expect shown(edit player, world) == 42
}

test "when no piece opens a marked tile, it goes by the one that's nearest to mild" {
  world = world_with(:kiln, mountains: [35])
  var player = open_world(world)
  expect shown(edit player, world) == 56
}

test "dry land that only a village opens is given one" {
  world = world_with(:sandbox, tilt: 12, larks: 187)
  var player = open_world(world)
  expect panel(player.tab)
    == ["In New Grass, the way on is too dry to graze.", "Build a village on it."]
  expect shown(edit player, world) == 178
}

const warmer_land = "Water some warmer land, nearer the equator."

test "on Candle, a village is advised until the cold tile has one beside it" {
  var player = open_world(World(:candle))
  tab = player.tab
  expect panel(tab) == [
    "In Lambing, the way on is too cold, at 7°.",
    "Build a village beside it, or water some warmer land.",
  ]
  tab.click(css(".tool-village"))
  player.tap(124)
  expect panel(tab) == ["In Long Evenings, the way on is too cold, at 3°.", warmer_land]
}

test "on Reel, no village is advised for a tile that's too cold for one" {
  expect panel(open_world(world_with(:reel, rings: [(:middle, 60)], seas: [2])).tab)
    == ["In Falling Leaves, the way on is too cold, at −10°.", warmer_land]
}
