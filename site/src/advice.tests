// What the panel advises for a closed tile, and which tile it goes by.
import test_tabs { BrowserTab, css }
import ./player { open_world }
import ./rules/globe { Tile }
import ./rules/world { World }

with test_tabs

fn panel(tab: BrowserTab) -> List<Text> { tab.texts(css(".verdict, .advice")) }

fn reel_with_ring(seas: [Tile]) -> World {
  var world = World(:reel)
  world.set_ring(:middle, 60)
  for tile in seas { world.place(tile, :sea) }
  world
}

test "on Reel, a cold camp is mended by a village, and the ring stays" {
  set_time_limit(120s)
  var player = open_world(reel_with_ring([2, 58]))
  tab = player.tab
  expected: List<Text> = [
    "They get round, but in Waking the camp is too cold, at 7°.",
    "Build a village beside it.",
  ]
  expect panel(tab) == expected

  // It's still the advice when there's no village left.
  tab.click(css(".tool-village"))
  for tile in [189, 190, 191] { player.tap(tile) }
  expect tab.is_visible("6 pieces used. Par is 5.") and panel(tab) == expected
  for _ in 0..3 { tab.click("Undo") }
  tab.click(css(".tool-mountain"))
  player.tap(103)
  expect panel(tab) == expected
  tab.click(css(".tool-village"))
  player.tap(46)
  expect tab.is_visible("The bands meet at the fair in Geese.")
  expect tab.attribute(css(".quest .stars"), "aria-label") == "3 of 3 stars"
}
