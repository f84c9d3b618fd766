// The map of the trails, as seen from a pole.
import test_tabs { css, wait }
import ./player { Player, open_game, open_world }
import ./rules/helpers { nearly_a_fair }

with test_tabs

test "the overview draws the trail from the camp, and closes it into a loop" {
  tab = open_game()
  var player = Player(tab)
  open = (tab.attribute(css(".trail"), "points") else "").split(' ').list()

  // The camp is at 27.7 degrees north, and 62.3 degrees of the disc's 120 is 51.9.
  expect open.size == 5 and open[0] == "0.0,51.9" and open[4] != open[0]
  player.tap(5)
  player.tap(27)
  closed = (tab.attribute(css(".trail"), "points") else "").split(' ').list()
  expect closed.size == 25 and closed[24] == closed[0]
}

test "a click on the overview turns the globe to that place" {
  tab = open_game()
  tab.click(css(".overview polygon:nth-of-type(53)"))
  wait(1s)
  expect (tab.attribute(css(".gaze"), "cx")?.to_float() else 99.0).abs() < 0.01
}

// These are the points of the last stretch, if the trail leaves the disc.
fn points(player: Player, disc: Int, band: Str) -> List<Text> {
  found = player.tab.attribute(
    css(".overview figure:nth-child({disc}) .{band} polyline:last-of-type"),
    "points",
  )
  (found else "").split(' ').list().map(point => Text(point))
}

test "the overview shows both trails from both poles, and they touch at the fair" {
  player = open_world(nearly_a_fair(villages: [130]))
  expect player.tab.texts(css(".overview figcaption")) == ["From the north", "From the south"]
  (larks, herons) = (points(player, 1, "larks"), points(player, 2, "herons"))
  expect larks.size == 25 and larks[0] == "0.0,51.9" and larks[24] == larks[0]
  expect herons.size == 25 and herons[24] == herons[0]
  expect points(player, 2, "larks").has(herons[20])
    and not points(player, 2, "larks").has(herons[19])
  expect player.tab.count(css("circle.camp")) == 2 and player.tab.count(css("rect.camp")) == 2
}
