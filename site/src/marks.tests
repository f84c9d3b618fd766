// Two bands' trails and marks on the planet, and where Show me turns.
import test_tabs { TestColor, css }
import ./player { Player, open_world }
import ./rules/globe { Tile }
import ./rules/helpers { forecast_in, kept_apart, nearly_a_fair }
import ./rules/outlook { outlook_of }
import ./screen { drop, gold, house, pale_blue }

with test_tabs

// A pin's head is about 42 pixels above its tile.
fn pin(edit player: Player, tile: Tile) -> TestColor { player.color_of(tile, up: 42.0) }

// The Larks' stop is 11 pixels above a tile's middle, and the Herons' as far below. This reads
// beside each one's number.
fn stops(edit player: Player, tile: Tile) -> List<TestColor> {
  [player.color_of(tile, right: -9.5, up: 11.0), player.color_of(tile, right: -9.5, up: -11.0)]
}

test "Show me turns to where they could meet, which is marked and has both trails on it" {
  set_time_limit(120s)
  var player = open_world(nearly_a_fair(villages: each([], [106])))
  player.tab.click("Show me")
  player.watch_glide_to(130)
  expect player.tab.is_visible("Deep Snow") and pin(edit player, 130) == house
  expect stops(edit player, 130) == [gold, pale_blue]

  // Only a square stop reaches into its corner.
  expect player.color_of(130, right: 9.5, up: -20.5) == pale_blue
  expect player.color_of(130, right: 9.5, up: 20.5) != gold
}

test "bands that never meet each have a mark, on their trail in that season" {
  set_time_limit(120s)
  var player = open_world(kept_apart())
  player.tab.click("Show me")
  player.watch_glide_between(46, 145)
  expect player.tab.is_visible("Blossom")
  expect pin(edit player, 46) == gold and stops(edit player, 46)[0] == gold
  expect pin(edit player, 145) == pale_blue and stops(edit player, 145)[1] == pale_blue
}

// Zoomed right in, the planet's room can't take in marks that are five steps apart.
test "when the marks can't both be seen, Show me turns to the chosen band's" {
  set_time_limit(120s)
  var world = kept_apart()
  world.pitch_second_camp(168)
  meeting = forecast_in(world).meeting else panic("a circuit is broken")
  expect meeting.steps() == 5
  var player = open_world(world)
  player.zoom_right_in()
  for (band, tile, color) in [
    ("larks", meeting.larks, gold),
    ("herons", meeting.herons, pale_blue),
  ] {
    player.tab.click(css(".band-{band}"))
    player.tab.click("Show me")
    player.watch_glide_to(tile)
    expect player.color_of(tile, up: 87.0) == color
  }
}

test "the signs and Show me are for the band that's named" {
  set_time_limit(120s)
  var world = nearly_a_fair(villages: [130])
  for tile in [164, 0] { world.clear(tile) }
  forecast = forecast_in(world)
  signs =
    forecast.journeys().map(journey => { outlook_of(forecast, journey.route).barriers()[0].tile })

  var player = open_world(world)
  player.tab.click("Show me")
  player.watch_glide_to(signs[0])
  expect player.tab.is_visible("Hay") and player.color_of(signs[0]) == drop
  expect player.color_of(signs[1]) != drop
  player.tab.click(css(".band-herons"))
  player.tab.click("Show me")
  player.watch_glide_to(signs[1])
  expect player.tab.is_visible("Great Heat") and player.color_of(signs[1]) == drop
  expect player.color_of(signs[0]) != drop
}

// These are the points of the last stretch, if the trail leaves the disc.
fn points(player: Player, disc: Int, band: Str) -> List<Text> {
  found = player.tab.attribute(
    css(".overview figure:nth-child({disc}) .{band} polyline:last-of-type"),
    "points",
  )
  (found else "").split(' ').list().map(point => Text(point))
}

test "the overview shows both trails from both poles, and they touch at the fair" {
  player = open_world(nearly_a_fair(villages: [130]))
  expect player.tab.texts(css(".overview figcaption")) == ["From the north", "From the south"]
  (larks, herons) = (points(player, 1, "larks"), points(player, 2, "herons"))
  expect larks.size == 25 and larks[0] == "0.0,51.9" and larks[24] == larks[0]
  expect herons.size == 25 and herons[24] == herons[0]
  expect points(player, 2, "larks").has(herons[20])
    and not points(player, 2, "larks").has(herons[19])
  expect player.tab.count(css("circle.camp")) == 2 and player.tab.count(css("rect.camp")) == 2
}
