// Where two bands meet or come nearest: what the panel says, the pins, and where Show me turns.
import test_tabs { TestColor, css }
import ./player { Player, open_game, open_level, open_world }
import ./rules/globe { Tile }
import ./rules/helpers { crossing_paths, forecast_in, kept_apart, nearly_a_fair }
import ./screen { band_buttons, gold, house, pale_blue, stars, tally, verdict, verdict_and_advice }

with test_tabs

// A pin's head is about 42 pixels above its tile.
fn pin(edit player: Player, tile: Tile) -> TestColor { player.color_of(tile, up: 42.0) }

// The Larks' stop is 11 pixels above a tile's middle, and the Herons' as far below. This reads
// beside each one's number.
fn stops(edit player: Player, tile: Tile) -> List<TestColor> {
  [player.color_of(tile, right: -9.5, up: 11.0), player.color_of(tile, right: -9.5, up: -11.0)]
}

test "two circuits need a village where both can be, and the fair outlasts a reload" {
  set_time_limit(120s)
  var player = open_world(nearly_a_fair())
  tab = player.tab
  fair = "The bands meet at the fair in Deep Snow."
  could_meet = "They could meet in Deep Snow. Build a village on the marked tile."
  expect band_buttons(tab) == ["Larks 100%", "Herons 100%"] and verdict(tab) == [could_meet]
  tab.click("Village")
  player.tap(106)
  expect band_buttons(tab) == ["Larks 100%", "Herons 100%"] and verdict(tab) == [could_meet]
  expect tab.count(css(".outlook.whole")) == 0
  player.tap(106)
  player.tap(130)
  expect verdict(tab) == [fair] and tab.count(css(".outlook.whole")) == 1
  tab.reload()
  expect verdict(tab) == [fair]
}

test "the panel follows the fair to the earliest season" {
  set_time_limit(120s)
  var player = open_world(crossing_paths())
  tab = player.tab
  expect verdict(tab) == ["They could meet in Blossom. Build a village on the marked tile."]
  tab.click("Village")
  for (tile, season) in [(100, "First Frost"), (7, "High Sun"), (4, "High Sun")] {
    player.tap(globe.Tile(tile))
    expect verdict(tab) == ["The bands meet at the fair in {season}."]
  }
}

test "the panel says how near bands come that never meet" {
  expect verdict(open_world(kept_apart()).tab)
    == ["They never meet. At their nearest, in Blossom, they're 4 steps apart."]
}

test "Show me turns to where they could meet, which has a pin and both trails on it" {
  set_time_limit(120s)
  var player = open_world(nearly_a_fair(villages: each([], [106])))
  player.tab.click("Show me")
  player.watch_glide_to(130)
  expect player.tab.is_visible("Deep Snow") and pin(edit player, 130) == house
  expect stops(edit player, 130) == [gold, pale_blue]

  // Only a square stop reaches into its corner.
  expect player.color_of(130, right: 9.5, up: -20.5) == pale_blue
  expect player.color_of(130, right: 9.5, up: 20.5) != gold
}

test "bands that never meet each have a pin, on their trail in that season" {
  set_time_limit(120s)
  var player = open_world(kept_apart())
  player.tab.click("Show me")
  player.watch_glide_between(46, 145)
  expect player.tab.is_visible("Blossom")
  expect pin(edit player, 46) == gold and stops(edit player, 46)[0] == gold
  expect pin(edit player, 145) == pale_blue and stops(edit player, 145)[1] == pale_blue
}

// Zoomed right in, the planet's room can't take in pins that are five steps apart.
test "when the pins can't both be seen, Show me turns to the chosen band's" {
  set_time_limit(120s)
  var world = kept_apart()
  world.pitch_camp(:herons, 168)
  meeting = forecast_in(world).meeting else panic("a circuit is broken")
  expect meeting.steps() == 5
  var player = open_world(world)
  player.zoom_right_in()
  for (band, tile, color) in [
    ("larks", meeting.larks, gold),
    ("herons", meeting.herons, pale_blue),
  ] {
    player.tab.click(css(".band-{band}"))
    player.tab.click("Show me")
    player.watch_glide_to(tile)
    expect player.color_of(tile, up: 87.0) == color
  }
}

test "on Tryst, the advice leads to the fair, even when the villages have run out" {
  set_time_limit(120s)
  tab = open_game()
  var player = open_level(tab, :tryst)
  could_meet = "They could meet in Thunder. Build a village on the marked tile."
  for tile in [4, 87] { player.tap(tile) }
  expect verdict_and_advice(tab)
    == [could_meet, "Both circuits are unbroken, and only a fair is missing."]
  tab.click(css(".tool-village"))
  for tile in [0, 1] { player.tap(tile) }
  expect verdict_and_advice(tab)
    == [could_meet, "You have none left, so take a village back first."]
  for tile in [0, 98] { player.tap(tile) }
  expect verdict_and_advice(tab)
    == ["The bands meet at the fair in Thunder.", "Set out, and watch them gather."]
  expect tally(tab) == ["4 pieces used. Par is 3."] and stars(tab) == "2 of 3 stars"
}
