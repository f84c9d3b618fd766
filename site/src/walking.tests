// Setting out, with one band or two, and the greeting when they come home.
import test_tabs { css, wait }
import ./player { Player, open_game, open_level, open_world }
import ./rules/helpers { forecast_in, nearly_a_fair }
import ./screen { maypole_top, pale_blue, red_cloak, stars, verdict_and_advice }

with test_tabs

// A leader's cloak is 3 pixels right of a tile's middle, and 3 above it. With two bands, the Larks
// walk 11 pixels higher, and the Herons as much lower.
const cloak = 3.0
const lane = 11.0

test "on an unbroken circuit, the nomads come home after a year, and are greeted once" {
  set_time_limit(120s)
  tab = open_game()
  var player = Player(tab)
  player.tap(5)
  player.tap(27)
  tab.click("Set out")
  wait(21s)
  expect tab.is_visible("Waking") and not tab.is_visible("Home again")
  wait(1500ms)
  expect tab.is_visible(
    "The nomads went round the world in 19 steps, and it was spring all the way."
  )
  expect tab.is_visible("You used 2 pieces. Par is 2.")
  tab.click("Keep watching")
  wait(23s)
  expect tab.is_visible("Back to camp") and not tab.is_visible("Home again")
}

test "the greeting leads on to the next world, with the nomads in camp" {
  set_time_limit(120s)
  tab = open_game()
  var player = Player(tab)
  for tile in [5, 27, 103] { player.tap(tile) }
  tab.click("Set out")
  wait(23s)
  expect stars(tab, within: "dialog") == "2 of 3 stars"
  tab.click("Next: Kiln")
  expect tab.texts(css(".quest h2")) == ["Kiln"]
  expect tab.is_visible("Set out") and not tab.is_visible("Home again")
}

test "on a broken trail, the year stops where the nomads do" {
  tab = open_game()
  tab.click("Set out")
  wait(10s)
  expect tab.is_visible("Long Evenings") and tab.is_visible("Play the seasons")
  expect tab.is_visible("Back to camp") and not tab.is_visible("Home again")

  // The camera has followed them to tile 26, where their leader stands in a red cloak.
  var player = Player(tab)
  player.watch_glide_to(26)
  expect player.color_of(26, right: cloak, up: cloak) == red_cloak
}

test "changing the world or the season calls off a walk" {
  tab = open_game()
  var player = Player(tab)
  player.tap(5)
  tab.click("Set out")
  wait(1s)
  tab.click("Undo")
  expect tab.is_visible("Set out")
  tab.click("Redo")
  expect tab.is_visible("Set out")
  tab.click("Set out")
  expect not tab.is_visible("Set out")
  tab.type("Season", "23")
  expect tab.is_visible("Set out")
}

test "two circuits with no fair are walked year after year, and never greeted" {
  set_time_limit(120s)
  tab = open_world(nearly_a_fair()).tab
  tab.click("Set out")
  wait(21s)
  expect tab.is_visible("Waking")
  wait(2s)
  expect tab.is_visible("Blossom") and tab.is_visible("Back to camp")
  expect not tab.is_visible("Home again")
}

test "a band stops where its trail breaks, while the other walks out the year" {
  set_time_limit(120s)
  var world = nearly_a_fair(villages: [130])
  world.clear(164)
  var player = open_world(world)
  tab = player.tab
  tab.click("Set out")
  wait(15s)
  expect tab.is_visible("Pause the seasons")
  wait(10s)
  expect tab.is_visible("Waking") and tab.is_visible("Play the seasons")
  expect not tab.is_visible("Home again")

  // The camera has come back to the break.
  player.watch_glide_to(134)
  expect player.color_of(134, right: cloak, up: cloak - lane) == pale_blue
  tab.click(css(".overview figure:first-child polygon:nth-of-type(53)"))
  player.watch_glide_to(52)
  expect player.color_of(52, right: cloak, up: cloak + lane) == red_cloak
}

test "when both trails break, the year stops at the later break" {
  set_time_limit(120s)
  var world = nearly_a_fair()
  for tile in [164, 0] { world.clear(tile) }
  var player = open_world(world)
  player.tab.click("Set out")
  wait(10s)
  expect player.tab.is_visible("Great Heat") and player.tab.is_visible("Play the seasons")
  end = forecast_in(world).routes.larks.trail.end()
  player.watch_glide_to(end)
  expect player.color_of(end, right: cloak, up: cloak + lane) == red_cloak
}

test "the bands linger at the fair, under its lanterns, and the year ends with Home again" {
  set_time_limit(120s)
  var player = open_world(nearly_a_fair(villages: [130]))
  tab = player.tab

  // The maypole has a pink top. The desert on 87 is far enough off to be in the dusk.
  tab.click("Show me")
  player.watch_glide_to(130)
  expect tab.is_visible("Deep Snow") and player.color_of(130, up: 72.0) == maypole_top
  by_day = player.color_of(87)
  tab.click("Set out")
  wait(18s)
  expect tab.is_visible("Deep Snow")
  wait(2s)
  expect player.color_of(87).r < by_day.r / 2
  wait(2s)
  expect tab.is_visible("Deep Snow") and not tab.is_visible("Home again")
  wait(6s)
  expect tab.is_visible("Home again")
  expect tab.texts(css("dialog p")) == [
    "Both bands went round the world, the Larks in 22 steps and the Herons in 24 steps. "
      + "They met at the fair in Deep Snow.",
  ]
}

test "Back to camp ends a walk with no greeting, and the seasons go on" {
  set_time_limit(120s)
  tab = open_game()
  var player = Player(tab)
  for tile in [5, 27] { player.tap(tile) }
  expect verdict_and_advice(tab)
    == ["The circuit is unbroken.", "The nomads can follow spring all year round."]
  tab.click("Set out")
  wait(5s)
  tab.click("Back to camp")
  expect tab.is_visible("Set out") and tab.is_visible("Hay")
  wait(1m)

  // A greeting would stay until it was answered. Thirty seasons have passed.
  expect not tab.is_visible("Home again") and tab.is_visible("White Dew")
}

test "Reel's greeting counts each band's steps, and leads on to the player's own world" {
  set_time_limit(120s)
  tab = open_game()
  var player = open_level(tab, :reel)
  tab.click("Add the middle ring")
  tab.type("Lean of the middle ring", "60")
  for tile in [2, 58] { player.tap(tile) }
  tab.click(css(".tool-village"))
  player.tap(46)
  expect verdict_and_advice(tab) == [
    "They never meet. At their nearest, in Blossom, they're 2 steps apart.",
    "Open a way between the marked tiles, or draw the trails together elsewhere.",
  ]
  tab.click(css(".tool-mountain"))
  player.tap(103)
  tab.click("Set out")
  wait(30s)
  expect tab.is_visible("Home again")
  expect tab.texts(css("dialog p")) == [
    "Both bands went round the world, the Larks in 14 steps and the Herons in 18 steps. "
      + "They met at the fair in Geese.",
    "You used 5 pieces. Par is 5.",
  ]
  tab.click("Next: Your own world")
  expect tab.texts(css(".quest h2")) == ["Your own world"]
  expect tab.count(css(".stars")) == 0 and not tab.is_visible("Hint")
}
