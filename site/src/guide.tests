// What a new player is told, by How to play and by README.md.
import test_tabs { css, wait }
import ./player { Player, open_game, open_level }
import ./screen { faced_tile, gold, percents, stars, tally, verdict }

with test_tabs

test "the guide explains two bands and the fair, and lists the second camp's key" {
  tab = open_game()
  _ = open_level(tab, :sandbox)
  tab.click("How to play")
  expect tab.is_visible("Two bands") and tab.is_visible("The fair")
  tab.click("Keys")
  expect tab.has_text(css("details"), "Second camp")
}

test "the guide says how stars are earned, and what a hint costs" {
  tab = open_game()
  tab.click("How to play")
  expect tab.has_text(
    css("dialog"),
    "three stars. Up to 3 more pieces earn two, and any more earn one.",
  )
  expect tab.has_text(css("dialog"), "A hint costs the third star.")
}

// The seasons are passing, as they are for most players, and the taps go where the star is seen.
test "README.md's first world is solved as it says" {
  set_time_limit(120s)
  tab = open_game(is_calm: false)
  var player = Player(tab)
  expect tab.attribute(css(".tool-sea"), "aria-pressed") == "true"
  for _ in 0..2 {
    expect percents(tab) == ["19%"]
    expect verdict(tab) == ["In Long Evenings, the way on is too dry to graze."]
    tab.click("Hint")
    wait(2s)
    starred = faced_tile(tab)
    player.watch_glide_to(starred)
    expect player.color_of(starred) == gold
    player.tap(starred)
  }

  expect verdict(tab) == ["The circuit is unbroken."] and tally(tab) == ["2 pieces used. Par is 2."]
  expect stars(tab) == "3 of 3 stars"
  tab.click("Set out")
  wait(23s)
  expect tab.is_visible("Home again")
  tab.click("Next: Kiln")
  expect tab.texts(css(".quest h2")) == ["Kiln"]
}
