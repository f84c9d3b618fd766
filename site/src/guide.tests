// What How to play explains.
import test_tabs { css }
import ./player { open_game, open_level }

with test_tabs

test "the guide explains two bands and the fair, and lists the second camp's key" {
  tab = open_game()
  _ = open_level(tab, :sandbox)
  tab.click("How to play")
  expect tab.is_visible("Two bands") and tab.is_visible("The fair")
  tab.click("Keys")
  expect tab.has_text(css("details"), "Second camp")
}

test "the guide says how stars are earned, and what a hint costs" {
  tab = open_game()
  tab.click("How to play")
  expect tab.has_text(
    css("dialog"),
    "three stars. Up to 3 more pieces earn two, and any more earn one.",
  )
  expect tab.has_text(css("dialog"), "A hint costs the third star.")
}
