// Pitching a second camp, and which band the panel speaks of.
import test_tabs { css, wait }
import ./player { open_game, open_level, open_world, saved_world }
import ./rules/globe
import ./rules/helpers { nearly_a_fair }
import ./rules/world { World }
import ./screen { band_buttons, faced_tile, verdict }

with test_tabs

const fair = "The bands meet at the fair in Deep Snow."

test "the second camp is pitched, moved and removed, and each move is saved and can be undone" {
  set_time_limit(120s)
  tab = open_game()
  expect not tab.is_visible("Second camp")
  var player = open_level(tab, :sandbox)
  tab.press("6")
  expect tab.attribute("Second camp", "aria-pressed") == "true" and band_buttons(tab).is_empty()
  player.tap(133)
  expect saved_world(tab).camps.herons == 133 and band_buttons(tab) == ["Larks 0%", "Herons 0%"]
  player.tap(130)
  expect saved_world(tab).camps.herons == 130
  player.tap(130)
  expect saved_world(tab) == World(:sandbox) and band_buttons(tab).is_empty()
  for camp in [130, 133] {
    tab.click("Undo")
    expect saved_world(tab).camps.herons == camp
  }
}

test "a broken band is named, and of two it's the Larks until the Herons are chosen" {
  set_time_limit(120s)
  var player = open_world(nearly_a_fair(villages: [130]))
  tab = player.tab
  herons: List<Text> = [
    "The Herons' circuit is broken.",
    "In Great Heat, the way on is too dry to graze.",
  ]
  larks: List<Text> = ["The Larks' circuit is broken.", "In Hay, the way on is too dry to graze."]
  player.tap(164)
  expect band_buttons(tab) == ["Larks 100%", "Herons 33%"] and verdict(tab) == herons
  expect tab.is_disabled(css(".band-larks"))
  player.tap(0)
  expect band_buttons(tab) == ["Larks 20%", "Herons 33%"] and verdict(tab) == larks
  tab.click(css(".band-herons"))
  expect verdict(tab) == herons and tab.count(css(".walked")) == 8

  // The choice outlasts a move, but not the band.
  player.tap(164)
  expect verdict(tab) == larks
  player.tap(164)
  expect verdict(tab) == herons
  tab.click("Second camp")
  player.tap(133)
  tab.click("Undo")
  expect verdict(tab) == larks
}

test "no piece or camp goes on a camp, and the second camp needs open land" {
  set_time_limit(120s)
  world = nearly_a_fair(villages: [130])
  var player = open_world(world)
  tab = player.tab
  for (tool, tile, reason) in [
    ("Sea", 133, "The nomads' camp is there."),
    ("Camp", 133, "The other band's camp is there."),
    ("Second camp", 52, "The other band's camp is there."),
    ("Second camp", 127, "The camp needs open land."),
    ("Second camp", 130, "The camp needs open land."),
  ] {
    expect not tab.is_visible(reason)
    tab.click(tool)
    player.tap(globe.Tile(tile))
    expect tab.is_visible(reason) and saved_world(tab) == world and tab.is_disabled("Undo")
    wait(4s)
  }
}

test "one Undo brings back the Herons and the fair, after a tap on their camp or Start over" {
  set_time_limit(120s)
  var player = open_world(nearly_a_fair(villages: [130]))
  tab = player.tab
  tab.click("Second camp")
  player.tap(133)
  expect verdict(tab) == ["The circuit is unbroken."] and band_buttons(tab).is_empty()
  tab.click("Undo")
  expect verdict(tab) == [fair]
  tab.click("Start over")
  expect tab.has_text(css("dialog"), "The Herons leave.")
  tab.click("Clear it")
  expect saved_world(tab) == World(:sandbox) and band_buttons(tab).is_empty()
  tab.click("Undo")
  expect verdict(tab) == [fair]
}

test "another world starts with the Larks, whichever band was chosen in the last" {
  tab = open_game()
  _ = open_level(tab, :sash)
  larks_view = faced_tile(tab)
  _ = open_level(tab, :tryst)
  tab.click(css(".band-herons"))
  expect verdict(tab)[0] == "The Herons' circuit is broken."
  _ = open_level(tab, :sash)
  expect verdict(tab)[0] == "The Larks' circuit is broken." and faced_tile(tab) == larks_view
}

test "another tab that sends the Herons away ends a walk, and leaves one band" {
  set_time_limit(120s)
  first = open_world(nearly_a_fair(villages: [130])).tab
  second = open_game()
  first.click("Set out")
  second.click("Start over")
  second.click("Clear it")
  wait(1s)
  expect band_buttons(first).is_empty() and first.is_visible("Set out")
  second.click("Undo")
  wait(1s)
  expect verdict(first) == [fair]
}
