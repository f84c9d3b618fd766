import test_tabs { css }
import ./player { open_game, open_level, take_first_hint }
import ./rules/levels { Level }
import ./rules/solutions { solution }
import ./screen { gold, hint, percents, stars, stars_in_worlds }

with test_tabs

test "following the hints mends a world, one step for each" {
  tab = open_game()
  var player = open_level(tab, :halo)
  take_first_hint(tab)
  expect hint(tab) == ["One way through has the inner ring at 45°."]
  tab.click("Add the inner ring")
  tab.type("Lean of the inner ring", "45")
  expect hint(tab).is_empty()
  tab.click("Hint")
  expect tab.is_visible("One way through has a sea on the starred tile.")
  player.watch_glide_to(61)
  expect player.color_of(61) == gold
  player.tap(61)
  expect tab.is_visible("The circuit is unbroken.") and not tab.is_visible("Hint")
}

test "a hint says when the player's other pieces are in the way" {
  tab = open_game()
  var player = open_level(tab, :kiln)
  for tile in [27, 46, 31, 28, 49] { player.tap(tile) }
  tab.click(css(".tool-mountain"))
  player.tap(44)
  take_first_hint(tab)
  expect tab.has_text(css(".outlook"), "something else is in the way")
}

test "a hint says to take a ring back, and names the right one once that's done" {
  tab = open_game()
  _ = open_level(tab, :halo)
  tab.click("Add the outer ring")
  take_first_hint(tab)
  expect hint(tab)
    == ["Take a ring back first. One way through needs another, and you have none left."]
  tab.click("Remove the outer ring")
  expect hint(tab) == ["One way through has the inner ring at 45°."]
  tab.click("Add the inner ring")
  expect hint(tab) == ["One way through has the inner ring at 45°."]
}

test "so it does for a piece that has run out" {
  set_time_limit(120s)
  tab = open_game()
  var player = open_level(tab, :kiln)
  player.tap(27)
  tab.click(css(".tool-mountain"))
  for tile in [46, 31, 28, 49, 37, 34] { player.tap(tile) }
  take_first_hint(tab)
  expect hint(tab)
    == ["Take a mountain back first. The starred tile needs one, and you have none left."]
  tab.click("Undo")
  expect hint(tab) == ["One way through has a mountain on the starred tile."]
}

test "with two bands, the hints go on until there's a fair, and only that earns stars" {
  set_time_limit(120s)
  level = each(Level.tryst, :sash, :reel)
  tab = open_game()
  var player = open_level(tab, level)
  take_first_hint(tab)
  for (orbit, lean) in solution(level).rings {
    tab.click("Hint")
    expect tab.is_visible("One way through has the {orbit.name} ring at {lean}°.")
    tab.click("Add the {orbit.name} ring")
    tab.type("Lean of the {orbit.name} ring", "{lean}")
  }

  for i, (tile, piece) in solution(level).pieces {
    if i == solution(level).pieces.size - 1 { expect percents(tab) == ["100%", "100%"] }

    expect stars(tab) == "0 of 3 stars"
    tab.click("Hint")
    expect tab.is_visible("One way through has a {piece.name} on the starred tile.")
    player.watch_glide_to(tile)
    tab.click(css(".tool-{piece.name}"))
    player.tap(tile)
  }

  par = level.par else panic("a puzzle has a par")
  expect tab.has_text(css(".verdict"), "The bands meet at the fair in")
    and not tab.is_visible("Hint")
  expect tab.is_visible("{par} pieces used. Par is {par}. Helped by a hint.")
  expect stars(tab) == "2 of 3 stars"
  if level == :tryst {
    expect tab.is_visible("The bands meet at the fair in Thunder.")
  }
}

test "Halo's old save keeps its trail and stars, and its hint says to take a ring back" {
  set_time_limit(120s)
  design = `{"placed":[[61,"sea"]],"rings":[["inner",45]],"tilt":22,"camp":31}`
  tab = open_game(
    save: `{"level":"halo","designs":[["halo",` + design + `]],"fewest":[["halo",2]]}`
  )
  expect percents(tab) == ["100%"] and tab.is_visible("The circuit is unbroken.")
  for level in [Level.halo, :tryst, :sash, :reel] {
    expect stars_in_worlds(tab, level) == "{if level == :halo { 3 } else { 0 }} of 3 stars"
  }

  tab.click("Start over")
  tab.click("Add the outer ring")
  take_first_hint(tab)
  expect tab.has_text(css(".outlook .hint"), "Take a ring back first.")
  tab.click("Remove the outer ring")
  expect hint(tab) == ["One way through has the inner ring at 45°."]
}
