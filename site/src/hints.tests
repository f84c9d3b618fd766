import test_tabs { css, wait }
import ./player { open_game, open_level, planet }

with test_tabs

test "following the hints mends a world, one step for each" {
  tab = open_game()
  var player = open_level(tab, :halo)
  tab.click("Hint")
  expect tab.texts(css(".outlook .hint")) == ["One way through has the inner ring at 45°."]
  tab.click("Add the inner ring")
  tab.type("Lean of the inner ring", "45")
  expect tab.count(css(".outlook .hint")) == 0
  tab.click("Hint")
  expect tab.is_visible("One way through has a sea on the starred tile.")
  player.watch_glide_to(61)
  star = player.color_of(61)
  expect (star.r, star.g, star.b) == (0xff, 0xd4, 0x79)
  player.tap(61)
  expect tab.is_visible("The circuit is unbroken.") and not tab.is_visible("Hint")
}

test "a hint says when the player's other pieces are in the way" {
  tab = open_game()
  var player = open_level(tab, :kiln)
  for tile in [27, 46, 31, 28, 49] { player.tap(tile) }
  tab.click(css(".tool-mountain"))
  player.tap(44)
  tab.click("Hint")
  expect tab.has_text(css(".outlook"), "something else is in the way")
}

test "a hint says to take a ring back, and names the right one once that's done" {
  tab = open_game()
  _ = open_level(tab, :halo)
  tab.click("Add the outer ring")
  tab.click("Hint")
  expect tab.texts(css(".outlook .hint"))
    == ["Take a ring back first. One way through needs another, and you have none left."]
  tab.click("Remove the outer ring")
  expect tab.texts(css(".outlook .hint")) == ["One way through has the inner ring at 45°."]
  tab.click("Add the inner ring")
  expect tab.texts(css(".outlook .hint")) == ["One way through has the inner ring at 45°."]
}

test "so it does for a piece that has run out" {
  set_time_limit(120s)
  tab = open_game()
  var player = open_level(tab, :kiln)
  player.tap(27)
  tab.click(css(".tool-mountain"))
  for tile in [46, 31, 28, 49, 37, 34] { player.tap(tile) }
  tab.click("Hint")
  expect tab.texts(css(".outlook .hint"))
    == ["Take a mountain back first. The starred tile needs one, and you have none left."]
  tab.click("Undo")
  expect tab.texts(css(".outlook .hint")) == ["One way through has a mountain on the starred tile."]
}
