// Hints, the question before a world's first, and the third star that a yes costs.
import json
import test_tabs { css, wait }
import ./player { Player, open_game, open_level, take_first_hint }
import ./rules/levels { Level }
import ./rules/progress { Progress }
import ./rules/solutions { solution }
import ./screen { gold, hint, percents, stars, stars_in_worlds, tally }

with test_tabs

const question = "Take a hint?"
const sea_hint = "One way through has a sea on the starred tile."

test "following the hints mends a world, one step for each" {
  tab = open_game()
  var player = open_level(tab, :halo)
  take_first_hint(tab)
  expect hint(tab) == ["One way through has the inner ring at 45°."]
  tab.click("Add the inner ring")
  tab.type("Lean of the inner ring", "45")
  expect hint(tab).is_empty()
  tab.click("Hint")
  expect tab.is_visible("One way through has a sea on the starred tile.")
  player.watch_glide_to(61)
  expect player.color_of(61) == gold
  player.tap(61)
  expect tab.is_visible("The circuit is unbroken.") and not tab.is_visible("Hint")
}

test "a hint says when the player's other pieces are in the way" {
  tab = open_game()
  var player = open_level(tab, :kiln)
  for tile in [27, 46, 31, 28, 49] { player.tap(tile) }
  tab.click(css(".tool-mountain"))
  player.tap(44)
  take_first_hint(tab)
  expect tab.has_text(css(".outlook"), "something else is in the way")
}

test "a hint says to take a ring back, and names the right one once that's done" {
  tab = open_game()
  _ = open_level(tab, :halo)
  tab.click("Add the outer ring")
  take_first_hint(tab)
  expect hint(tab)
    == ["Take a ring back first. One way through needs another, and you have none left."]
  tab.click("Remove the outer ring")
  expect hint(tab) == ["One way through has the inner ring at 45°."]
  tab.click("Add the inner ring")
  expect hint(tab) == ["One way through has the inner ring at 45°."]
}

test "so it does for a piece that has run out" {
  set_time_limit(120s)
  tab = open_game()
  var player = open_level(tab, :kiln)
  player.tap(27)
  tab.click(css(".tool-mountain"))
  for tile in [46, 31, 28, 49, 37, 34] { player.tap(tile) }
  take_first_hint(tab)
  expect hint(tab)
    == ["Take a mountain back first. The starred tile needs one, and you have none left."]
  tab.click("Undo")
  expect hint(tab) == ["One way through has a mountain on the starred tile."]
}

test "with two bands, the hints go on until there's a fair, and only that earns stars" {
  set_time_limit(120s)
  level = each(Level.tryst, :sash, :reel)
  tab = open_game()
  var player = open_level(tab, level)
  take_first_hint(tab)
  for (orbit, lean) in solution(level).rings {
    tab.click("Hint")
    expect tab.is_visible("One way through has the {orbit.name} ring at {lean}°.")
    tab.click("Add the {orbit.name} ring")
    tab.type("Lean of the {orbit.name} ring", "{lean}")
  }

  for i, (tile, piece) in solution(level).pieces {
    if i == solution(level).pieces.size - 1 { expect percents(tab) == ["100%", "100%"] }

    expect stars(tab) == "0 of 3 stars"
    tab.click("Hint")
    expect tab.is_visible("One way through has a {piece.name} on the starred tile.")
    player.watch_glide_to(tile)
    tab.click(css(".tool-{piece.name}"))
    player.tap(tile)
  }

  par = level.par else panic("a puzzle has a par")
  expect tab.has_text(css(".verdict"), "The bands meet at the fair in")
    and not tab.is_visible("Hint")
  expect tab.is_visible("{par} pieces used. Par is {par}. Helped by a hint.")
  expect stars(tab) == "2 of 3 stars"
  if level == :tryst {
    expect tab.is_visible("The bands meet at the fair in Thunder.")
  }
}

fn solve_kiln(edit player: Player) {
  player.tab.click(css(".tool-sea"))
  player.tap(27)
  player.tab.click(css(".tool-mountain"))
  player.tap(44)
}

fn open_helped_kiln() -> Player {
  var player = open_level(open_game(), :kiln)
  take_first_hint(player.tab)
  player.watch_glide_to(27)
  player
}

test "Keep trying, Escape and Enter show no hint, and change nothing" {
  set_time_limit(120s)
  tab = open_game()
  var player = open_level(tab, :kiln)
  before = tab.stored(:local, "progress")
  for answer in ["Keep trying", "escape", "enter"] {
    tab.click("Hint")
    expect tab.is_visible(question) and tab.is_visible("This world will have two stars at most.")
    expect hint(tab).is_empty()
    if answer == "Keep trying" { tab.click(answer) } else { tab.press(answer) }
    expect not tab.is_visible(question) and hint(tab).is_empty()
    expect tab.stored(:local, "progress") == before
  }

  solve_kiln(edit player)
  expect stars(tab) == "3 of 3 stars" and tally(tab) == ["2 pieces used. Par is 2."]
}

test "only the first hint asks, and par then earns two stars wherever they show" {
  set_time_limit(120s)
  var player = open_helped_kiln()
  tab = player.tab
  expect hint(tab) == [sea_hint] and player.color_of(27) == gold
  expect tab.is_disabled("Undo")
  player.tap(27)
  tab.click("Hint")
  expect not tab.is_visible(question)
  expect hint(tab) == ["One way through has a mountain on the starred tile."]
  player.watch_glide_to(44)
  expect player.color_of(44) == gold
  tab.click(css(".tool-mountain"))
  player.tap(44)
  expect tally(tab) == ["2 pieces used. Par is 2. Helped by a hint."]
  expect stars(tab) == "2 of 3 stars" and stars_in_worlds(tab, :kiln) == "2 of 3 stars"
  tab.click("Set out")
  wait(23s)
  expect stars(tab, within: "dialog") == "2 of 3 stars"
  expect tab.is_visible("You used 2 pieces. Par is 2. Helped by a hint.")
}

test "a world stays helped through a reload, Undo, Start over and a visit to another" {
  set_time_limit(120s)
  tab = open_helped_kiln().tab
  helped: List<Text> = ["0 pieces used. Par is 2. Helped by a hint."]
  tab.reload()
  expect tally(tab) == helped and stars(tab) == "0 of 3 stars"
  var player = Player(tab, level: :kiln)
  for button in ["Undo", "Start over"] {
    player.tap(191)
    expect tally(tab) == ["1 piece used. Par is 2. Helped by a hint."]
    tab.click(button)
    expect tally(tab) == helped
  }

  _ = open_level(tab, :candle)
  player = open_level(tab, :kiln)
  solve_kiln(edit player)
  expect stars(tab) == "2 of 3 stars"
}

test "a helped world has one star when it's far over par, and two from there down to par" {
  set_time_limit(120s)
  var player = open_helped_kiln()
  tab = player.tab
  for tile in [188, 189, 190, 191] { player.tap(tile) }
  solve_kiln(edit player)
  expect tally(tab) == ["6 pieces used. Par is 2. Helped by a hint."]
  expect stars(tab) == "1 of 3 stars"
  tab.click(css(".tool-sea"))
  for tile in [191, 188, 189, 190] {
    player.tap(tile)
    expect stars(tab) == "2 of 3 stars"
  }

  expect tally(tab) == ["2 pieces used. Par is 2. Helped by a hint."]
}

test "a hint on Kiln costs Candle nothing, and Dewdrop's hints are free" {
  set_time_limit(120s)
  tab = open_helped_kiln().tab
  var player = open_level(tab, :candle)
  tab.click("Hint")
  tab.click("Keep trying")
  for tile in [26, 119] { player.tap(tile) }
  expect stars(tab) == "3 of 3 stars" and tally(tab) == ["2 pieces used. Par is 2."]
  player = open_level(tab, :dewdrop)
  for tile in [27, 5] {
    tab.click("Hint")
    expect not tab.is_visible(question) and hint(tab) == [sea_hint]
    player.watch_glide_to(tile)
    player.tap(tile)
  }

  expect stars(tab) == "3 of 3 stars" and tally(tab) == ["2 pieces used. Par is 2."]
}

// Both worlds' first hint is a sea on 27.
test "Dewdrop's free hint doesn't follow the player to Kiln" {
  tab = open_game()
  tab.click("Hint")
  expect hint(tab) == [sea_hint]
  _ = open_level(tab, :kiln)
  expect hint(tab).is_empty() and tally(tab) == ["0 pieces used. Par is 2."]
}

test "Show me and the pin where two bands could meet are free" {
  set_time_limit(120s)
  tab = open_game()
  var player = open_level(tab, :tryst)
  for tile in [4, 87] { player.tap(tile) }
  tab.click("Show me")
  player.watch_glide_to(98)
  tab.click(css(".tool-village"))
  player.tap(98)
  expect stars(tab) == "3 of 3 stars" and tally(tab) == ["3 pieces used. Par is 3."]
}

test "a hint in one tab holds in another, and leaves its Undo alone" {
  set_time_limit(120s)
  first = open_level(open_game(), :kiln).tab
  second = open_game()
  var player = Player(second, level: :kiln)
  player.tap(191)
  wait(1s)
  take_first_hint(first)
  wait(1s)
  second.click("Undo")
  expect tally(second) == ["0 pieces used. Par is 2. Helped by a hint."]
  second.click("Hint")
  expect not second.is_visible(question) and hint(second) == [sea_hint]
  player.watch_glide_to(27)
  solve_kiln(edit player)
  wait(1s)
  expect stars(first) == "2 of 3 stars" and stars(second) == "2 of 3 stars"
}

test "it holds even in a tab that hasn't heard of it yet" {
  set_time_limit(120s)
  tab = open_game()
  var player = open_level(tab, :kiln)
  var theirs = json.decode<Progress>(tab.stored(:local, "progress") else "")
  theirs.record_hint(:kiln)
  tab.store(:local, "progress", json.encode(theirs), is_heard: false)
  solve_kiln(edit player)
  expect stars(tab) == "2 of 3 stars"
}

test "a yes costs nothing if another tab has solved the world meanwhile" {
  set_time_limit(120s)
  first = open_level(open_game(), :kiln).tab
  var player = Player(open_game(), level: :kiln)
  first.click("Hint")
  solve_kiln(edit player)
  wait(1s)
  first.click("Show the hint")
  expect hint(first).is_empty() and tally(first) == ["2 pieces used. Par is 2."]
  expect stars(first) == "3 of 3 stars"
}

test "a hint costs the star even when nothing can be saved" {
  set_time_limit(120s)
  tab = open_game()
  var player = open_level(tab, :kiln)
  tab.set_storage_full(true)
  take_first_hint(tab)
  player.watch_glide_to(27)
  solve_kiln(edit player)
  expect stars(tab) == "2 of 3 stars"
}

test "three stars from before a hint are kept, but a solution after it earns two" {
  set_time_limit(120s)
  tab = open_game()
  var player = open_level(tab, :kiln)
  solve_kiln(edit player)
  tab.click("Start over")
  tab.click("Hint")
  expect tab.is_visible("You keep your three stars here, but a new solution will earn two at most.")
  tab.click("Show the hint")
  player.watch_glide_to(27)
  solve_kiln(edit player)
  tab.reload()
  expect stars(tab) == "3 of 3 stars" and stars_in_worlds(tab, :kiln) == "3 of 3 stars"
  tab.click("Set out")
  wait(23s)
  expect stars(tab, within: "dialog") == "2 of 3 stars"
  expect tab.is_visible("You used 2 pieces. Par is 2. Helped by a hint.")
}
