// Choosing worlds, and coming back to them.
import test_tabs { BrowserTab, css, wait }
import ./player { Player, open_game, open_level, save_of, saved_world, take_first_hint }
import ./rules/globe { Tile }
import ./rules/helpers { world_with }
import ./rules/levels { Level, starting_camps }
import ./rules/world { Piece, World }
import ./screen { hint, percents, stars, stars_in_worlds, tally, verdict }

with test_tabs

fn tools(tab: BrowserTab) -> List<Text> { tab.texts(css(".tool > span:first-of-type")) }

test "each world keeps its own pieces, through a reload" {
  set_time_limit(120s)
  tab = open_game()
  var player = Player(tab)
  player.tap(27)
  player = open_level(tab, :kiln)
  expect tools(tab) == ["Sea", "Mountain", "Look"] and tab.is_disabled("Undo")
  tab.click(css(".tool-mountain"))
  player.tap(44)
  player.tap(58)
  player.tap(49)
  tab.click("Undo")
  tab.reload()
  expect tab.texts(css(".quest h2")) == ["Kiln"] and tab.is_visible("2 pieces used. Par is 2.")
  tab.click(css(".tool-mountain"))
  _ = open_level(tab, :dewdrop)
  expect tab.is_visible("1 piece used. Par is 2.")
  expect tab.attribute(css(".tool-sea"), "aria-pressed") == "true"
}

test "a piece that Redo brings back is saved" {
  set_time_limit(120s)
  tab = open_game()
  var player = Player(tab)
  player.tap(27)
  tab.click("Undo")
  tab.click("Redo")
  tab.reload()
  expect tab.is_visible("1 piece used. Par is 2.")
}

test "stars are earned by a circuit, rise with fewer pieces, and outlast Start over" {
  tab = open_game()
  var player = Player(tab)
  player.tap(103)
  player.tap(27)
  expect stars(tab) == "0 of 3 stars"
  player.tap(5)
  expect stars(tab) == "2 of 3 stars"
  player.tap(103)
  expect stars(tab) == "3 of 3 stars"
  tab.click("Start over")
  tab.reload()
  expect stars(tab) == "3 of 3 stars" and tab.is_visible("0 pieces used. Par is 2.")
}

test "two tabs share a world, and neither can undo the other's work" {
  set_time_limit(120s)
  (first, second) = (open_game(), open_game())
  var one = Player(first), other = Player(second)
  one.tap(27)
  wait(1s)
  other.tap(5)
  wait(1s)
  expect first.is_visible("The circuit is unbroken.") and first.is_disabled("Undo")
  _ = open_level(second, :kiln)
  wait(1s)
  expect first.texts(css(".quest h2")) == ["Dewdrop"]
    and first.is_visible("The circuit is unbroken.")
}

test "a move stands if it comes upon a save that its tab hasn't heard of, but can't be undone" {
  tab = open_game()
  var player = Player(tab)
  player.tap(27)
  tab.store(:local, "progress", save_of(world_with(:dewdrop, seas: [27, 103])), is_heard: false)
  player.tap(5)
  expect saved_world(tab).placed.keys() == [27, 5] and tally(tab) == ["2 pieces used. Par is 2."]
  expect verdict(tab) == ["The circuit is unbroken."] and tab.is_disabled("Undo")
}

test "the game goes on when what's saved is damaged, or nothing can be saved" {
  tab = open_game(save: `{"level": "pluto"}`)
  tab.set_storage_full(true)
  var player = Player(tab)
  player.tap(27)
  player.tap(5)
  expect tab.is_visible("The circuit is unbroken.")
}

const notice = "Your saved worlds couldn't be read, so the game has started afresh."

test "a save that can't be read is announced, and the game is played under the notice" {
  set_time_limit(120s)
  tab = open_game(save: `{"level": "pluto"}`)
  expect tab.texts(css(".quest h2")) == ["Dewdrop"] and tab.is_visible(notice)
  expect not tab.bounding_box(css(".toast")).overlaps(tab.bounding_box(css(".dock")))
  wait(1m)
  var player = Player(tab)
  player.tap(27)

  // Each of these is refused in a notice of its own.
  for _ in 0..4 { player.tap(starting_camps(:dewdrop).larks) }
  expect tab.is_visible(notice)
  tab.reload()
  expect tab.is_visible("1 piece used. Par is 2.") and not tab.is_visible(notice)
}

test "however the save is damaged, the notice shows once, until it's dismissed" {
  set_time_limit(120s)
  tab = open_game(
    save: each(
      "",
      "null",
      `{"level": "kiln", "desi`,
      `{"designs": [["kiln", {"placed": [[192, "sea"]], "rings": [], "tilt": 16, "camp": 52}]]}`,
    )
  )
  _ = open_level(tab, :halo)
  expect tab.is_visible(notice) and tab.count(css(".toast")) == 1
  tab.click("Dismiss")
  tab.click("Add the inner ring")
  wait(1s)
  expect not tab.is_visible(notice)
}

test "there's no notice on a first visit, or for a save that can be read" {
  expect not open_game().is_visible(notice)
  for text in ["\{}", `{"level": "kiln"}`] { expect not open_game(save: text).is_visible(notice) }
}

test "a save that's damaged while the page is open loses nothing, so there's no notice" {
  tab = open_game(save: `{"fewest": [["dewdrop", 2]]}`)
  tab.store(:local, "progress", `{"level": "pluto"}`)
  wait(1s)
  expect stars(tab) == "3 of 3 stars" and not tab.is_visible(notice)
  tab.click("Remove the inner ring")
  tab.reload()
  expect stars(tab) == "3 of 3 stars" and not tab.is_visible(notice)
}

test "a ring's lean is saved when it's the last move, with the stars that it earned" {
  set_time_limit(120s)
  tab = open_game()
  var player = open_level(tab, :halo)
  player.tap(61)
  tab.click("Add the inner ring")
  tab.type("Lean of the inner ring", "45")
  tab.reload()
  expect tab.value("Lean of the inner ring") == "45" and tab.is_visible("The circuit is unbroken.")
  expect stars(tab) == "3 of 3 stars"
}

test "the tilt is saved when it's the only move" {
  tab = open_game()
  var player = open_level(tab, :sandbox)
  player.set_tilt(40)
  tab.reload()
  expect tab.is_visible("Tilt 40° · Sun 100%")
}

// A later move would save an earlier one too, so these two read what's stored after each.
test "each move on the land is saved at once" {
  set_time_limit(120s)
  tab = open_game()
  var player = open_level(tab, :sandbox), world = World(:sandbox)
  expect saved_world(tab) == world
  for (tile, piece) in [(27, Piece.sea), (5, :mountain), (26, :village)] {
    tab.click(css(".tool-{piece.name}"))
    player.tap(Tile(tile))
    world.place(Tile(tile), piece)
    expect saved_world(tab) == world
  }

  player.tap(26)
  world.clear(26)
  expect saved_world(tab) == world
  tab.click(css(".tool-camp"))
  player.tap(28)
  world.pitch_camp(:larks, 28)
  expect saved_world(tab) == world
}

test "so is each change to a ring, and Start over, Undo and Redo" {
  tab = open_game()
  var world = World(:dewdrop)
  tab.click("Remove the inner ring")
  world.remove_ring(:inner)
  expect saved_world(tab) == world
  tab.click("Add the outer ring")
  world.set_ring(:outer, 0)
  expect saved_world(tab) == world
  tab.type("Lean of the outer ring", "-35")
  world.set_ring(:outer, -35)
  expect saved_world(tab) == world
  tab.click("Start over")
  expect saved_world(tab) == World(:dewdrop)
  tab.click("Undo")
  expect saved_world(tab) == world
  tab.click("Redo")
  expect saved_world(tab) == World(:dewdrop)
}

test "Halo's old save keeps its trail and stars, and its hint says to take a ring back" {
  set_time_limit(120s)
  design = `{"placed":[[61,"sea"]],"rings":[["inner",45]],"tilt":22,"camp":31}`
  tab = open_game(
    save: `{"level":"halo","designs":[["halo",` + design + `]],"fewest":[["halo",2]]}`
  )
  expect percents(tab) == ["100%"] and tab.is_visible("The circuit is unbroken.")
  for level in [Level.halo, :tryst, :sash, :reel] {
    expect stars_in_worlds(tab, level) == "{if level == :halo { 3 } else { 0 }} of 3 stars"
  }

  tab.click("Start over")
  tab.click("Add the outer ring")
  take_first_hint(tab)
  expect tab.has_text(css(".outlook .hint"), "Take a ring back first.")
  tab.click("Remove the outer ring")
  expect hint(tab) == ["One way through has the inner ring at 45°."]
}
