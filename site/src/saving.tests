// Choosing worlds, and coming back to them.
import test_tabs { BrowserTab, css, open_tab, wait }
import ./player { Player, open_game, open_level }

with test_tabs

fn stars(tab: BrowserTab) -> Text? { tab.attribute(css(".quest .stars"), "aria-label") }

fn tools(tab: BrowserTab) -> List<Text> { tab.texts(css(".tool > span:first-of-type")) }

test "each world keeps its own pieces, through a reload" {
  set_time_limit(120s)
  tab = open_game()
  var player = Player(tab)
  player.tap(27)
  player = open_level(tab, :kiln)
  expect tools(tab) == ["Sea", "Mountain", "Look"] and tab.is_disabled("Undo")
  tab.click(css(".tool-mountain"))
  player.tap(44)
  player.tap(58)
  player.tap(49)
  tab.click("Undo")
  tab.reload()
  expect tab.texts(css(".quest h2")) == ["Kiln"] and tab.is_visible("2 pieces used. Par is 2.")
  tab.click(css(".tool-mountain"))
  _ = open_level(tab, :dewdrop)
  expect tab.is_visible("1 piece used. Par is 2.")
  expect tab.attribute(css(".tool-sea"), "aria-pressed") == "true"
}

test "a piece that Redo brings back is saved" {
  set_time_limit(120s)
  tab = open_game()
  var player = Player(tab)
  player.tap(27)
  tab.click("Undo")
  tab.click("Redo")
  tab.reload()
  expect tab.is_visible("1 piece used. Par is 2.")
}

test "stars are earned by a circuit, rise with fewer pieces, and outlast Start over" {
  tab = open_game()
  var player = Player(tab)
  player.tap(103)
  player.tap(27)
  expect stars(tab) == "0 of 3 stars"
  player.tap(5)
  expect stars(tab) == "2 of 3 stars"
  player.tap(103)
  expect stars(tab) == "3 of 3 stars"
  tab.click("Start over")
  tab.reload()
  expect stars(tab) == "3 of 3 stars" and tab.is_visible("0 pieces used. Par is 2.")
}

test "two tabs share a world, and neither can undo the other's work" {
  set_time_limit(120s)
  (first, second) = (open_game(), open_game())
  var one = Player(first), other = Player(second)
  one.tap(27)
  wait(1s)
  other.tap(5)
  wait(1s)
  expect first.is_visible("The circuit is unbroken.") and first.is_disabled("Undo")
  _ = open_level(second, :kiln)
  wait(1s)
  expect first.texts(css(".quest h2")) == ["Dewdrop"]
    and first.is_visible("The circuit is unbroken.")
}

test "the game goes on when what's saved is damaged, or nothing can be saved" {
  tab = open_game()
  tab.store(:local, "progress", "\{\"level\": \"pluto\"}")
  tab.reload()
  tab.set_storage_full(true)
  var player = Player(tab)
  player.tap(27)
  player.tap(5)
  expect tab.is_visible("The circuit is unbroken.")
}
