// Start over, and the question that it asks in the player's own world.
import test_tabs { BrowserTab, css, wait }
import ./player { open_game, open_level, open_world, saved_world }
import ./rules/helpers { northern_belt }
import ./rules/levels { Level }
import ./rules/solutions { solution }
import ./rules/world { World }

with test_tabs

const question = "Clear your own world?"

type Exit = enter | escape | keep_it | reload

test "any answer but Clear it leaves the world, Undo and Redo as they were" {
  set_time_limit(120s)
  exit = each(Exit.all)
  tab = open_game()
  var player = open_level(tab, :sandbox)
  for tile in [27, 5, 26] { player.tap(tile) }
  tab.click("Undo")
  tab.click("Start over")
  expect tab.is_visible(question) and tab.is_focused("Keep it")
  match exit {
    :enter | :escape => tab.press(exit.name)
    :keep_it => tab.click("Keep it")
    :reload => tab.reload()
  }

  expect not tab.is_visible(question) and saved_world(tab).placed.keys() == [27, 5]
  if exit == :reload {
    expect tab.is_enabled("Start over") and tab.is_disabled("Redo")
    return
  }

  tab.click("Redo")
  expect saved_world(tab).placed.keys() == [27, 5, 26]
  for _ in 0..3 { tab.click("Undo") }
  expect saved_world(tab) == World(:sandbox) and tab.is_disabled("Undo")
}

test "Clear it puts everything back to the start, and one Undo takes that back" {
  set_time_limit(120s)
  tab = open_game()
  var player = open_level(tab, :sandbox)
  player.set_tilt(40)
  tab.click("Add the outer ring")
  player.tap(27)
  tab.click(css(".tool-camp"))
  player.tap(28)
  built = saved_world(tab)
  expect built.placed.keys() == [27] and built.camps.larks == 28
  tab.click("Start over")
  expect tab.is_visible("Its pieces, rings, tilt and camp all go back to the start.")
  tab.click("Clear it")
  expect not tab.is_visible(question) and saved_world(tab) == World(:sandbox)
  expect tab.is_visible("Tilt 24° · Sun 100%") and tab.count(css(".ring")) == 0
  tab.click("Undo")
  expect saved_world(tab) == built
  expect tab.is_visible("Tilt 40° · Sun 100%") and tab.is_visible("Lean of the outer ring")
}

test "in a puzzle, Start over asks nothing" {
  set_time_limit(120s)
  tab = open_game()
  for level in Level.all.filter(it => it != :sandbox) {
    var player = open_level(tab, level)
    player.tap(solution(level).pieces[0].0)  // On Dewdrop, that's tile 27.
    expect tab.has_text(css(".tally"), "1 piece used.")
    tab.click("Start over")
    expect not tab.is_visible(question) and tab.has_text(css(".tally"), "0 pieces used.")
  }
}

fn open_ringed_sandbox() -> BrowserTab {
  tab = open_game()
  _ = open_level(tab, :sandbox)
  tab.click("Add the outer ring")
  tab
}

test "the shortcuts wait for the answer, and a yes doesn't count for the next time" {
  tab = open_ringed_sandbox()
  tab.click("Start over")
  for key in ["ctrl+z", "w"] { tab.press(key) }
  expect tab.count(css("dialog")) == 1 and tab.count(css(".ring")) == 1
  tab.click("Clear it")
  tab.click("Undo")
  tab.click("Start over")
  expect tab.is_visible(question) and tab.count(css(".ring")) == 1
}

test "on a phone, a double press doesn't answer, though Clear it comes up under it" {
  tab = open_ringed_sandbox()
  tab.resize(360, 740)
  tab.scroll_by(css(".dock"), 0.0, 76.0)
  wait(1s)
  pressed = tab.bounding_box("Start over")
  tab.double_click("Start over")
  expect tab.bounding_box("Clear it").overlaps(pressed) and tab.count(css(".ring")) == 1
}

test "what another tab adds while the question is open comes back with one Undo" {
  set_time_limit(120s)
  (first, second) = (open_ringed_sandbox(), open_game())
  first.click("Start over")
  second.click("Add the inner ring")
  wait(1s)
  first.click("Clear it")
  wait(1s)
  expect second.count(css(".ring")) == 0
  first.click("Undo")
  expect first.count(css(".ring")) == 2
}

test "the nomads walk on under the question, and their greeting waits for the answer" {
  set_time_limit(120s)
  tab = open_world(northern_belt()).tab
  expect tab.is_visible("The circuit is unbroken.")
  tab.click("Set out")
  tab.click("Start over")
  wait(23s)
  expect tab.is_focused("Keep it") and not tab.is_visible("Home again")
  tab.press("enter")
  expect tab.is_visible("Home again")
}
