// The shortcuts, and playing on the planet with the keys alone.
import test_tabs { BrowserTab, css, wait }
import ./player { open_game, open_level, planet, saved_world }
import ./rules/globe
import ./rules/world { World }
import ./screen { faced_tile, hint }

with test_tabs

// This takes the cursor from the camp to the far side of the world.
fn go_far_east(tab: BrowserTab) {
  tab.focus(css(planet))
  for _ in 0..11 { tab.press("right") }
  wait(1s)
}

test "a piece can be placed and undone with the keys alone" {
  tab = open_game()
  tab.focus(css(planet))
  tab.press("enter")
  expect tab.is_disabled("Undo")
  tab.press("up")
  expect tab.texts(css(".tile header p")) == ["42° N"]
  tab.press("enter")
  expect tab.texts(css(".tile h3")) == ["Sea"]
  tab.press("ctrl+z")
  expect tab.texts(css(".tile h3")) == ["Forest"]
}

test "the shortcuts step through the seasons, and only choose tools that the level has" {
  tab = open_game()
  tab.press(",")
  expect tab.is_visible("Season 24 of 24")
  tab.press(".")
  expect tab.is_visible("Season 1 of 24")
  tab.press("2")
  expect tab.attribute(css(".tool-sea"), "aria-pressed") == "true"
  tab.press("5")
  expect tab.attribute(css(".tool-look"), "aria-pressed") == "true"
  tab.press("?")
  expect tab.is_visible("The nomads")
  tab.press("escape")
  expect not tab.is_visible("The nomads")
}

test "in a new world, Enter digs no sea on the far side, where the last one's cursor was" {
  tab = open_game()
  go_far_east(tab)
  _ = open_level(tab, :kiln)
  tab.press_in(css(planet), "enter")
  expect tab.is_visible("0 pieces used. Par is 2.")
}

test "after a hint turns the planet, the first arrow chooses the starred tile" {
  tab = open_game()
  tab.click("Hint")
  wait(1s)
  tab.press_in(css(planet), "right")
  tab.press("enter")
  expect tab.is_visible("1 piece used. Par is 2.") and hint(tab).is_empty()
}

test "arrows that outrun the planet's turning still go a tile each" {
  tab = open_game(is_calm: false)
  var tile = World(:dewdrop).camps.larks
  for _ in 0..11 { tile = globe.neighbor_toward(tile, 1.0, 0.0) }
  go_far_east(tab)
  tab.press("enter")
  expect saved_world(tab).placed.keys() == [tile]
}

type Turn = new_world | show_me | overview | finger | nomads

fn turn_planet(tab: BrowserTab, turn: Turn) {
  match turn {
    :new_world => _ = open_level(tab, :sandbox)
    :show_me => tab.click("Show me")
    :overview => tab.click(css(".overview polygon:nth-of-type(32)"))
    :nomads => tab.click("Set out")
    :finger => {
      tab.finger_down(css(planet), 340.0, 352.0)
      tab.finger_move(css(planet), 940.0, 352.0)
      wait(300ms)
      tab.finger_up()
    }
  }

  wait(1s)
}

test "however the planet is turned from the cursor, the keys place a piece where it now faces" {
  set_time_limit(120s)
  (turn, first_key) = (each(Turn.all), each("enter", "left"))
  tab = open_game()
  go_far_east(tab)
  turn_planet(tab, turn)
  faced = faced_tile(tab)
  tab.press_in(css(planet), first_key)
  expect saved_world(tab).placed.size == 0
  tab.press("enter")
  expect saved_world(tab).placed.keys() == [faced]
}

// Only the planet is opaque, and its rim starts 264 pixels right of its middle.
test "plus and minus zoom, as the wheel does" {
  tab = open_game()
  _ = open_level(tab, :sandbox)
  for (key, is_covered) in [("+", true), ("-", false), ("=", true)] {
    tab.press_in(css(planet), key)
    wait(1s)
    expect (tab.color_at(css(planet), 640.0 + 290.0, 352.0).a == 255) == is_covered
  }
}

test "L goes through the lenses, and each map has its key" {
  tab = open_game()
  lenses: List<(Text, List<Text>)> = [
    ("Warmth", ["Cold", "8° to 22°", "Hot"]),
    ("Sunlight", ["Frozen", "Cold", "Cool", "Warm", "Hot"]),
    ("Land", []),
  ]
  for (lens, key) in lenses {
    tab.press("l")
    expect tab.texts(css(".segmented [aria-pressed=true]")) == [lens]
    expect tab.texts(css(".key span")) == key
  }
}

test "P plays the seasons, and then pauses them" {
  tab = open_game()
  for _ in 0..2 {
    tab.press("p")
    wait(4s)
    expect tab.is_visible("Soft Rain")
  }
}
