// What the page tests read from the screen.
import test_tabs { BrowserTab, TestColor, css }
import vectors { vec2 }
import ./picture/camera { facing }
import ./picture/polar
import ./player { saved_world }
import ./rules/globe { Tile }
import ./rules/levels { Level }
import ./rules/sphere

// The Larks' trail and a hint's star are gold, and the Herons' trail and cloaks are pale blue.
pub const gold = opaque(0xffd479)
pub const pale_blue = opaque(0x9be7ff)
pub const red_cloak = opaque(0xe2533f)
pub const maypole_top = opaque(0xff7ac8)

// These are at the center of a sign, and of the pin where a village is wanted.
pub const drop = opaque(0x6cc6f2)
pub const sun = opaque(0xffab5e)
pub const snowflake = opaque(0xbfe3ff)
pub const bar = opaque(0xffffff)
pub const house = opaque(0xfff0d6)

fn opaque(code: Int) -> TestColor {
  TestColor { r: code / 0x10000, g: code / 0x100 % 0x100, b: code % 0x100, a: 255 }
}

// The stars in the panel, or in another part of the page, such as "dialog".
pub fn stars(tab: BrowserTab, within: Str = ".quest") -> Text? {
  tab.attribute(css("{within} .stars"), "aria-label")
}

pub fn stars_in_worlds(tab: BrowserTab, level: Level) -> Text? {
  tab.click("Worlds")
  shown = stars(tab, within: "dialog button[aria-label=\"{level.title}\"]")
  tab.click("Close")
  shown
}

// How far each band has got.
pub fn percents(tab: BrowserTab) -> List<Text> { tab.texts(css(".progress strong")) }

pub fn band_buttons(tab: BrowserTab) -> List<Text> { tab.texts(css(".bands button")) }

// The panel's sentence, after the name of any band whose circuit is broken.
pub fn verdict(tab: BrowserTab) -> List<Text> { tab.texts(css(".whose, .verdict")) }

pub fn verdict_and_advice(tab: BrowserTab) -> List<Text> { tab.texts(css(".verdict, .advice")) }

pub fn hint(tab: BrowserTab) -> List<Text> { tab.texts(css(".outlook .hint")) }

pub fn tally(tab: BrowserTab) -> List<Text> { tab.texts(css(".tally p")) }

// The tile that the planet is turned to, which is read from the overview's dotted circle.
pub fn faced_tile(tab: BrowserTab) -> Tile {
  [x, y] = ["cx", "cy"].map(name => {
    tab.attribute(css(".overview figure:first-child .gaze"), name)?.to_float() else panic("no gaze")
  }) else panic("no place")

  camp = saved_world(tab).camps.larks
  globe.tiles.min_by(tile => {
    camera = facing(globe.center(tile))
    (polar.flatten(sphere.point_at(camera.latitude, camera.longitude), camp) - vec2(x, y)).length()
  }) else panic("no tiles")
}
