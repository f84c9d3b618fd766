// What the page tests share: a window of a known size, and a way to point at a tile.
import test_tabs { BrowserTab, css, open_blank_tab, wait }

pub const planet = "#planet"

// The seasons are paused, as they are for anyone who asks for less motion.
pub fn open_game(is_calm: Bool = true) -> BrowserTab {
  tab = open_blank_tab()
  tab.resize(1280, 800)
  tab.set_frame_rate(2)
  tab.set_reduced_motion(is_calm)
  tab.visit("/")
  wait(1s)
  tab
}
