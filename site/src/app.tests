import test_tabs { css, open_tab, wait }

with test_tabs

test "the planet is drawn, and turns under the hand" {
  tab = open_tab("/")
  tab.resize(1280, 800)
  tab.set_frame_rate(5)
  wait(1s)
  planet = css("#planet")
  before = tab.color_at(planet, 640.0, 352.0)
  expect before.a == 255
  tab.point_at(planet, 640.0, 352.0)
  tab.pointer_down()
  tab.point_at(planet, 800.0, 352.0)
  wait(1s)
  tab.pointer_up()
  expect tab.color_at(planet, 640.0, 352.0) != before
}
