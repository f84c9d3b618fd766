// Reading the climate, from the tile's card and through the lenses.
import test_tabs { BrowserTab, css }
import ./player { Player, open_game, open_level }
import ./rules/globe
import ./rules/helpers { climate_in, forecast_in, tile_near }
import ./rules/levels { Level }
import ./rules/outlook { percent_done }
import ./rules/trail { obstacle }
import ./rules/world { World }
import ./screen { percents }
import ./views/wording

with test_tabs

fn card(tab: BrowserTab) -> List<Text> { tab.texts(css(".tile h3, .tile dd, .tile figcaption")) }

// With no tilt, the equator gets 116 hours in each season. That's 2,784 in all, and 30 degrees.
test "the card gives a tile's sunlight, water and warmth, and follows each change" {
  set_time_limit(120s)
  tab = open_game()
  var player = open_level(tab, :sandbox)
  tile = tile_near(0.0)
  beside = globe.neighbors(tile)
  player.set_tilt(0)
  player.point_at(tile)
  expect card(tab) == [
    "Desert",
    "2,784 hours a year, hot",
    "Out of reach",
    "30°, too dry to graze",
    "Mild for 0 of the year's 24 seasons",
  ]
  player.tap(beside[0])
  tab.click(css(".tool-mountain"))
  player.tap(beside[1])
  player.point_at(tile)
  expect card(tab)[..4] == ["Palm grove", "2,784 hours a year, hot", "Next to it", "25°, too hot"]
  player.tap(beside[2])
  player.point_at(tile)
  expect card(tab)[3..] == ["20°, good for the nomads", "Mild for 24 of the year's 24 seasons"]
  expect tab.count(css(".tile circle.mild")) == 24
  expect tab.attribute(css(".tile circle:last-of-type"), "cy") == "27"
}

// No claim covers what the page passes to the rules, or which of their answers it shows.
test "each world shows its own climate and progress, in the season that's chosen" {
  set_time_limit(120s)
  tab = open_game()
  for level in Level.all.reversed() {
    _ = open_level(tab, level)
    world = World(level)
    camp = climate_in(world).at(world.camps.larks)
    expected = forecast_in(world).routes.list().map(it => percent_done(it, it.trail.camp()))
    expect percents(tab) == expected.map(percent => "{percent}%")
    expect card(tab)[1].starts_with("{camp.yearly_hours.with_commas()} hours a year")
    for season in [7, 19] {
      tab.type("Season", "{season}")
      warmth = wording.degrees(camp.temperatures[season])
      expect card(tab)[3] == "{warmth}, {wording.welcome(obstacle(camp, season))}"
    }
  }
}

// Tile 12 is at 57 degrees north. Dewdrop gives it about 1,500 hours, a mild summer and a cold
// winter.
test "the lenses color a tile by its warmth in the season, and by its year's sunlight" {
  tab = open_game()
  var player = Player(tab)
  tab.click("Warmth")
  tab.type("Season", "7")
  summer = player.color_of(12)
  tab.type("Season", "19")
  winter = player.color_of(12)
  expect summer.g > summer.r + 50 and summer.g > summer.b + 50 and winter.b > winter.g
  tab.click(css(".segmented button", text: "Sunlight"))
  cold_zone = player.color_of(12)
  expect (cold_zone.r - 0x8f).abs() < 8 and (cold_zone.b - 0xc0).abs() < 8
}
