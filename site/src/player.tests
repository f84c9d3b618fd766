// What the page tests share: a window of a known size, and ways to point at a tile.
import json
import test_tabs { BrowserTab, css, open_blank_tab, wait }
import vectors { vec2 }
import ./picture/camera { Camera, Frame, Pixel, facing, opening_view }
import ./rules/globe { Tile }
import ./rules/levels { Level }
import ./rules/helpers { forecast_in }
import ./rules/progress { Progress }
import ./rules/sphere
import ./rules/world { World }

pub const planet = "#planet"

// Every test opens the page here. With no `save`, it finds whatever another tab has left. The
// seasons are paused, as they are for anyone who asks for less motion.
pub fn open_game(save: Text? = none, is_phone: Bool = false, is_calm: Bool = true) -> BrowserTab {
  tab = open_blank_tab()
  if is_phone {
    tab.add_touch_screen()
    tab.resize(390, 844)
  } else {
    tab.resize(1280, 800)
  }

  tab.set_frame_rate(2)
  tab.set_reduced_motion(is_calm)
  if save is not none { tab.store(:local, "progress", save) }
  tab.visit("/")
  wait(1s)
  tab
}

// What the game saves for a player who has built just this world, with any stars that it earns.
pub fn save_of(world: World) -> Text {
  var progress = Progress {}
  progress.record(world, forecast_in(world).is_solved())
  json.encode(progress)
}

pub fn open_world(world: World) -> Player {
  Player.looking_at(open_game(save: save_of(world)), world)
}

pub fn open_level(tab: BrowserTab, level: Level) -> Player {
  tab.click("Worlds")
  tab.click(css("dialog button[aria-label=\"{level.title}\"]"))
  Player(tab, level: level)
}

// The first hint on any world but Dewdrop has to be agreed to.
pub fn take_first_hint(tab: BrowserTab) {
  tab.click("Hint")
  tab.click("Show the hint")
}

pub fn saved_world(tab: BrowserTab) -> World {
  saved = json.decode<Progress>(tab.stored(:local, "progress") else "\{}")
  saved.world(saved.level)
}

// All that the player can see of the game, and all that's kept of it.
pub fn state(tab: BrowserTab) -> (Text, Text?) { (tab.screen(), tab.stored(:local, "progress")) }

// Follows the page's camera, so that a test knows where each tile is drawn.
pub type Player { pub readonly tab: BrowserTab, camera: Camera, frame: Frame }

// The level must have just been opened.
pub fn Player.new(tab: BrowserTab, level: Level = :dewdrop) -> Player {
  Player.looking_at(tab, World(level))
}

fn Player.looking_at(tab: BrowserTab, world: World) -> Player {
  forecast = forecast_in(world)
  route = forecast.routes.of(forecast.featured_band(:larks))
  frame = Frame { width: 1280.0, height: 800.0, roll: F64(world.sky.tilt) / 2.0 }
  Player { tab, camera: opening_view(route.trail), frame }
}

// Drags the globe round until the tile is well in view, and returns where it is.
pub fn Player.find(edit self, tile: Tile) -> Pixel {
  loop {
    projection = @camera.projection(@frame)
    pixel = projection.pixel(globe.center(tile))
    if projection.nearness(globe.center(tile)) > 0.5 { return pixel }
    @drag(projection.middle, (projection.middle - pixel).normalize_or_zero() * 160.0)
  }
}

pub fn Player.point_at(edit self, tile: Tile) {
  pixel = @find(tile)
  @tab.point_at(css(planet), pixel.x, pixel.y)
}

pub fn Player.tap(edit self, tile: Tile) {
  @point_at(tile)
  @tab.pointer_down()
  @tab.pointer_up()
}

pub fn Player.set_tilt(edit self, tilt: Int) {
  @tab.type(css("label.slider input"), "{tilt}")
  @frame.roll = F64(tilt) / 2.0
}

pub fn Player.zoom_right_in(edit self) {
  for _ in 0..4 { @tab.scroll_by(css(planet), 0.0, -2000.0) }
  @camera.zoom = 2.0
}

// Keeps up with a camera that the page has sent to a tile.
pub fn Player.watch_glide_to(edit self, tile: Tile) {
  wait(1s)
  @camera = Camera { ..facing(globe.center(tile)), zoom: @camera.zoom }
}

pub fn Player.watch_glide_between(edit self, first: Tile, second: Tile) {
  wait(1s)
  @camera = facing(sphere.between(globe.center(first), globe.center(second), 0.5))
}

// The hand rests before it lets go, so the globe doesn't coast.
fn Player.drag(edit self, from: Pixel, by: Pixel) {
  moved = vec2(by.x.round(), by.y.round())
  @tab.point_at(css(planet), from.x, from.y)
  @tab.pointer_down()
  @tab.point_at(css(planet), from.x + moved.x, from.y + moved.y)
  wait(300ms)
  @tab.pointer_up()
  @camera.drag(@frame, moved)
}

// The color in the middle of a tile, or so many pixels from it, once the picture has caught up.
pub fn Player.color_of(
  edit self,
  tile: Tile,
  right: F64 = 0.0,
  up: F64 = 0.0,
) -> test_tabs.TestColor {
  pixel = @find(tile)
  wait(1s)
  @tab.color_at(css(planet), pixel.x + right, pixel.y - up)
}
