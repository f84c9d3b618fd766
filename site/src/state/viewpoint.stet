// Where the player is looking, and the gestures that change it.
import vectors { vec2 }
import extra/gestures
import ../picture/camera { Camera, Frame, Pixel, facing, opening_view }
import ../rules/globe { Tile }
import ../rules/sphere { Point }
import ./featured
import ./game
import ./year

// How quickly a flicked globe slows, and a glide closes on its goal, per second.
const friction = 3.5
const glide_rate = 4.0

pub var camera = opening_view(featured.route.trail)

var pointers = gestures.Pointers.new()
var flick = gestures.Flick.new()

// Speeds are in pixels a second.
var coasting: Pixel = vec2(0.0, 0.0)
const spinning_speed = 100.0
var was_spinning = false

// Where the camera is gliding to, until a hand takes the globe.
var goal: Camera? = none

var is_following = false

task face_each_new_world {
  restart on game.level

  @camera = opening_view(featured.route.trail)
  let_go()
}

fn let_go() {
  @goal = none
  @is_following = false
  @coasting = vec2(0.0, 0.0)
}

pub fn start_following() {
  glide_to(featured.route.trail.camp())
  @is_following = true
}

// Keeps the nomads in view, unless the player has chosen to look elsewhere.
pub fn follow(nomads: Point) {
  if @is_following { @goal = facing(nomads) }
}

pub fn glide_to(tile: Tile) {
  let_go()
  @goal = facing(globe.center(tile))
}

// Brings two tiles into view, or the first if they're too far apart for that.
pub fn glide_to_both(first: Tile, second: Tile) {
  let_go()
  @goal = facing(sphere.between(globe.center(first), globe.center(second), 0.5))
  if not destination().shows(first) or not destination().shows(second) { glide_to(first) }
}

// Where the camera will be once its glide is over. The keys go by this, since they can outrun it.
pub fn destination() -> Camera { Camera { ..(@goal else @camera), zoom: @camera.zoom } }

// The axis is drawn at half its tilt, which shows the lean and keeps east to the right.
pub fn frame_of(width: F64, height: F64) -> Frame {
  Frame { width, height, roll: F64(game.world.sky.tilt) / 2.0 }
}

pub fn tile_under(event: PointerEvent) -> Tile? {
  @camera.projection(frame_of(event.width, event.height)).tile_under(vec2(event.x, event.y))
}

pub fn press(event: PointerEvent) {
  @pointers.press(event)
  @flick = gestures.Flick.new()
  @was_spinning = @coasting.length() > spinning_speed
  let_go()
}

pub fn move(event: PointerEvent) {
  motion = @pointers.move(event) else return
  @camera.drag(frame_of(event.width, event.height), vec2(motion.dx, motion.dy))
  @camera.zoom_by(motion.scale)
  @flick.add(motion, event.time_stamp)
}

// Returns whether the gesture was a tap. One that only catches a spinning globe doesn't count.
pub fn lift(event: PointerEvent) -> Bool {
  is_tap = @pointers.lift(event)
  if not is_tap and @flick.speed(event.time_stamp) is some((across, down)) {
    @coasting = vec2(across, down) * 1000.0
  }

  is_tap and not @was_spinning
}

pub fn cancel(event: PointerEvent) { @pointers.cancel(event) }

pub fn zoom_by_wheel(event: PointerEvent) {
  @camera.zoom_by(gestures.wheel(event, always_zooms: true).scale)
}

// The frame's size only matters to the arrows, which don't come here.
pub fn zoom_by_key(event: KeyEvent) {
  if gestures.key(event, 0.0, 0.0) is some(motion) { @camera.zoom_by(motion.scale) }
}

pub fn advance(frame: Frame, seconds: F64) {
  if @goal is some(goal) { @camera.approach(goal, year.easing(glide_rate, seconds)) }

  if @coasting.length() < 2.0 { return }
  @camera.drag(frame, @coasting * seconds)
  @coasting = @coasting * (-friction * seconds).exp()
}
