// The canvas with the planet on it, and the loop that redraws it.
import browser
import ../picture/camera { Frame }
import ../picture/landscape { Landscape }
import ../picture/scene { Scene }
import ../picture/shading { Veil }
import ../rules/globe { Tile }
import ../state/featured
import ../state/forecast
import ../state/game
import ../state/hints
import ../state/survey
import ../state/viewpoint
import ../state/walk
import ../state/year

// How quickly the picture catches up with a change, per second.
const change_rate = 6.0

pub view Stage() {
  <canvas
    id="planet"
    role="application"
    tabindex="0"
    aria-label="The planet. The arrows choose a tile, Enter uses the tool, and plus and minus zoom."
    on.keydown={press_key(event)}
    on.mount={await animate(element)}
    on.pointerdown={if event.button == 0 { viewpoint.press(event) }}
    on.pointermove={move(event)}
    on.pointerleave={if not event.touch { survey.point_at(none) }}
    on.pointerup={lift(event)}
    on.pointercancel={viewpoint.cancel(event)}
    on.wheel.prevent={viewpoint.zoom_by_wheel(event)}
  ></canvas>
}

fn press_key(event: KeyEvent) {
  if event.ctrl or event.meta or event.alt { return }
  match event.key {
    "ArrowLeft" => step_cursor(-1.0, 0.0)
    "ArrowRight" => step_cursor(1.0, 0.0)
    "ArrowUp" => step_cursor(0.0, 1.0)
    "ArrowDown" => step_cursor(0.0, -1.0)
    "Enter" | " " => if survey.pointed is some(tile) and not event.repeat { use_cursor(tile) }
    "+" | "=" | "-" => viewpoint.zoom_by_key(event)
    else => return
  }

  event.prevent_default()
}

// If the planet has turned away from the cursor, a key only brings the cursor back into view.
fn step_cursor(east: F64, north: F64) {
  if not viewpoint.destination().shows(survey.tile) { return recall_cursor() }
  move_cursor(globe.neighbor_toward(survey.tile, east, north))
}

fn use_cursor(tile: Tile) {
  if not viewpoint.destination().shows(tile) { return recall_cursor() }
  game.use_tool(tile)
}

fn recall_cursor() { move_cursor(viewpoint.destination().faced_tile()) }

fn move_cursor(tile: Tile) {
  survey.point_at(tile)
  viewpoint.glide_to(tile)
}

fn move(event: PointerEvent) {
  viewpoint.move(event)
  if not event.touch { survey.point_at(viewpoint.tile_under(event)) }
}

fn lift(event: PointerEvent) {
  if not viewpoint.lift(event) { return }
  tile = viewpoint.tile_under(event) else return
  survey.point_at(tile)
  game.use_tool(tile)
}

fn animate(canvas: HTMLCanvasElement) {
  pen = canvas.get_context("2d") else return
  veil = Veil()
  var landscape = copy survey.landscape
  var drawn: (Scene, Landscape)? = none
  var last_frame = await Window.next_frame()
  loop {
    now = await Window.next_frame()

    // A hidden tab gets no frames, so a long gap counts as a short one.
    seconds = min(now - last_frame, 500.0) / 1000.0
    last_frame = now
    frame = viewpoint.frame_of(F64(canvas.client_width), F64(canvas.client_height))
    walk.advance(seconds)
    if walk.is_out { viewpoint.follow(walk.followed_position()) }
    viewpoint.advance(frame, seconds)
    landscape.approach(survey.landscape, year.easing(change_rate, seconds))

    // With less motion asked for, most frames are the same as the last.
    scene = current_scene(frame, now / 1000.0)
    if drawn is some(last) and last.0 == scene and last.1 == landscape { continue }
    scene.draw(pen, veil, landscape)
    drawn = (scene, copy landscape)
  }
}

fn current_scene(frame: Frame, seconds: F64) -> Scene {
  Scene {
    frame,
    camera: viewpoint.camera,
    sky: game.world.sky,
    time: year.time,
    seconds: if year.is_calm { 0.0 } else { seconds },
    routes: forecast.routes,
    meeting: forecast.meeting,
    signs: featured.outlook.signs(),
    is_band_out: walk.is_out,
    lens: survey.lens,
    placed: game.world.placed.keys(),
    cursor: survey.pointed,
    starred: hints.tile,
  }
}
