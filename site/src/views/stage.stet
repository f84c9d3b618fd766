// The canvas with the planet on it, and the loop that redraws it.
import browser
import ../picture/landscape { Landscape }
import ../picture/planet
import ../picture/shapes
import ../state/game
import ../state/viewpoint

pub view Stage() {
  <canvas
    id="planet"
    role="application"
    aria-label="The planet"
    on.mount={await animate(element)}
    on.pointerdown={if event.button == 0 { viewpoint.press(event) }}
    on.pointermove={viewpoint.move(event)}
    on.pointerup={_ = viewpoint.lift(event)}
    on.pointercancel={viewpoint.cancel(event)}
    on.wheel.prevent={viewpoint.zoom_by_wheel(event)}
  ></canvas>
}

fn animate(canvas: HTMLCanvasElement) {
  pen = canvas.get_context("2d") else return
  var last_frame = await Window.next_frame()
  loop {
    now = await Window.next_frame()

    // A hidden tab gets no frames, so a long gap counts as a short one.
    seconds = min(now - last_frame, 250.0) / 1000.0
    last_frame = now
    frame = viewpoint.frame_of(F64(canvas.client_width), F64(canvas.client_height))
    viewpoint.advance(frame, seconds)
    shapes.start_afresh(pen, frame.width, frame.height)
    planet.draw(
      pen,
      viewpoint.camera.projection(frame),
      Landscape.of(game.climate, 0),
      now / 1000.0,
    )
  }
}
