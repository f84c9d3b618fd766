// A slider that a finger can scroll the page from. The browser moves a slider as soon as a finger
// lands on it, so that value is held back until the finger lifts or goes sideways.
import browser
import ../state/presses

// A finger that has gone no further than this, in pixels, may still be a tap.
const tap_slack = 15.0

type Heading = unclear | sideways | up_or_down

// A finger that hasn't set the slider yet. `held` is where the browser has put the thumb.
data Finger { landed_x: F64, landed_y: F64, heading: Heading = :unclear, held: Int? = none }

// `on.slide` hears each new value, and `on.settle` the end of a drag or a tap.
pub view Slider(at: Int, on.slide: Int, on.settle, ...input) {
  var field: HTMLInputElement? = none
  var finger: Finger? = none

  fn land(event: PointerEvent) {
    @finger = if event.touch or event.pen {
      Finger { landed_x: event.client_x, landed_y: event.client_y }
    } else {
      none
    }
  }

  // The browser takes a swipe for a drag if it sets off with a hook, so this is stricter.
  fn move(event: PointerEvent) {
    edit moving = @finger else return
    if moving.heading == :up_or_down { return }
    across = (event.client_x - moving.landed_x).abs()
    down = (event.client_y - moving.landed_y).abs()
    moving.heading = if across > 2.0 * down { :sideways } else { :unclear }
    if down > max(across, tap_slack) { give_way() }
  }

  fn hear(wanted: Int) {
    if presses.is_stray_down { return put_thumb_back() }
    if edit @finger is some(waiting) {
      match waiting.heading {
        :unclear => waiting.held = wanted
        :up_or_down => put_thumb_back()
        :sideways => @finger = none
      }
    }

    if @finger is none { on.slide(wanted) }
  }

  fn lift() {
    wanted = @finger.take()?.held else return
    on.slide(wanted)
    on.settle()
  }

  // Leaves the rest of this touch to scroll the page.
  fn give_way() {
    swiping = @finger else return
    @finger = Finger { ..swiping, heading: :up_or_down, held: none }
    put_thumb_back()
  }

  fn put_thumb_back() {
    if @field is some(field) { field.value = "{at}" }
  }

  <input
    type="range"
    value={at}
    on.mount={@field = element}
    on.pointerdown={land(event)}
    on.pointermove={move(event)}
    on.pointerup={lift()}
    on.pointercancel={give_way()}
    on.touchend={@finger = none}
    on.touchcancel={@finger = none}
    on.input={hear(value)}
    on.change={on.settle()}
    ...
  />
}
