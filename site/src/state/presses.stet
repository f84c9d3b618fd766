// Drops the second half of a double press, when the first has changed what it would land on. Stet
// only does that for buttons, so this hears each press before the rest of the page does.
import browser

// The second press comes within this long of the first, and within so many pixels.
const double_press_time = 700ms
const mouse_slack = 10.0
const finger_slack = 32.0

const controls = "button, input, summary, canvas, dialog"

data Press { x: F64, y: F64, slack: F64, control: Element? }

// A press that's dropped doesn't replace these, so a third quick one is dropped too.
var recent_press: Press? = none
var recently_keyed_dialog: Element? = none

type Verdict = counted | stray_down | stray_lifted
var latest = Verdict.counted

// Nothing here can stop a finger from moving a slider's thumb, so a slider has to ask.
pub live is_stray_down = @latest == :stray_down

pub fn watch() {
  window.on_pointerdown(event => land(event), capture: true)
  window.on_pointerup(_ => lift(), capture: true)
  window.on_pointercancel(_ => cancel(), capture: true)
  window.on_mousedown(event => follow_through(event), capture: true)
  window.on_click(event => follow_through(event), capture: true)
  window.on_keydown(event => press_key(event), capture: true)
}

action forget_soon() {
  restart if running

  await sleep(double_press_time)
  @recent_press = none
  @recently_keyed_dialog = none
}

fn land(event: browser.PointerEvent) {
  if is_stray(event) {
    @latest = :stray_down
    return drop(event)
  }

  (x, y) = (event.client_x, event.client_y)
  slack = if event.pointer_type == "mouse" { mouse_slack } else { finger_slack }
  @recent_press = Press { x, y, slack, control: control_at(x, y) }
  @latest = :counted
  forget_soon.stop()
}

// A quick press on the next button along counts, since the first is still where it was.
fn is_stray(event: MouseEvent) -> Bool {
  first = @recent_press else return false
  control = first.control else return false
  (x, y) = (event.client_x, event.client_y)
  (x - first.x).hypot(y - first.y) <= first.slack
    and not control.is_same_node(control_at(x, y))
    and not control.is_same_node(control_at(first.x, first.y))
}

fn control_at(x: F64, y: F64) -> Element? { document.element_from_point(x, y)?.closest(controls) }

// A button only acts when it's let go, so the time runs from then.
fn lift() {
  if @latest == :counted { forget_soon() } else { @latest = :stray_lifted }
}

// The browser has taken the touch for a scroll, so it wasn't a press.
fn cancel() {
  @recent_press = none
  lift()
}

// On a busy phone, the second tap can land before the first one's click has changed the page, so
// it's judged again here. A click that comes from a key has no count.
fn follow_through(event: MouseEvent) {
  if event.detail > 0 and (@latest != :counted or is_stray(event)) { drop(event) }
}

// When a key closes a dialog, the focus goes back to where it was, which may be the planet.
fn press_key(event: KeyboardEvent) {
  if event.repeat { return }
  if event.key is not "Enter" | " " {
    @recently_keyed_dialog = none
  } else if @recently_keyed_dialog?.is_connected == false {
    drop(event)
  } else {
    @recently_keyed_dialog = event.target_element?.closest("dialog")
    forget_soon()
  }
}

fn drop(event: Event) {
  event.prevent_default()
  event.stop_immediate_propagation()
}
