// Keeps the second half of a double tap from pressing whatever has just come under it.
import browser

// For this long after the last button that was pressed is covered, moved or removed, a press this
// near to that one does nothing, unless it's on the same button.
const quiet_time = 500ms
const quiet_pixels = 20.0

// A button that shifts by no more than this, as it may when it's let go, hasn't moved.
const still_pixels = 1.5

// A place in the window.
data Spot { x: F64, y: F64 }

fn Spot.distance_to(self, other: Spot) -> F64 { (@x - other.x).hypot(@y - other.y) }

// `middle` and `is_covered` are as the button was last seen. It has no middle once it's removed.
data Press { button: Element, at: Spot, middle: Spot?, is_covered: Bool = false }

var last: Press? = none

// Where the pointer last went down, and whether that was too soon. A stray press stays one, however
// long it's held.
var down_at = Spot { x: 0.0, y: 0.0 }
var is_stray = false

// When the quiet time last ended, by the clock that stamps the browser's events. A busy page may
// hear of a tap half a second after it was made, so it's the stamp that counts.
var quiet_ended_at = 0.0

action stay_quiet() {
  restart if running

  await sleep(quiet_time)
  @quiet_ended_at = Event("now").time_stamp
}

// These listeners hear each event before the rest of the page does.
pub fn guard(page: Element) {
  window.on_pointerdown(event => hear_down(event), capture: true)
  window.on_mousedown(event => if @is_stray { drop(event) }, capture: true)
  window.on_click(event => hear_click(event), capture: true)

  MutationObserver(_ => check_button())
    .observe(page, subtree: true, child_list: true, attributes: true, character_data: true)
  window.on_scroll(_ => check_button(), capture: true)
  window.on_resize(_ => check_button())
}

fn drop(event: Event) {
  event.prevent_default()
  event.stop_immediate_propagation()
}

fn hear_down(event: MouseEvent) {
  @down_at = Spot { x: event.client_x, y: event.client_y }
  @is_stray = is_too_soon(event)
  if @is_stray { event.stop_immediate_propagation() }

  // Stet has a rule of its own for double taps, which reaches farther than this one.
  if button_under(event) is some(button) { button.set_attribute("data-allow-double-press", "") }
}

// The button may go while a finger is down, so a click is judged again.
fn hear_click(event: MouseEvent) {
  is_by_key = event.detail == 0
  if not is_by_key and (replace(edit @is_stray, false) or is_too_soon(event)) { return drop(event) }
  button = button_under(event) else return
  if not is_by_key {
    stay_quiet.stop()
    @quiet_ended_at = 0.0
    @last = Press { button, at: @down_at, middle: middle_of(button) }
  } else if not button.is_same_node(@last?.button) {
    @last = none
  }
}

fn is_too_soon(event: Event) -> Bool {
  check_button()
  press = @last else return false
  (stay_quiet.running or event.time_stamp < @quiet_ended_at)
    and @down_at.distance_to(press.at) <= quiet_pixels
    and not press.button.is_same_node(button_under(event))
}

// Each change starts the quiet time again, as when Skip is moved by its press and later removed.
fn check_button() {
  press = @last else return
  was_at = press.middle else return
  (middle, is_covered) = (middle_of(press.button), is_behind_dialog(press.button))
  is_still = middle is some(now_at) and now_at.distance_to(was_at) <= still_pixels
  if is_still and (press.is_covered or not is_covered) {
    @last = Press { ..press, is_covered }
  } else {
    @last = Press { ..press, middle, is_covered }
    stay_quiet()
  }
}

fn button_under(event: Event) -> Element? {
  event.target?.as<Element>()?.closest("button, label, summary")
}

fn middle_of(button: Element) -> Spot? {
  if not button.is_connected { return none }
  box = button.get_bounding_client_rect()
  Spot { x: box.x + box.width / 2.0, y: box.y + box.height / 2.0 }
}

fn is_behind_dialog(button: Element) -> Bool {
  document.query_selector("dialog[open]") is some(dialog) and not dialog.contains(button)
}
