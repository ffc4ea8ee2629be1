// Drops the presses that she didn't mean: a touch that stops a glide, and the second half of a
// double press that lands on something else. A button on which a double press is one press says
// `data-single-press`.
import browser
import page { Rect }
import ./glide
import ./painter

// The browser counts a mouse's clicks, but it may not count taps, so those are timed.
const double_tap_ms = 500.0
const double_tap_pixels = 48.0

// A label stands for the field that's in it.
const controls = "a, button, label"

data Lift { x: F64, y: F64, at: F64 }

// What a press landed on, and where the controls were before it changed anything.
data Press { control: browser.Element, layout: List<(browser.Element, Rect)> }

var lifted: Lift? = none
var current: Press? = none

// The press that the current one follows. In a burst, that's the last one that wasn't dropped.
var previous: Press? = none

var is_mouse = true
var is_second_tap = false
var is_dropped = false

pub view StrayPressGuard() {
  task listen {
    window.on_pointerdown(event => press(event), capture: true)
    window.on_pointerup(event => lift(event), capture: true)

    // A pointerdown has no count of clicks. Sliders and selects act at the mousedown after it.
    window.on_mousedown(event => click(event), capture: true)
    window.on_click(event => click(event), capture: true)
    await until false
  }
}

fn press(event: browser.PointerEvent) {
  if not @is_dropped { @previous = @current }
  @is_mouse = event.pointer_type == "mouse"
  @is_second_tap = not @is_mouse and follows_closely(event)
  @lifted = none
  if not @is_mouse and glide.is_gliding {
    @previous = none
    @is_dropped = true
  } else {
    @is_dropped = @is_second_tap and is_stray(event)
  }

  if @is_dropped { return event.stop_propagation() }

  // A double click stays within a few pixels, so only days are close enough to share one.
  control = control_under(event)
  may_reach_another = not @is_mouse or control.matches(".day")
  @current = Press { control, layout: if may_reach_another { measure_controls() } else { [] } }
}

fn lift(event: browser.PointerEvent) {
  if @is_mouse { return }
  @lifted = Lift { x: event.client_x, y: event.client_y, at: time_of(event) }
}

fn click(event: MouseEvent) {
  if event.detail == 0 { return }  // A key made this click.
  is_second_half = if @is_mouse { event.detail > 1 } else { @is_second_tap }
  if is_second_half and is_stray(event) { @is_dropped = true }
  if not @is_dropped { return }
  event.prevent_default()
  event.stop_propagation()

  // The calendar has heard a mouse's pointerdown by now.
  if @is_mouse { painter.cancel() }
}

fn follows_closely(event: MouseEvent) -> Bool {
  last = @lifted else return false
  is_near = (event.client_x - last.x).hypot(event.client_y - last.y) <= double_tap_pixels
  is_same_control = control_under(event).is_same_node(@previous?.control)
  time_of(event) - last.at <= double_tap_ms and (is_near or is_same_control)
}

// When it happened, which on a slow page is long before it's heard. This is on the page's clock,
// which a test can stop, where an event's own stamp always follows real time.
fn time_of(event: Event) -> F64 {
  age = Event("now").time_stamp - event.time_stamp
  window.performance.now() - age
}

// Whether the second half of a double press is on something that she can't have aimed at.
fn is_stray(event: MouseEvent) -> Bool {
  first = @previous else return false
  if not first.control.is_connected or first.control.has_attribute("data-single-press") {
    return true
  }

  control = control_under(event)
  not control.is_same_node(first.control) and not was_there(first, control, event)
}

fn was_there(first: Press, control: browser.Element, event: MouseEvent) -> Bool {
  first.layout.any(
    ((measured, box)) => measured.is_same_node(control)
      and 0.0 <= event.client_x - box.x <= box.width
      and 0.0 <= event.client_y - box.y <= box.height
  )
}

// Anything else that she presses counts as a control too, since a backdrop can close and go.
fn control_under(event: Event) -> browser.Element {
  target = event.target_element else return document.document_element
  target.closest(controls) else target
}

fn measure_controls() -> List<(browser.Element, Rect)> {
  document.query_selector_all(controls).map(control => {
    box = control.get_bounding_client_rect()
    (control, Rect { x: box.x, y: box.y, width: box.width, height: box.height })
  })
}
