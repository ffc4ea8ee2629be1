// Measures presses for presses.stet: which way a finger sets off, whether two taps are a double
// tap, and whether the page has changed under the second. It keeps no state, and drops nothing.
import browser
import page { Rect }

// Which way a press is going. A finger is `undecided` until it's a little way from where it landed.
pub type Course = undecided(x: F64, y: F64) | not_scrolling | scrolling

const set_off_pixels = 10.0

pub fn Course.at_landing(event: browser.PointerEvent) -> Course {
  if event.pointer_type == "touch" {
    :undecided(event.client_x, event.client_y)
  } else {
    :not_scrolling
  }
}

pub fn Course.after_move(self, event: browser.PointerEvent) -> Course {
  :undecided(x, y) = self else return self

  // A busy page gets several moves as one.
  moves = if event.supports("getCoalescedEvents") { event.get_coalesced_events() } else { [] }
  for step in moves + [event] {
    (across, down) = ((step.client_x - x).abs(), (step.client_y - y).abs())
    if max(across, down) < set_off_pixels { continue }
    return if down > across { :scrolling } else { :not_scrolling }
  }

  self
}

// Where and when a finger left the screen.
pub type Lift { x: F64, y: F64, at: F64 }

pub fn Lift.new(event: MouseEvent) -> Lift {
  Lift { x: event.client_x, y: event.client_y, at: time_of(event) }
}

// The browser counts a mouse's clicks, but it may not count taps, so those are timed.
const double_tap_ms = 500.0
const double_tap_pixels = 48.0

// Whether `event` makes a double tap with the one that was on `first`, and ended at `lift`.
pub fn is_second_tap(event: MouseEvent, first: Target, lift: Lift) -> Bool {
  is_near = (event.client_x - lift.x).hypot(event.client_y - lift.y) <= double_tap_pixels
  is_same_control = control_under(event).is_same_node(first.control)
  time_of(event) - lift.at <= double_tap_ms and (is_near or is_same_control)
}

// When it happened, which on a slow page is long before it's heard. This is on the page's clock,
// which a test can stop, where an event's own stamp always follows real time.
fn time_of(event: Event) -> F64 {
  age = Event("now").time_stamp - event.time_stamp
  window.performance.now() - age
}

// What a press landed on, and where the controls were before it changed anything.
pub type Target { control: browser.Element, layout: List<(browser.Element, Rect)> }

pub fn Target.new(event: browser.PointerEvent) -> Target {
  // A double click stays within a few pixels, so only days are close enough to share one.
  control = control_under(event)
  may_reach_another = event.pointer_type != "mouse" or control.matches(".day")
  Target { control, layout: if may_reach_another { measure_controls() } else { [] } }
}

// Whether the second half of a double press is on something that she can't have aimed at. A button
// on which a double press is one press says `data-single-press`.
pub fn is_stray(event: MouseEvent, first: Target) -> Bool {
  if not first.control.is_connected or first.control.has_attribute("data-single-press") {
    return true
  }

  control = control_under(event)
  not control.is_same_node(first.control) and not was_there(first, control, event)
}

fn was_there(first: Target, control: browser.Element, event: MouseEvent) -> Bool {
  first.layout.any(
    ((measured, box)) => measured.is_same_node(control)
      and 0.0 <= event.client_x - box.x <= box.width
      and 0.0 <= event.client_y - box.y <= box.height
  )
}

// A label stands for the field that's in it.
const controls = "a, button, label"

// Anything else that she presses counts as a control too, since a backdrop can close and go.
fn control_under(event: Event) -> browser.Element {
  target = event.target_element else return document.document_element
  target.closest(controls) else target
}

fn measure_controls() -> List<(browser.Element, Rect)> {
  document.query_selector_all(controls).map(control => {
    box = control.get_bounding_client_rect()
    (control, Rect { x: box.x, y: box.y, width: box.width, height: box.height })
  })
}
