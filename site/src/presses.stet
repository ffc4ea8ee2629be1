// Decides whether each press counts. Three kinds don't: a touch that stops a glide, a finger that
// scrolls, and the second half of a double press that lands on something else.
//
// This hears each event before any control does. During one touch, they come in this order:
// 1. pointerdown. The touch is dropped if the page is gliding, or if it's a stray second tap.
// 2. pointermove. A finger that sets off up or down is scrolling. The browser says so too, with a
//    pointercancel in place of the pointerup, but a busy one may not.
// 3. pointerup. Any glide has been stopped. If the finger was scrolling, its sweep is abandoned.
// 4. touchend. If the finger was scrolling, a new glide begins.
// 5. mousedown and then click, if it was a tap. No control hears these if the touch was dropped. On
//    a busy page they can come after the next touch has landed, so they go by their time stamps.
//
// A mouse's order is pointerdown, mousedown, pointerup, click. Its pointerdown has no count of
// clicks, so a stray second click isn't dropped until its mousedown.
import browser
import ./gestures { Course, Lift, Target }
import ./glide
import ./painter
import ./sweep_area

data Press {
  is_mouse: Bool = true,
  // When the second tap of a burst landed, if this is that tap or a later one.
  second_tap_at: F64? = none,
  is_dropped: Bool = false,
  target: Target? = none,
  lift: Lift? = none,
}

var latest = Press {}

// What the press before that landed on. In a burst, it's the last one that wasn't dropped.
var previous: Target? = none

// This follows only the first of several fingers.
var course = Course.not_scrolling

var has_touch_screen = Window.matches_media("(any-pointer: coarse)")

pub view PressGuard() {
  task listen {
    window.on_pointerdown(event => land(event), capture: true)
    window.on_pointermove(event => follow(event), capture: true)
    window.on_pointercancel(_ => set_course(:scrolling), capture: true)
    window.on_pointerup(event => lift(event), capture: true)

    // A busy page may hear her next touch before it hears of any scrolling, so a glide is taken to
    // begin whenever she lets go.
    window.on_touchend(
      _ => if @course == :scrolling { glide.start() },
      capture: true,
      passive: true,
    )

    // Sliders and selects act at a mousedown, and the other controls at a click.
    window.on_mousedown(event => withhold_if_dropped(event), capture: true)
    window.on_click(event => withhold_if_dropped(event), capture: true)
    await until false
  }

  // Only a touch needs this, and listening for it would move every page test to Chromium.
  task listen_for_scrolling {
    run while @has_touch_screen

    window.on_scroll(_ => glide.note_scroll())
    await until false
  }
}

fn land(event: browser.PointerEvent) {
  if event.is_primary { set_course(Course.at_landing(event)) }

  is_mouse = event.pointer_type == "mouse"
  stops_glide = not is_mouse and glide.is_gliding
  if not @latest.is_dropped { @previous = @latest.target }
  if stops_glide { @previous = none }

  is_second_tap = not is_mouse and follows_closely(event)
  is_dropped = stops_glide or (is_second_tap and is_stray(event))
  second_tap_at = if is_second_tap { @latest.second_tap_at else event.time_stamp } else { none }
  @latest = Press { is_mouse, second_tap_at, is_dropped }
  if is_dropped { event.stop_propagation() } else { @latest.target = Target(event) }
}

fn follow(event: browser.PointerEvent) {
  if event.is_primary { set_course(@course.after_move(event)) }
}

fn set_course(course: Course) {
  @course = course

  // The media query is read only once, and a touch screen may be attached later or not be reported.
  // A finger that scrolls shows that there is one, whose glides have to be followed.
  if course == :scrolling { @has_touch_screen = true }
}

fn lift(event: browser.PointerEvent) {
  glide.stop()
  if @course == :scrolling {
    sweep_area.abandon(event.pointer_id)
  } else {
    set_course(:not_scrolling)
  }

  if not @latest.is_mouse { @latest.lift = Lift(event) }
}

fn withhold_if_dropped(event: MouseEvent) {
  if event.detail == 0 { return }  // A key made this click.
  if @latest.second_tap_at is some(at) and event.time_stamp < at { return }  // The first tap did.

  is_second_half = if @latest.is_mouse {
    event.detail > 1
  } else {
    @latest.second_tap_at is not none
  }

  if is_second_half and is_stray(event) { @latest.is_dropped = true }
  if not @latest.is_dropped { return }
  event.prevent_default()
  event.stop_propagation()

  // The calendar has heard a mouse's pointerdown by now.
  if @latest.is_mouse { painter.cancel() }
}

fn follows_closely(event: MouseEvent) -> Bool {
  @previous is some(first)
    and @latest.lift is some(lifted)
    and gestures.is_second_tap(event, first, lifted)
}

fn is_stray(event: MouseEvent) -> Bool {
  @previous is some(first) and gestures.is_stray(event, first)
}
