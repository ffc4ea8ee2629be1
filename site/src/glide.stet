// Whether a finger is scrolling the page, and whether the page is gliding on by itself.
import browser

const quiet_time = 100ms

// One step of scrolling is only a jump, as when a notice appears above the calendar.
type Motion = still | jumped | gliding

var motion = Motion.still
pub live is_gliding = @motion == :gliding

var has_touch_screen = Window.matches_media("(any-pointer: coarse)")

action move(latest: Motion) {
  restart if running

  @motion = latest
  await sleep(quiet_time)

  // A busy page hears of scrolling only with a frame, and the next one may be out of date.
  for _ in 0..2 { _ = await Window.next_frame() }
  @motion = :still
}

// Only a touch needs this, and listening for it would move every page test to Chromium.
task follow_scrolling {
  run while @has_touch_screen

  window.on_scroll(_ => move(if @motion == :still { :jumped } else { :gliding }))
  await until false
}

// Whether her latest press has turned out to be a finger that drags the page. A busy browser may
// not say so until she has let go, so this also goes by which way the finger sets off.
pub var is_dragged = false

// Where her finger landed, until it has set off.
var landed: (F64, F64)? = none
const set_off_pixels = 10.0

fn press(event: browser.PointerEvent) {
  if not event.is_primary { return }
  @is_dragged = false
  @landed = if event.pointer_type == "touch" { (event.client_x, event.client_y) } else { none }
}

fn follow(event: browser.PointerEvent) {
  if not event.is_primary { return }
  (x, y) = @landed else return

  // A busy page gets several moves as one.
  moves = if event.supports("getCoalescedEvents") { event.get_coalesced_events() } else { [] }
  for step in moves + [event] {
    (across, down) = ((step.client_x - x).abs(), (step.client_y - y).abs())
    if max(across, down) < set_off_pixels { continue }
    @landed = none
    if down > across { drag() }
    return
  }
}

fn drag() { (@has_touch_screen, @is_dragged) = (true, true) }

task follow_fingers {
  window.on_pointerdown(event => press(event), capture: true)
  window.on_pointermove(event => follow(event), capture: true)
  window.on_pointercancel(_ => drag(), capture: true)
  window.on_pointerup(_ => (@motion, @landed) = (:still, none), capture: true)

  // A busy page may hear her next touch before it hears of any scrolling, so a glide is taken to
  // begin whenever she lets go.
  window.on_touchend(_ => if @is_dragged { move(:gliding) }, capture: true, passive: true)
  await until false
}
