// Whether the page is scrolling by itself, as it does after a flick.
import browser

const quiet_time = 100ms

// One step of scrolling is only a jump, as when a notice appears above the calendar.
type Motion = still | jumped | gliding

var motion = Motion.still
pub live is_gliding = @motion == :gliding

var has_touch_screen = Window.matches_media("(any-pointer: coarse)")

action move(latest: Motion) {
  restart if running

  @motion = latest
  await sleep(quiet_time)

  // A busy page doesn't hear that it has scrolled until its next frame.
  _ = await Window.next_frame()
  @motion = :still
}

// Only a touch needs this, and listening for it would move every page test to Chromium.
task follow_scrolling {
  run while @has_touch_screen

  window.on_scroll(_ => move(if @motion == :still { :jumped } else { :gliding }))
  await until false
}

// The browser has taken a finger to scroll with. A busy page may hear her next touch before it
// hears of any scrolling.
fn lose_finger() {
  @has_touch_screen = true
  move(:gliding)
}

task follow_fingers {
  window.on_pointercancel(_ => lose_finger(), capture: true)
  window.on_pointerup(_ => @motion = :still, capture: true)
  await until false
}
