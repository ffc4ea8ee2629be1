// Whether the page is scrolling by itself, as it does after a flick.
import browser

const quiet_time = 100ms

var has_touch_screen = Window.matches_media("(any-pointer: coarse)")

// One scroll after a press is only a jump, as when a notice appears above the calendar.
var has_scrolled = false

pub live is_gliding = glide.running

action glide() {
  restart if running

  await sleep(quiet_time)

  // A busy page doesn't hear that it has scrolled until its next frame.
  _ = await Window.next_frame()
}

fn scroll() {
  if @has_scrolled { glide() }
  @has_scrolled = true
}

// The browser has taken a finger to scroll with. A busy page may hear her next touch before it
// hears of any scrolling.
fn lose_finger() {
  (@has_touch_screen, @has_scrolled) = (true, true)
  glide()
}

// Only a touch needs this, and listening for it would move every page test to Chromium.
task follow_scrolling {
  run while @has_touch_screen

  window.on_scroll(_ => scroll())
  await until false
}

task follow_fingers {
  window.on_pointercancel(_ => lose_finger(), capture: true)
  window.on_pointerup(_ => @has_scrolled = false, capture: true)
  await until false
}
