// Whether the page is gliding on by itself after a scroll. presses.stet says what has happened.
const quiet_time = 100ms

// One step of scrolling is only a jump, as when a notice appears above the calendar.
type Motion = still | jumped | gliding

var motion = Motion.still
pub live is_gliding = @motion == :gliding

pub fn note_scroll() {
  move(if @motion == :still { :jumped } else { :gliding })
}

pub fn start() { move(:gliding) }
pub fn stop() { @motion = :still }

action move(latest: Motion) {
  restart if running

  @motion = latest
  await sleep(quiet_time)

  // A busy page hears of scrolling only with a frame, and the next one may be out of date.
  for _ in 0..2 { _ = await Window.next_frame() }
  stop()
}
