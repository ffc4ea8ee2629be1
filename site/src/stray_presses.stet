// Drops the presses that she didn't mean, before any control hears of them.
import browser
import ./glide

var stops_glide = false

fn press(event: browser.PointerEvent) {
  @stops_glide = event.pointer_type != "mouse" and glide.is_gliding
  if @stops_glide { event.stop_propagation() }
}

// A click that a key made has a count of 0.
fn click(event: MouseEvent) {
  if event.detail > 0 and @stops_glide {
    event.prevent_default()
    event.stop_propagation()
  }
}

pub view StrayPressGuard() {
  task listen {
    window.on_pointerdown(event => press(event), capture: true)
    window.on_mousedown(event => click(event), capture: true)
    window.on_click(event => click(event), capture: true)
    await until false
  }
}
