// Turns the pointer and the keys into sweeps over the days that are drawn inside it.
import page
import ./dates { Day, date_of, weekday_of }
import ./painter
import ./planner

var last_focused: Day? = none

// The one day that the Tab key stops at.
pub live cursor = planner.counted.nearest(@last_focused else planner.today)

// The id of the pointer that's sweeping, so that a second finger is ignored.
var held_pointer: Int? = none

pub view SweepArea(children: view(), ...div) {
  <div
    on.pointerdown={press(event)}
    on.pointermove={follow(event)}
    on.pointerup={if release(event.id) { painter.finish() }}
    on.pointercancel={abandon(event.id)}
    on.pointerleave={painter.point_at(none)}
    on.keydown={move_cursor(event)}
    ...
  >
    children()
  </div>
}

fn press(event: PointerEvent) {
  is_second_pointer = @held_pointer is not none and painter.swept is not none
  if event.button != 0 or is_second_pointer { return }
  day = day_under(event) else return
  if not planner.counted.has(day) { return }
  @held_pointer = event.id
  painter.begin(day)
}

fn follow(event: PointerEvent) {
  day = day_under(event) else return
  painter.point_at(day)
  if @held_pointer == event.id { painter.extend(day) }
}

// Returns whether this was the pointer that was sweeping.
fn release(pointer_id: Int) -> Bool {
  if @held_pointer != pointer_id { return false }
  @held_pointer = none
  true
}

// Ends this pointer's sweep, if it has one, and paints nothing.
pub fn abandon(pointer_id: Int) {
  if release(pointer_id) { painter.cancel() }
}

// A pointer that's held down sends no events to the days that it crosses, so they're measured.
fn day_under(event: PointerEvent) -> Day? {
  for month in planner.months {
    if is_over(event, "#month-{date_of(month.first).month}") {
      return month.days().first_where(day => is_over(event, "#day-{day}"))
    }
  }

  none
}

fn is_over(event: PointerEvent, selector: Str) -> Bool {
  box = page.rect(selector) else return false
  0.0 <= event.client_x - box.x < box.width and 0.0 <= event.client_y - box.y < box.height
}

fn move_cursor(event: KeyEvent) {
  if event.alt or event.ctrl or event.meta { return }
  day = planner.counted.nearest(match event.key {
    "ArrowLeft" => @cursor - 1
    "ArrowRight" => @cursor + 1
    "ArrowUp" => in_next_row(@cursor, -1)
    "ArrowDown" => in_next_row(@cursor, 1)
    else => return
  })

  event.prevent_default()
  if not event.shift { painter.cancel() } else if painter.swept is none { painter.begin(@cursor) }
  painter.extend(day)
  @last_focused = day
  Window.focus("day-{day}")
}

// A row is a month on a wide screen, where the weekdays head the whole year, and otherwise a week.
fn in_next_row(day: Day, direction: Int) -> Day {
  if (page.rect("#weekdays")?.width else 0.0) == 0.0 { return day + 7 * direction }
  row = planner.plan.allowance.years.place_of(day) - 1
  from = planner.months[row]
  to = planner.months.get(row + direction) else return day
  column = weekday_of(from.first) + day - from.first
  to.nearest(to.first - weekday_of(to.first) + column)
}

// Enter, Space or a screen reader has pressed a day.
pub fn activate(day: Day) {
  if painter.swept is none { painter.begin(day) }
  painter.finish()
}

pub fn focus(day: Day) {
  @last_focused = day
  painter.point_at(day)
}

// An arrow key moves the cursor first, so if that's still here, the focus has left the calendar.
pub fn blur(day: Day) {
  if @last_focused == day and @held_pointer is none {
    painter.cancel()
    painter.point_at(none)
  }
}
