import json
import test_tabs { BrowserTab, css, open_blank_tab, wait }
import ./calendar { Brush }
import ./holidays { OwnHoliday }
import ./plan { Plan }
import ./samples { day, days, thirty_a_year }
import ./screens { figures, messages, saved_plan }

with test_tabs

type Pointer = mouse | finger

fn open_on(pointer: Pointer, width: Int, height: Int, plan: Plan) -> BrowserTab {
  tab = open_blank_tab()
  if pointer == :finger { tab.add_touch_screen() }
  tab.resize(width, height)
  tab.store(:local, "year-of-days-off", json.encode(plan))
  tab.visit("/")
  tab
}

// A point in the window.
data Point { x: F64, y: F64 }

fn middle_of(tab: BrowserTab, target: Str) -> Point {
  tab.hover(target)
  box = tab.bounding_box(target)
  Point { x: box.x + box.width / 2.0, y: box.y + box.height / 2.0 }
}

// Taps whatever is at the point.
fn tap_at(tab: BrowserTab, point: Point) {
  front = css(if tab.is_visible(css("dialog")) { "dialog" } else { "body" })
  box = tab.bounding_box(front)
  tab.finger_down(front, point.x - box.x, point.y - box.y)
  tab.finger_up()
}

fn double_press(tab: BrowserTab, target: Str, pointer: Pointer) {
  point = middle_of(tab, target)
  if pointer == :mouse { return tab.double_click(target) }
  tap_at(tab, point)
  wait(150ms)
  tap_at(tab, point)
}

// Five days can be kept until March.
fn with_vacation(first: Str, last: Str) -> Plan {
  var plan = thirty_a_year(:germany)
  (plan.allowance.carryover_limit, plan.allowance.carryover_month) = (10, 3)
  plan.paint(days(first, last), Brush {})
  plan
}

test "a double press that closes a dialog leaves the calendar behind it alone" {
  set_time_limit(120s)
  (june, august) =
    (with_vacation("2027-06-21", "2027-07-02"), with_vacation("2027-08-02", "2027-08-13"))
  (plan, width, height, dialog, button, pointer) = each(
    (june, 820, 1180, "Holidays", "Close", Pointer.finger),
    (august, 1024, 768, "Extra days", "Close", Pointer.finger),
    (august, 820, 1180, "Week and allowance", "Save", Pointer.mouse),
  )

  tab = open_on(pointer, width, height, plan)
  tab.click(dialog)
  double_press(tab, button, pointer)
  expect not tab.is_visible(button) and figures(tab) == "30 10 15 5" and saved_plan(tab) == plan
}

// 24 days a year, and every other Friday off.
fn fridays_off() -> Plan {
  var plan = thirty_a_year(:united_states)
  plan.allowance.earning.rate = 24
  plan.holidays.own =
    List.filled_by(26, i => OwnHoliday { name: "Friday off", day: day("2027-01-08") + 14 * i })
  plan
}

fn open_at_bottom(plan: Plan) -> BrowserTab {
  tab = open_on(:mouse, 1024, 768, plan)
  tab.scroll_by(css("h1"), 0.0, 5000.0)
  tab
}

test "a double click on Take all paints no day that the shorter list brings under it" {
  set_time_limit(120s)
  tab = open_at_bottom(fridays_off())
  tab.double_click("Take all")
  expect messages(tab) == ["Took 7 bridges for 24 days."] and figures(tab) == "24 24 0 0"
  tab.click("Undo")
  expect saved_plan(tab) == fridays_off()
}

test "a double click on Take all doesn't move the slider" {
  set_time_limit(120s)
  var plan = thirty_a_year(:austria)
  (plan.allowance.earning.rate, plan.allowance.carryover_limit) = (25, 10)
  tab = open_at_bottom(plan)
  tab.double_click("Take all")
  expect messages(tab).size == 1 and tab.is_visible("Spend up to 4 days")
}
