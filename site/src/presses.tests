import test_tabs { BrowserTab, css, wait }
import ./allowance { Extra }
import ./calendar { Brush }
import ./holidays { OwnHoliday }
import ./plan { Plan }
import ./samples { berlin, day, days, london, yearly }
import ./screens {
  Pointer, card, cell, figures, messages, offers, open_with, painted, planned, saved_plan, vacation,
  year_on_show,
}

with test_tabs

// A point in the window.
data Point { x: F64, y: F64 }

fn middle_of(tab: BrowserTab, target: Str) -> Point {
  tab.hover(target)
  box = tab.bounding_box(target)
  Point { x: box.x + box.width / 2.0, y: box.y + box.height / 2.0 }
}

// Taps whatever is at the point.
fn tap_at(tab: BrowserTab, point: Point) {
  front = css(if tab.is_visible(css("dialog")) { "dialog" } else { "body" })
  box = tab.bounding_box(front)
  tab.finger_down(front, point.x - box.x, point.y - box.y)
  tab.finger_up()
}

fn single_press(tab: BrowserTab, target: Str, pointer: Pointer) {
  point = middle_of(tab, target)
  if pointer == :mouse { tab.click(target) } else { tap_at(tab, point) }
}

// A finger's second tap lands `drift` pixels below its first.
fn double_press(tab: BrowserTab, target: Str, pointer: Pointer, drift: F64 = 0.0) {
  point = middle_of(tab, target)
  if pointer == :mouse { return tab.double_click(target) }
  tap_at(tab, point)
  wait(150ms)
  tap_at(tab, Point { ..point, y: point.y + drift })
}

// Five days can be kept until March.
fn with_vacation(first: Str, last: Str) -> Plan {
  var plan = yearly(30, :germany)
  (plan.allowance.carryover_limit, plan.allowance.carryover_month) = (10, 3)
  plan.paint(days(first, last), Brush {})
  plan
}

// It has bridges, days that would expire, and two rows in each list that she can remove from.
fn busy_plan() -> Plan {
  var plan = with_vacation("2027-06-21", "2027-07-02")
  for name in ["One", "Two"] {
    on = day("2027-01-05")
    plan.holidays.own.push(OwnHoliday { name, day: on })
    plan.extras.push(Extra { name, amount: 2, from: on, use_by: on })
  }

  plan
}

// Takes the steps twice, from the same plan, and makes the last a double press the second time.
fn expect_one_press(steps: [Text], pointer: Pointer, width: Int, height: Int, drift: F64) {
  var outcomes = List<(Plan, Text)>()
  for is_double in [false, true] {
    tab = open_with(busy_plan(), pointer: pointer, size: (width, height))
    for step in steps[..steps.size - 1] { tab.press_in(step, "enter") }
    last = steps[steps.size - 1]
    wait(1s)
    if is_double {
      double_press(tab, last, pointer, drift: drift)
    } else {
      single_press(tab, last, pointer)
    }

    outcomes.push((saved_plan(tab), tab.screen()))
    tab.close()
  }

  expect outcomes[1] == outcomes[0]
}

// Dialogs and menus.

test "a double press on whatever opens or closes something does just what one press does" {
  set_time_limit(120s)
  steps: List<Text> = each(
    ["Holidays"],
    ["Holidays", "Close"],
    ["Extra days", "Close"],
    ["Week and allowance", "Save"],
    ["Week and allowance", "Cancel"],
    ["More", "Back up or restore"],
    ["More", "Keyboard shortcuts", "Close"],
    ["More", "Erase all leave in 2027"],
  )

  (pointer, width, height) = each((Pointer.finger, 820, 1180), (Pointer.mouse, 1024, 768))
  expect_one_press(steps, pointer, width, height, 12.0)
}

test "a double press that closes a dialog leaves the calendar behind it alone" {
  set_time_limit(120s)
  (june, august) =
    (with_vacation("2027-06-21", "2027-07-02"), with_vacation("2027-08-02", "2027-08-13"))
  (plan, width, height, dialog, button, pointer) = each(
    (june, 820, 1180, "Holidays", "Close", Pointer.finger),
    (august, 1024, 768, "Extra days", "Close", Pointer.finger),
    (august, 820, 1180, "Week and allowance", "Save", Pointer.mouse),
  )

  tab = open_with(plan, pointer: pointer, size: (width, height))
  tab.click(dialog)
  double_press(tab, button, pointer)
  expect not tab.is_visible(button) and figures(tab) == "30 10 15 5" and saved_plan(tab) == plan
}

test "a double tap outside a menu or a dialog only closes it" {
  set_time_limit(120s)
  tab = open_with(busy_plan(), pointer: :finger, size: (1024, 768))
  outside = middle_of(tab, cell("2027-02-02"))
  tab.click(each("More", "Extra days"))
  expect tab.is_visible(css("[role=menu], dialog"))
  wait(1s)
  for _ in 0..2 { tap_at(tab, outside) }
  expect not tab.is_visible(css("[role=menu], dialog")) and saved_plan(tab) == busy_plan()
}

// Bridges, and the other lists.

test "a double press on whatever changes a list does just what one press does" {
  set_time_limit(120s)
  steps: List<Text> = each(
    ["Take all"],
    ["Spend my expiring days on bridges"],
    [card(1)],
    ["Holidays", "Remove One"],
    ["Extra days", "Remove One"],
  )

  (pointer, width, height, drift) = each(
    (Pointer.finger, 390, 800, 0.0),
    (Pointer.finger, 1024, 768, -25.0),
    (Pointer.mouse, 1024, 768, 0.0),
  )
  expect_one_press(steps, pointer, width, height, drift)
}

test "a double click takes one bridge" {
  tab = open_with(berlin())
  tab.point_at(card(1), 20.0, 20.0)
  tab.double_click(card(1))
  expect planned(tab) == "1"
}

test "a double press on an arch's label paints no day beside it" {
  set_time_limit(120s)
  expect_one_press(["Take Mar 20 – 29 off for 4 days"], :finger, 1024, 768, each(-14.0, 14.0))
}

test "a double click on Take all leaves the bridges that it brings on offer" {
  tab = open_with(yearly(30, :germany))
  tab.double_click("Take all")
  expect messages(tab) == ["Took 3 bridges for 9 days."] and figures(tab) == "30 9 0 21"
  expect painted(tab) == "Mar 22 – 25, May 7, May 18 – 21"
  expect offers(tab).size == 2 and tab.is_visible("Take all")
  expect tab.has_text(card(1), "May 1 – 9") and tab.has_text(card(2), "Mar 20 – Apr 4")
}

test "a double tap on Take all is one press too, and a later tap is another" {
  set_time_limit(120s)
  tab = open_with(yearly(30, :germany), pointer: :finger, size: (390, 800))
  for _ in 0..2 { tab.tap("Take all") }
  expect messages(tab) == ["Took 3 bridges for 9 days."] and figures(tab) == "30 9 0 21"
  wait(1s)
  tab.tap("Take all")
  expect tab.is_visible("Took 2 bridges for 7 days.") and figures(tab) == "30 16 0 14"
}

test "the second click on Take all presses nothing that has moved into its place" {
  set_time_limit(120s)
  tab = open_with(london())
  (width, height) = each((1440, 900), (390, 800))
  tab.resize(width, height)
  tab.click("Next year")
  tab.point_at("Take all", 40.0, each(2.0, 28.0))
  tab.double_click("Take all")
  expect messages(tab) == ["Took 4 bridges for 15 days."] and figures(tab) == "30 15 10 5"
  expect tab.is_visible("Spend up to 4 days")
}

// 24 days a year, and every other Friday off.
fn fridays_off() -> Plan {
  var plan = yearly(24, :united_states)
  plan.holidays.own =
    List.filled_by(26, i => OwnHoliday { name: "Friday off", day: day("2027-01-08") + 14 * i })
  plan
}

test "a double click on Take all reaches no day or slider that a shorter page brings under it" {
  set_time_limit(120s)
  var austria = yearly(25, :austria)
  austria.allowance.carryover_limit = 10
  (plan, message, totals) = each(
    (fridays_off(), "Took 7 bridges for 24 days.", "24 24 0 0"),
    (austria, "Took 7 bridges for 17 days.", "25 17 3 5"),
  )

  tab = open_with(plan, size: (1024, 768))
  tab.scroll_by(css("h1"), 0.0, 5000.0)
  tab.double_click("Take all")
  expect messages(tab) == [message] and figures(tab) == totals
  expect tab.is_visible("Spend up to 4 days")
  tab.click("Undo")
  expect saved_plan(tab) == plan
}

// Days.

test "a double tap on a day paints no other, though its notice moves the calendar" {
  set_time_limit(120s)
  tab = open_with(yearly(0, :germany), pointer: :finger, size: (390, 800))
  before = tab.bounding_box(cell("2027-01-13"))
  tab.finger_down(cell("2027-01-13"), 20.0, 5.0)
  tab.finger_up()
  expect tab.bounding_box(cell("2027-01-13")).y > before.y + 5.0
  tap_at(tab, Point { x: before.x + 20.0, y: before.y + 5.0 })
  expect vacation(tab, 1) == "13"
}

// Quick presses that count.

test "quick presses on two days, on Undo, on Redo and on the year's arrows each count" {
  set_time_limit(120s)
  pointer = each(Pointer.mouse, Pointer.finger)
  tab = open_with(yearly(30, :germany), pointer: pointer, size: (1024, 768))
  single_press(tab, cell("2027-08-02"), pointer)
  wait(150ms)
  single_press(tab, cell("2027-08-03"), pointer)
  expect figures(tab) == "30 2 0 28"
  for (button, year, expected) in [
    ("Undo", "2027", "30 0 0 30"),
    ("Redo", "2027", "30 2 0 28"),
    ("Next year", "2029", "88 0 0 88"),
    ("Previous year", "2027", "30 2 0 28"),
    (cell("2027-09-15"), "2027", "30 2 0 28"),  // This paints the day and erases it.
  ] {
    double_press(tab, button, pointer)
    expect year_on_show(tab) == year and figures(tab) == expected
  }
}

test "a tap just after a dialog has closed counts if it's later or farther than a double tap" {
  set_time_limit(120s)
  (gap, drift, expected) = each((150ms, 38.0, "10"), (1s, 0.0, "9"), (150ms, 76.0, "11"))
  tab = open_with(with_vacation("2027-06-21", "2027-07-02"), pointer: :finger, size: (820, 1180))
  tab.click("Holidays")
  close = middle_of(tab, "Close")
  tap_at(tab, close)
  wait(gap)
  tap_at(tab, Point { ..close, y: close.y - drift })
  expect planned(tab) == expected
}
