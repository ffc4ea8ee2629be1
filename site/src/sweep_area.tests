import test_tabs { BrowserTab, css, open_tab }
import ./samples { berlin, day, london, starting_in, yearly }
import ./screens {
  cell, figures, marked, month_ends, open_with, save_elsewhere, saved_plan, vacation, year_on_show,
}

with test_tabs

fn hold(tab: BrowserTab, from: Str, to: Str) {
  tab.hover(cell(from))
  tab.pointer_down()
  tab.point_at(cell(to), 8.0, 15.0)
}

fn readout(tab: BrowserTab) -> Text { tab.texts(css("#readout"))[0] }

// The mouse and the brushes.

test "a sweep shows its cost as it goes, runs backward across months, and is saved" {
  tab = open_with(berlin())
  hold(tab, "2027-04-02", "2027-03-25")
  expect readout(tab) == "Mar 25 – Apr 2 costs 5 days, for 11 off in a row"
  expect month_ends(tab).starts_with("5 7 6 6 8 ")
  tab.pointer_up()
  tab.reload()
  expect vacation(tab, 3) == "25 30 31" and vacation(tab, 4) == "1 2"
  hold(tab, "2027-04-01", "2027-04-02")
  expect readout(tab) == "Apr 1 – 2 gives back 2 days"
  tab.pointer_up()
  expect vacation(tab, 4) == ""
}

test "pointing at a day tells its balance" {
  tab = open_with(berlin())
  tab.hover(cell("2027-03-31"))
  expect readout(tab) == "Wednesday, March 31: work · 6 days left after losing 3 to expiry"
}

test "half days, other kinds and the eraser" {
  tab = open_with(berlin())
  tab.click("Morning")
  tab.drag(cell("2027-01-04"), cell("2027-01-07"))
  tab.click("Sick")
  tab.click("Afternoon")
  tab.click(cell("2027-01-05"))
  tab.click("Erase")
  tab.click("Whole day")
  tab.click(cell("2027-01-06"))
  expect marked(tab, 1, ".am-vacation") == "4 5 7" and marked(tab, 1, ".pm-sick") == "5"
  expect month_ends(tab).starts_with("3½ 5½ 6 ")
}

// Fingers.

test "a tap paints once, and a right click doesn't paint" {
  tab = open_with(berlin())
  tab.tap(cell("2027-02-01"))
  tab.right_click(cell("2027-02-03"))
  expect vacation(tab, 2) == "1"
}

test "a finger sweeps, a second finger is ignored, and a scroll paints nothing" {
  tab = open_with(berlin())
  tab.finger_down(cell("2027-02-01"), 8.0, 15.0)
  tab.finger_move(cell("2027-02-03"), 8.0, 15.0)
  tab.finger_down(cell("2027-02-17"), 8.0, 15.0, finger: 2)
  tab.finger_up(finger: 2)
  tab.finger_up()
  tab.finger_down(cell("2027-02-10"), 8.0, 15.0)
  tab.cancel_touch()
  expect vacation(tab, 2) == "1 2 3"
}

// The keyboard.

test "the keyboard sweeps with Shift, and abandons the sweep if the focus leaves" {
  tab = open_with(berlin())
  tab.resize(1440, 900)
  tab.focus(cell("2027-03-01"))
  for key in ["right", "shift+right", "shift+right", "enter"] { tab.press(key) }
  expect vacation(tab, 3) == "2 3 4"
  for key in ["down", "f", "m", "space"] { tab.press(key) }
  expect marked(tab, 4, ".am-family.pm-work") == "1"
  for key in ["shift+right", "shift+tab"] { tab.press(key) }
  expect marked(tab, 4, ".am-family") == "1"
}

test "the arrows run between December and January, and stop at the leave year's ends" {
  tab = open_with(starting_in(4, "2027-04-01"))
  tab.resize(1440, 900)
  for (from, key, to) in [
    ("2027-12-31", "right", "2028-01-01"),
    ("2027-12-15", "down", "2028-01-12"),
    ("2028-01-12", "up", "2027-12-15"),
    ("2027-04-14", "up", "2027-04-14"),
    ("2028-03-15", "down", "2028-03-15"),
    ("2028-03-31", "right", "2028-03-31"),
  ] {
    tab.press_in(cell(from), key)
    expect tab.is_focused(cell(to))
  }
}

test "in a narrow window, Up doesn't put the cursor under the toolbar" {
  tab = open_with(berlin())
  tab.resize(390, 700)
  tab.focus(cell("2027-06-28"))
  for _ in 0..6 { tab.press("up") }
  expect not tab.bounding_box(css(".day:focus")).overlaps(tab.bounding_box(css(".toolbar")))
}

test "the cursor stays in sight, going either way in any window that scrolls" {
  set_time_limit(120s)
  (width, height) = each((320, 480), (683, 380), (1280, 330))
  tab = open_with(berlin())
  tab.resize(width, height)
  tab.focus(cell("2027-01-04"))
  for key in ["down", "up"] {
    for _ in 0..11 {
      tab.press(key)
      box = tab.bounding_box(css(".day:focus"))
      expect 0.0 <= box.y <= F64(height) - box.height
      expect not tab.bounding_boxes(css(".toolbar, #readout")).any(bar => bar.overlaps(box))
    }
  }
}

// Where a sweep can go.

test "a drag runs on into January, and its overdraft and its erasing go by the leave year" {
  set_time_limit(120s)
  var plan = starting_in(4, "2027-04-01")
  plan.allowance.earning.rate = 1
  tab = open_with(plan)
  expect year_on_show(tab) == "2027–28"
  tab.drag(cell("2027-12-27"), cell("2028-01-11"))
  expect figures(tab) == "12 12 0 0"
  expect tab.is_visible("Overdrawn from Jan 10 until Mar 1, by up to 2 days.")
  tab.click(cell("2028-01-12"))
  expect tab.is_visible("Overdrawn from Jan 10, 2028 until Apr 1, 2028, by up to 3 days.")
  expect figures(tab) == "12 13 0 −1"
  tab.click("Next year")
  expect figures(tab) == "11 0 0 11"
  tab.click(cell("2028-04-03"))
  tab.click("Previous year")
  tab.click(cell("2028-03-31"))
  expect vacation(tab, 3) == "31"
  tab.click("More")
  tab.click("Erase all leave in 2027–28")
  expect tab.is_visible("2027–28 has no leave now.")
  expect saved_plan(tab).bookings.keys() == [day("2028-04-03")]
}

test "days before the balance is counted can't be painted" {
  var plan = berlin()
  plan.allowance.start = day("2027-02-03")
  tab = open_with(plan)
  hold(tab, "2027-02-04", "2027-02-18")
  tab.point_at(cell("2027-02-18"), 8.0, -28.0)  // This is in January's row.
  tab.pointer_up()
  expect vacation(tab, 1) == "" and vacation(tab, 2) == "3 4"
}

test "a sweep stops at the end of 2099" {
  tab = open_with(starting_in(3, "2099-03-01"))
  tab.focus(cell("2099-12-30"))
  for _ in 0..3 { tab.press("shift+right") }
  expect readout(tab) == "Dec 30 – 31 costs 2 days, for 2 off in a row"
}

// Abandoning a sweep.

test "Escape abandons a sweep" {
  tab = open_with(berlin())
  hold(tab, "2027-06-01", "2027-06-03")
  expect vacation(tab, 6) == "1 2 3"
  tab.press("escape")
  tab.point_at(cell("2027-06-04"), 8.0, 15.0)
  tab.pointer_up()
  expect vacation(tab, 6) == "" and tab.is_disabled("Undo")
}

test "a sweep is abandoned if the window loses the focus" {
  tab = open_with(yearly(30, :germany))
  hold(tab, "2027-06-01", "2027-06-03")
  expect readout(tab) == "Jun 1 – 3 costs 3 days, for 3 off in a row"
  tab.hide()
  tab.show()
  tab.pointer_up()
  expect vacation(tab, 6) == "" and figures(tab) == "30 0 0 30" and tab.is_disabled("Undo")
}

test "a sweep is abandoned if a new starting month takes its year away" {
  tab = open_with(berlin())
  tab.click("Next year")
  tab.press_in(cell("2028-06-01"), "shift+right")
  expect vacation(tab, 6) == "1 2"
  save_elsewhere(tab, london())
  tab.press_in(cell("2027-03-02"), "enter")
  expect saved_plan(tab).bookings.keys() == [day("2027-03-02")]
}

// Undo, and other tabs.

test "Undo and Redo go a sweep at a time, and never take back another tab's work" {
  tab = open_with(berlin())
  tab.drag(cell("2027-06-01"), cell("2027-06-03"))
  tab.click(cell("2027-06-08"))
  tab.click("Undo")
  expect vacation(tab, 6) == "1 2 3"
  tab.press("ctrl+z")
  tab.click("Redo")
  expect vacation(tab, 6) == "1 2 3"
  open_tab("/").click(cell("2027-06-10"))
  expect vacation(tab, 6) == "1 2 3 10" and tab.is_disabled("Undo")
}

test "two tabs that paint at the same time keep both sweeps" {
  (tab, other) = (open_with(berlin()), open_tab("/"))
  tab.finger_down(cell("2027-02-01"), 8.0, 15.0)
  other.finger_down(cell("2027-02-10"), 8.0, 15.0)
  tab.finger_up()
  other.finger_up()
  expect vacation(tab, 2) == "1 10" and vacation(other, 2) == "1 10"
}
