import clock { FakeClock }
import test_tabs { css, open_tab }
import ./calendar { Brush }
import ./example { example_plan }
import ./plan { Plan }
import ./samples { berlin, day, days, london }
import ./screens {
  cell, count_from, figures, marked, month_ends, open_with, save_elsewhere, saved_plan, vacation,
  year_on_show,
}

with test_tabs

test "she replaces the example with her own terms" {
  tab = open_tab("/")
  tab.click("Make it mine")
  tab.type("Days earned", "1.25")
  expect tab.is_visible("That's 15 days in a year.")
  tab.type("Credited", "On the last day of each month")
  tab.type("Carryover limit, in days", "7.5")
  tab.type("Use them by", "The end of June")
  tab.type("Count from", "2027-03-10")
  tab.type("Days left from last year", "2")
  tab.type("Days left from this year", "0.5")
  tab.click("Save")
  tab.reload()
  expect month_ends(tab) == "3½ 5 6 5½ 6½ 8 9 10½ 11½ 7½"
  expect vacation(tab, 8) == "" and not tab.is_visible("Make it mine")
}

test "Make it mine drops the example's days from last year, and asks for her country" {
  tab = open_tab("/")
  tab.click("Make it mine")
  expect tab.value("Days earned") == "2" and tab.value("Carryover limit, in days") == "5"
  expect tab.value("Days left from last year") == "0"
  expect tab.value("Public holidays of") == "united_states"
  tab.type("Public holidays of", "Germany (nationwide)")
  tab.click("Save")
  expect figures(tab) == "24 0 19 5"
  expect tab.attribute(cell("2027-05-06"), "aria-label")
    == "Thursday, May 6 (Ascension Day): holiday"
  tab.click("Week and allowance")
  expect not tab.is_visible("Public holidays of")
  tab.click("Cancel")
  tab.click("Undo")
  expect figures(tab) == "28 11½ 11½ 5" and marked(tab, 5, ".am-holiday") == "31"
}

test "she can keep what she painted on the example" {
  tab = open_tab("/")
  tab.click("Make it mine")
  tab.click("Erase the leave that's painted on the example")
  tab.click("Save")
  expect vacation(tab, 3) == "12"
}

test "the example's Count from can move with both figures blank" {
  tab = open_tab("/")
  tab.click("Make it mine")
  count_from(tab, "2027-03-01", "", "")
  tab.click("Save")
  expect not tab.is_visible("Save") and figures(tab) == "20 0 15 5"
}

// The example's leave year.

test "she makes the example hers with an April year, and one Undo brings it back" {
  tab = open_tab("/")
  tab.click("Make it mine")
  expect tab.is_visible("What you can keep after December 31")
  tab.type("Leave year starts in", "April")
  expect tab.value("Count from") == "2026-04-01"
    and tab.is_visible("What you can keep after March 31")
  tab.type("Public holidays of", "England and Wales")
  tab.type("Days earned", "25")
  tab.type("In", "a year")
  tab.type("Credited", "All at once, on April 1")
  tab.type("Use them by", "The end of June")
  tab.click("Save")
  expect saved_plan(tab) == london()
  expect year_on_show(tab) == "2026–27" and figures(tab) == "25 0 20 5"
  for button in ["Next year", "Next year", "Undo"] { tab.click(button) }
  expect year_on_show(tab) == "2027" and tab.is_visible("Make it mine")
  tab.click("Redo")
  expect year_on_show(tab) == "2026–27"
}

test "the example's Count from follows each month that she chooses, until she edits it" {
  tab = open_tab("/")
  tab.click("Make it mine")
  for (month, start) in [
    ("December", "2026-12-01"), ("January", "2027-01-01"), ("March", "2027-03-01"),
  ] {
    tab.type("Leave year starts in", month)
    expect tab.value("Count from") == start
  }

  expect tab.is_visible("What you can keep after the end of February")
  for date in ["2027-02-10", "2027-03-01"] { tab.type("Count from", date) }
  tab.type("Leave year starts in", "June")
  expect tab.value("Count from") == "2027-03-01"
}

test "whatever the clock says, a month gives the example a Count from that's accepted" {
  (today, start) = each(("1970-01-01", "2000-01-01"), ("2250-06-01", "2099-04-01"))
  var device = FakeClock { ms: day(today) * 24h.ms() }
  with Clock = edit device {
    tab = open_tab("/")
    tab.click("Make it mine")
    tab.type("Leave year starts in", "April")
    tab.click("Save")
    expect saved_plan(tab).allowance.start == day(start)
  }
}

// Other tabs.

test "Make it mine doesn't undo the country that she has just chosen in another tab" {
  (tab, other) = (open_tab("/"), open_tab("/"))
  tab.click("Make it mine")
  other.click("Holidays")
  other.type("Public holidays of", "France")
  tab.click("Save")
  expect tab.has_text(css("dialog .alert"), "changed in another tab")
  tab.click("Cancel")
  tab.click("Make it mine")
  expect tab.value("Public holidays of") == "france"
}

test "Make it mine becomes the ordinary form if another tab makes the plan hers first" {
  var theirs = berlin()
  theirs.paint(days("2027-06-01", "2027-06-02"), Brush {})
  tab = open_tab("/")
  tab.click("Make it mine")
  tab.type("Days earned", "3")
  save_elsewhere(tab, theirs)
  expect not tab.is_visible("Public holidays of")
  expect not tab.is_visible("Erase the leave that's painted on the example")
  tab.type("Leave year starts in", "April")
  expect tab.value("Count from") == "2027-01-01"
  tab.click("Save")
  expect tab.has_text(css("dialog .alert"), "changed in another tab") and saved_plan(tab) == theirs
  tab.click("Save")
  (theirs.allowance.earning.rate, theirs.allowance.from_last_year) = (3, 0)
  theirs.allowance.years.first_month = 4
  expect saved_plan(tab) == theirs
}

test "the ordinary form becomes Make it mine if another tab brings the example back" {
  example = example_plan(2027, "")
  tab = open_with(berlin())
  tab.click("Week and allowance")
  save_elsewhere(tab, example)
  expect tab.value("Public holidays of") == "germany"
  expect not tab.is_checked("Erase the leave that's painted on the example")
  for _ in 0..2 { tab.click("Save") }
  expect saved_plan(tab) == Plan { ..berlin(), bookings: example.bookings }
}
