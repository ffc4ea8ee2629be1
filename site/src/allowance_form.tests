import test_tabs { css, open_blank_tab, open_tab }
import ./allowance { Earning }
import ./calendar { Brush }
import ./samples { berlin, day, days, plain, with_lieu }
import ./screens { count_from, figures, marked, month_ends, open_with, saved_plan, vacation }
import ./words

with test_tabs

test "a shorter week gives back leave, and a blank limit keeps every day" {
  var plan = berlin()
  plan.paint(days("2027-02-01", "2027-02-05"), Brush {})
  tab = open_with(plan)
  tab.click("Week and allowance")
  tab.type("Monday", "Off")
  tab.type("Friday", "Morning")
  tab.type("Days earned", "12")
  tab.type("In", "a year")
  tab.type("Carryover limit, in days", "")
  tab.type("Use them by", "No deadline")
  tab.click("Save")
  expect vacation(tab, 2) == "2 3 4" and marked(tab, 2, ".am-vacation.pm-rest") == "5"
  expect figures(tab) == "15 3½ 0 11½"
}

test "in a plan of her own, choosing a month changes nothing else" {
  var plan = with_lieu()
  tab = open_with(plan)
  tab.click("Week and allowance")
  tab.type("Leave year starts in", "February")
  tab.click("Save")
  plan.allowance.years.first_month = 2
  expect saved_plan(tab) == plan
  tab.click("Week and allowance")
  expect tab.value("Leave year starts in") == "2"
}

test "amounts are shown with no trailing zeros, and are saved again unchanged" {
  var plan = berlin()
  (plan.allowance.from_last_year, plan.allowance.from_this_year) = (5, 20)
  plan.allowance.earning = Earning { rate: 1.25 }
  tab = open_with(plan)
  tab.click("Week and allowance")
  expect tab.value("Days earned") == "1.25" and tab.value("Carryover limit, in days") == "5"
  expect tab.value("Days left from last year") == "2.5"
  expect tab.value("Days left from this year") == "10"
  tab.click("Save")
  expect saved_plan(tab) == plan and not tab.is_visible("Save")
}

test "she can type her own language's decimal mark" {
  tab = open_blank_tab()
  tab.set_language("de")
  tab.visit("/")
  tab.click("Make it mine")
  tab.type("Days earned", "2,08")
  tab.click("Save")
  expect saved_plan(tab).allowance.earning.rate == 2.08
}

// What Save refuses.

test "a mistake is explained, and Cancel leaves the plan as it was" {
  set_time_limit(120s)
  (field, typed, message) = each(
    ("Days earned", "", "Enter the days that you earn, up to 366 a year."),
    ("Days earned", "31", "Enter the days that you earn, up to 366 a year."),
    (
      "Days left from this year",
      "1.2",
      "In place of 1.2, enter whole or half days, from 0 to 366.",
    ),
    ("Count from", "1999-12-31", "Enter a date from 2000 to 2099."),
    ("Count from", "2027-04-01", "Last year's days expire in March, so none can be left on Apr 1."),
  )
  tab = open_with(berlin())
  tab.click("Week and allowance")
  count_from(tab, "2027-01-01", "3", "0")
  tab.type(field, typed)
  tab.click("Save")
  expect tab.has_text(css("dialog"), message)
  tab.click("Cancel")
  expect tab.is_disabled("Undo")
}

test "a week needs a working day" {
  tab = open_with(berlin())
  tab.click("Week and allowance")
  for name in words.weekday_names { tab.type(name, "Off") }
  tab.click("Save")
  expect tab.is_visible("Choose at least one working day.")
}

test "a limit that can't be read exactly is neither rounded nor taken for no limit" {
  tab = open_with(berlin())
  tab.click("Week and allowance")
  for typed in ["4.999", "five", "NaN", "1e30"] {
    tab.type("Carryover limit, in days", typed)
    tab.click("Save")
    expect tab.is_visible("Save") and saved_plan(tab) == berlin()
  }

  tab.type("Carryover limit, in days", "4.50")
  tab.click("Save")
  expect saved_plan(tab).allowance.carryover_limit == 9
}

test "she can't start with more of last year's days than her limit" {
  tab = open_with(berlin())
  tab.click("Week and allowance")
  tab.type("Days left from last year", "5.5")
  tab.click("Save")
  expect tab.is_visible(
    "You can keep only 5 days from last year. If you were allowed more, list the rest under Extra days."
  )
  tab.type("Days left from last year", "5")
  tab.click("Save")
  expect month_ends(tab).starts_with("7 9 6 ")
}

test "in a June year, last year's days are refused only once their deadline has come" {
  set_time_limit(120s)
  tab = open_with(plain())
  tab.click("Week and allowance")
  tab.type("Leave year starts in", "June")
  count_from(tab, "2026-06-01", "4", "0")
  tab.type("Credited", "On the last day of each month")
  tab.type("Carryover limit, in days", "5")
  tab.type("Use them by", "The end of March")
  tab.click("Save")
  expect figures(tab) == "28 0 23 5"
  expect tab.texts(css(".notices li"))
    == ["4 days would expire unused after Mar 31.", "19 days would expire unused after May 31."]

  tab.click("Week and allowance")
  count_from(tab, "2027-03-31", "4", "0")
  tab.click("Save")
  expect saved_plan(tab).allowance.start == day("2027-03-31") and figures(tab) == "10 0 5 5"

  tab.click("Week and allowance")
  for (deadline, start, date) in [
    ("March", "2027-04-01", "Apr 1"), ("September", "2027-02-01", "Feb 1"),
  ] {
    tab.type("Use them by", "The end of {deadline}")
    count_from(tab, start, "4", "0")
    tab.click("Save")
    expect tab.texts(css("dialog .alert"))
      == ["Last year's days expire in {deadline}, so none can be left on {date}."]
  }
}

// Other tabs.

test "a form that was left open doesn't undo another tab's rate, unless she saves it again" {
  (tab, other) = (open_with(berlin()), open_tab("/"))
  tab.click("Week and allowance")
  tab.type("Friday", "Off")
  other.click("Week and allowance")
  other.type("Days earned", "3")
  other.click("Save")
  tab.click("Save")
  expect month_ends(other).starts_with("6 9 9 ")
  expect tab.has_text(css("dialog .alert"), "changed in another tab")
  tab.click("Save")
  expect month_ends(other).starts_with("5 7 6 ")
  expect marked(other, 3, ".am-rest").starts_with("5 6 7 12 ")
}
