import clock { FakeClock }
import random
import test_tabs { BrowserTab, css, open_blank_tab, open_tab }
import ./allowance { Amount, Earning, Extra }
import ./calendar { Brush }
import ./payroll
import ./samples { berlin, day, days, london, plain }
import ./screens {
  cell, figures, marked, month_ends, open_with, save_elsewhere, saved_plan, vacation, year_on_show,
}
import ./plan { Plan }

with test_tabs

const last_year = "Days left from last year"
const this_year = "Days left from this year"

fn count_from(tab: BrowserTab, date: Str, from_last_year: Str, from_this_year: Str) {
  tab.type("Count from", date)
  tab.type(last_year, from_last_year)
  tab.type(this_year, from_this_year)
}

test "she replaces the example with her own terms" {
  tab = open_tab("/")
  tab.click("Make it mine")
  tab.type("Days earned", "1.25")
  expect tab.is_visible("That's 15 days in a year.")
  tab.type("Credited", "On the last day of each month")
  tab.type("Carryover limit, in days", "7.5")
  tab.type("Use them by", "The end of June")
  tab.type("Count from", "2027-03-10")
  tab.type("Days left from last year", "2")
  tab.type("Days left from this year", "0.5")
  tab.click("Save")
  tab.reload()
  expect month_ends(tab) == "3½ 5 6 5½ 6½ 8 9 10½ 11½ 7½"
  expect vacation(tab, 8) == "" and not tab.is_visible("Make it mine")
}

test "Make it mine drops the example's days from last year, and asks for her country" {
  tab = open_tab("/")
  tab.click("Make it mine")
  expect tab.value("Days earned") == "2" and tab.value("Carryover limit, in days") == "5"
  expect tab.value("Days left from last year") == "0"
  expect tab.value("Public holidays of") == "united_states"
  tab.type("Public holidays of", "Germany (nationwide)")
  tab.click("Save")
  expect figures(tab) == "24 0 19 5"
  expect tab.attribute(cell("2027-05-06"), "aria-label")
    == "Thursday, May 6 (Ascension Day): holiday"
  tab.click("Week and allowance")
  expect not tab.is_visible("Public holidays of")
  tab.click("Cancel")
  tab.click("Undo")
  expect figures(tab) == "28 11½ 11½ 5" and marked(tab, 5, ".am-holiday") == "31"
}

test "Make it mine doesn't undo the country that she has just chosen in another tab" {
  (tab, other) = (open_tab("/"), open_tab("/"))
  tab.click("Make it mine")
  other.click("Holidays")
  other.type("Public holidays of", "France")
  tab.click("Save")
  expect tab.has_text(css("dialog .alert"), "changed in another tab")
  tab.click("Cancel")
  tab.click("Make it mine")
  expect tab.value("Public holidays of") == "france"
}

test "she can keep what she painted on the example" {
  tab = open_tab("/")
  tab.click("Make it mine")
  tab.click("Erase the leave that's painted on the example")
  tab.click("Save")
  expect vacation(tab, 3) == "12"
}

test "a shorter week gives back leave, and a blank limit keeps every day" {
  var plan = berlin()
  plan.paint(days("2027-02-01", "2027-02-05"), Brush {})
  tab = open_with(plan)
  tab.click("Week and allowance")
  tab.type("Monday", "Off")
  tab.type("Friday", "Morning")
  tab.type("Days earned", "12")
  tab.type("In", "a year")
  tab.type("Carryover limit, in days", "")
  tab.type("Use them by", "No deadline")
  tab.click("Save")
  expect vacation(tab, 2) == "2 3 4" and marked(tab, 2, ".am-vacation.pm-rest") == "5"
  expect figures(tab) == "15 3½ 0 11½"
}

test "a mistake is explained, and Cancel leaves the plan as it was" {
  set_time_limit(120s)
  (field, typed, message) = each(
    ("Days earned", "", "Enter the days that you earn, up to 366 a year."),
    ("Days earned", "31", "Enter the days that you earn, up to 366 a year."),
    (
      "Days left from this year",
      "1.2",
      "In place of 1.2, enter whole or half days, from 0 to 366.",
    ),
    ("Count from", "1999-12-31", "Enter a date from 2000 to 2099."),
    ("Count from", "2027-04-01", "Last year's days expire in March, so none can be left on Apr 1."),
  )
  tab = open_with(berlin())
  tab.click("Week and allowance")
  count_from(tab, "2027-01-01", "3", "0")
  tab.type(field, typed)
  tab.click("Save")
  expect tab.has_text(css("dialog"), message)
  tab.click("Cancel")
  expect tab.is_disabled("Undo")
}

test "amounts are shown with no trailing zeros, and are saved again unchanged" {
  var plan = berlin()
  (plan.allowance.from_last_year, plan.allowance.from_this_year) = (5, 20)
  plan.allowance.earning = Earning { rate: 1.25 }
  tab = open_with(plan)
  tab.click("Week and allowance")
  expect tab.value("Days earned") == "1.25" and tab.value("Carryover limit, in days") == "5"
  expect tab.value("Days left from last year") == "2.5"
  expect tab.value("Days left from this year") == "10"
  tab.click("Save")
  expect saved_plan(tab) == plan and not tab.is_visible("Save")
}

test "a limit that can't be read exactly is neither rounded nor taken for no limit" {
  tab = open_with(berlin())
  tab.click("Week and allowance")
  for typed in ["4.999", "five", "NaN", "1e30"] {
    tab.type("Carryover limit, in days", typed)
    tab.click("Save")
    expect tab.is_visible("Save") and saved_plan(tab) == berlin()
  }

  tab.type("Carryover limit, in days", "4.50")
  tab.click("Save")
  expect saved_plan(tab).allowance.carryover_limit == 9
}

test "she can type her own language's decimal mark" {
  tab = open_blank_tab()
  tab.set_language("de")
  tab.visit("/")
  tab.click("Make it mine")
  tab.type("Days earned", "2,08")
  tab.click("Save")
  expect saved_plan(tab).allowance.earning.rate == 2.08
}

test "a week needs a working day" {
  tab = open_with(berlin())
  tab.click("Week and allowance")
  for name in words.weekday_names { tab.type(name, "Off") }
  tab.click("Save")
  expect tab.is_visible("Choose at least one working day.")
}

test "she can't start with more of last year's days than her limit" {
  tab = open_with(berlin())
  tab.click("Week and allowance")
  tab.type("Days left from last year", "5.5")
  tab.click("Save")
  expect tab.is_visible(
    "You can keep only 5 days from last year. If you were allowed more, list the rest under Extra days."
  )
  tab.type("Days left from last year", "5")
  tab.click("Save")
  expect month_ends(tab).starts_with("7 9 6 ")
}

test "a form that was left open doesn't undo another tab's rate, unless she saves it again" {
  (tab, other) = (open_with(berlin()), open_tab("/"))
  tab.click("Week and allowance")
  tab.type("Friday", "Off")
  other.click("Week and allowance")
  other.type("Days earned", "3")
  other.click("Save")
  tab.click("Save")
  expect month_ends(other).starts_with("6 9 9 ")
  expect tab.has_text(css("dialog .alert"), "changed in another tab")
  tab.click("Save")
  expect month_ends(other).starts_with("5 7 6 ")
  expect marked(other, 3, ".am-rest").starts_with("5 6 7 12 ")
}

fn lieu(halves: Amount, from: Str, use_by: Str) -> Extra {
  Extra { name: "Lieu", amount: halves, from: day(from), use_by: day(use_by) }
}

// She has used two of her three days in lieu.
fn with_lieu() -> Plan {
  var plan = Plan { ..plain(), extras: [lieu(6, "2027-01-15", "2027-06-30")] }
  plan.paint(days("2027-02-01", "2027-02-02"), Brush {})
  plan
}

fn count_from_april(tab: BrowserTab) {
  tab.click("Week and allowance")
  count_from(tab, "2027-04-01", "0", "6")
}

test "extra days that she has used don't come back when she moves the start" {
  tab = open_with(with_lieu())
  expect month_ends(tab).starts_with("5 5 7 9 ")
  count_from_april(tab)
  expect tab.value("Days left of Lieu") == ""
  tab.type("Days left of Lieu", "1")
  tab.click("Save")
  expect month_ends(tab).starts_with("9 11 12 ")
  tab.click("Extra days")
  expect tab.has_text(css(".extras li"), "Lieu: 1 day")
  expect tab.texts(css(".extras small")) == ["From Apr 1, 2027, use by Jun 30, 2027"]
  tab.click("Close")
  tab.click("Undo")
  expect saved_plan(tab) == with_lieu()
}

test "an answer that won't do is refused by name, and 0 removes the extra" {
  tab = open_with(with_lieu())
  count_from_april(tab)
  tab.type("Friday", "Off")
  for answer in ["", "3.5", "0.25", "-1", "0.125", "one"] {
    tab.type("Days left of Lieu", answer)
    tab.click("Save")
    expect tab.texts(css("dialog .alert"))
      == ["Enter what's left of “Lieu” in whole or half days, from 0 to 3."]
    expect saved_plan(tab) == with_lieu()
  }

  tab.type("Days left of Lieu", "0")
  tab.click("Save")
  expect saved_plan(tab).extras == [] and month_ends(tab).starts_with("8 ")
}

test "the form names just the extras from before the start that add to her balance" {
  var plan = berlin()
  start = day("2027-03-10")
  for from in start - 2..=start + 1 {
    for use_by in from..=start + 1 {
      plan.extras.push(Extra { name: "{from} to {use_by}", amount: 2, from, use_by })
    }
  }

  tab = open_with(plan)
  tab.click("Week and allowance")
  tab.type("Count from", "2027-03-10")
  plan.allowance.start = start
  without = Plan { ..plan, extras: [] }.outlook(2027).entries
  for extra in plan.extras {
    is_counted = Plan { ..plan, extras: [extra] }.outlook(2027).entries != without
    expect tab.has_text(css("dialog"), extra.name) == (extra.from < start and is_counted)
  }
}

test "extras that have ended or not begun are kept, and two that are alike get an answer each" {
  (ended, later) = (lieu(6, "2027-01-15", "2027-03-31"), lieu(6, "2027-04-01", "2027-06-30"))
  ending = lieu(6, "2027-01-15", "2027-04-01")
  tab = open_with(Plan { ..plain(), extras: [ended, ending, later, ending] })
  count_from_april(tab)
  expect tab.count(css(".recount input")) == 2
  tab.type(css(".recount label:nth-of-type(1) input"), "3")
  tab.type(css(".recount label:nth-of-type(2) input"), "0.5")
  tab.click("Save")
  expect saved_plan(tab).extras
    == [ended, lieu(6, "2027-04-01", "2027-04-01"), later, lieu(1, "2027-04-01", "2027-04-01")]
}

test "nothing is asked or changed if the start stays or moves earlier" {
  var plan = with_lieu()
  plan.allowance.start = day("2027-03-01")
  start = each("2027-03-01", "2027-02-28")
  tab = open_with(plan)
  count_from_april(tab)
  tab.type("Days left of Lieu", "1")
  tab.type("Count from", start)
  expect not tab.is_visible("Days left of Lieu")
  tab.click("Save")
  expect saved_plan(tab).extras == plan.extras and saved_plan(tab).allowance.from_this_year == 12
}

test "an answer is kept, with no trailing zeros, while she retypes the date" {
  tab = open_with(with_lieu())
  count_from_april(tab)
  tab.type("Days left of Lieu", "1")
  for date in ["", "2027-04-01"] { tab.type("Count from", date) }
  expect tab.value("Days left of Lieu") == "1"
  tab.click("Save")
  expect month_ends(tab).starts_with("9 ")
}

test "an extra that another tab has just put in the place of hers needs its own answer" {
  tab = open_with(with_lieu())
  count_from_april(tab)
  tab.type("Days left of Lieu", "1")
  var theirs = with_lieu()
  theirs.extras[0].name = "Bonus"
  save_elsewhere(tab, theirs, is_heard: each(true, false))
  tab.click("Save")
  expect tab.has_text(css("dialog .alert"), "“Bonus”") and saved_plan(tab) == theirs
  expect tab.value("Days left of Bonus") == ""
  tab.type("Days left of Bonus", "2")
  tab.click("Save")
  expect month_ends(tab).starts_with("10 ")
}

test "after a later start she has just what's left of each extra, however its dates lie" {
  set_time_limit(120s)
  (used, left) = (each(0, 1, 3), each(0, 1, 2))
  start = day("2027-03-10")
  var plan = plain(), remains = List<Extra>()
  for from in start - 2..=start + 1 {
    for use_by in from..=from + 3 {
      extra = Extra { name: "{from} to {use_by}", amount: used + left, from, use_by }
      plan.extras.push(extra)
      remains.push(if from < start { Extra { ..extra, amount: left } } else { extra })
    }
  }

  tab = open_with(plan)
  tab.click("Week and allowance")
  count_from(tab, "2027-03-10", "0", "0")
  for extra in remains {
    question = "Days left of {extra.name}"
    if tab.is_visible(question) { tab.type(question, "{F64(extra.amount) / 2.0}") }
  }

  tab.click("Save")
  plan.allowance.start = start
  payroll.expect_same(
    saved_plan(tab).outlook(2027).entries,
    payroll.books(plan.allowance, remains, day("2028-12-31"), _ => 0),
  )
}

test "she makes the example hers with an April year, and one Undo brings it back" {
  tab = open_tab("/")
  tab.click("Make it mine")
  expect tab.is_visible("What you can keep after December 31")
  tab.type("Leave year starts in", "April")
  expect tab.value("Count from") == "2026-04-01"
    and tab.is_visible("What you can keep after March 31")
  tab.type("Public holidays of", "England and Wales")
  tab.type("Days earned", "25")
  tab.type("In", "a year")
  tab.type("Credited", "All at once, on April 1")
  tab.type("Use them by", "The end of June")
  tab.click("Save")
  expect saved_plan(tab) == london()
  expect year_on_show(tab) == "2026–27" and figures(tab) == "25 0 20 5"
  for button in ["Next year", "Next year", "Undo"] { tab.click(button) }
  expect year_on_show(tab) == "2027" and tab.is_visible("Make it mine")
  tab.click("Redo")
  expect year_on_show(tab) == "2026–27"
}

test "the example's Count from follows each month that she chooses, until she edits it" {
  tab = open_tab("/")
  tab.click("Make it mine")
  for (month, start) in [
    ("December", "2026-12-01"), ("January", "2027-01-01"), ("March", "2027-03-01"),
  ] {
    tab.type("Leave year starts in", month)
    expect tab.value("Count from") == start
  }

  expect tab.is_visible("What you can keep after the end of February")
  for date in ["2027-02-10", "2027-03-01"] { tab.type("Count from", date) }
  tab.type("Leave year starts in", "June")
  expect tab.value("Count from") == "2027-03-01"
}

test "whatever the clock says, a month gives the example a Count from that's accepted" {
  (today, start) = each(("1970-01-01", "2000-01-01"), ("2250-06-01", "2099-04-01"))
  var device = FakeClock { ms: day(today) * 24h.ms() }
  with Clock = edit device {
    tab = open_tab("/")
    tab.click("Make it mine")
    tab.type("Leave year starts in", "April")
    tab.click("Save")
    expect saved_plan(tab).allowance.start == day(start)
  }
}

test "in a plan of her own, choosing a month changes nothing else" {
  var plan = with_lieu()
  tab = open_with(plan)
  tab.click("Week and allowance")
  tab.type("Leave year starts in", "February")
  tab.click("Save")
  plan.allowance.years.first_month = 2
  expect saved_plan(tab) == plan
  tab.click("Week and allowance")
  expect tab.value("Leave year starts in") == "2"
}

test "in a June year, last year's days are refused only once their deadline has come" {
  set_time_limit(120s)
  tab = open_with(plain())
  tab.click("Week and allowance")
  tab.type("Leave year starts in", "June")
  count_from(tab, "2026-06-01", "4", "0")
  tab.type("Credited", "On the last day of each month")
  tab.type("Carryover limit, in days", "5")
  tab.type("Use them by", "The end of March")
  tab.click("Save")
  expect figures(tab) == "28 0 23 5"
  expect tab.texts(css(".notices li"))
    == ["4 days would expire unused after Mar 31.", "19 days would expire unused after May 31."]

  tab.click("Week and allowance")
  count_from(tab, "2027-03-31", "4", "0")
  tab.click("Save")
  expect saved_plan(tab).allowance.start == day("2027-03-31") and figures(tab) == "10 0 5 5"

  tab.click("Week and allowance")
  for (deadline, start, date) in [
    ("March", "2027-04-01", "Apr 1"), ("September", "2027-02-01", "Feb 1"),
  ] {
    tab.type("Use them by", "The end of {deadline}")
    count_from(tab, start, "4", "0")
    tab.click("Save")
    expect tab.texts(css("dialog .alert"))
      == ["Last year's days expire in {deadline}, so none can be left on {date}."]
  }
}

// She starts with 15 days, and spends them in February.
fn spent_in_february() -> Plan {
  var plan = plain()
  plan.allowance.from_last_year = 30
  plan.paint(days("2027-02-01", "2027-02-19"), Brush {})
  plan
}

// What the two fields show, which for an empty one is its placeholder.
fn days_left(tab: BrowserTab) -> List<Text> {
  [last_year, this_year].map(field => {
    if tab.value(field) == "" {
      tab.attribute(field, "placeholder") else ""
    } else {
      tab.value(field)
    }
  })
}

test "days that she has spent don't come back when she moves Count from" {
  set_time_limit(120s)
  tab = open_with(spent_in_february())
  expect figures(tab) == "39 15 0 24"
  tab.click("Week and allowance")
  tab.type("Count from", "2027-03-01")
  expect days_left(tab) == ["", ""]
  for (field, typed) in [(last_year, "0"), (this_year, "4")] {
    tab.click("Save")
    expect tab.texts(css("dialog .alert")) == ["Enter “{field}” as of Mar 1, 2027, even if it's 0."]
    expect saved_plan(tab) == spent_in_february()
    tab.type(field, typed)
  }

  tab.click("Save")
  expect figures(tab) == "24 0 0 24"
  tab.click("Undo")
  expect figures(tab) == "39 15 0 24"
  tab.click("Redo")

  tab.click("Week and allowance")
  tab.type("Count from", "2027-01-01")
  expect days_left(tab) == ["", ""]
  tab.type(last_year, "15")
  tab.type(this_year, "0")
  tab.click("Save")
  expect figures(tab) == "39 15 0 24"
}

test "a figure that she has edited stays, and the other comes back with the saved date" {
  tab = open_with(spent_in_february())
  tab.click("Week and allowance")
  tab.type(this_year, "4")
  tab.type("Count from", "2027-03-01")
  expect days_left(tab) == ["", "4"]
  tab.type("Count from", "2027-01-01")
  expect days_left(tab) == ["15", "4"]
}

table Start | date: Str {
  saved     | "2027-02-01"
  earlier   | "2027-01-31"
  later     | "2027-03-01"
}

table Figure | typed: Str | halves: Amount {
  blank      | ""         | 0
  zero       | "0"        | 0
  as_saved   | "3"        | 6
  other      | "1.5"      | 3
}

test "however she edits the form, a new Count from has just the days that she entered" {
  set_time_limit(120s)
  var plan = plain(), rng = random.new(u64(each(0..24)))
  (plan.allowance.from_last_year, plan.allowance.from_this_year) = (6, 6)
  plan.allowance.start = day(Start.saved.date)
  tab = open_with(plan)
  tab.click("Week and allowance")

  var start = Start.saved, shown = [Figure.as_saved; 2], is_edited = [false; 2]
  for _ in 0..6 {
    if rng.below(2) == 0 {
      start = Start.all[rng.below(3)]
      tab.type("Count from", start.date)
      for i in 0..2 {
        if not is_edited[i] {
          shown[i] = if start == :saved { :as_saved } else { :blank }
        }
      }
    } else {
      i = rng.below(2)
      (shown[i], is_edited[i]) = (Figure.all[rng.below(4)], true)
      for typed in ["9", shown[i].typed] { tab.type([last_year, this_year][i], typed) }
    }

    expect tab.value(last_year) == shown[0].typed and tab.value(this_year) == shown[1].typed
  }

  tab.click("Save")
  is_refused = start != :saved and shown.has(:blank)
  if not is_refused {
    (plan.allowance.from_last_year, plan.allowance.from_this_year) =
      (shown[0].halves, shown[1].halves)
    plan.allowance.start = day(start.date)
  }

  expect tab.is_visible("Save") == is_refused and saved_plan(tab) == plan
}

test "if another tab has moved Count from, neither date takes the figures that the form opened with" {
  set_time_limit(120s)
  var theirs = spent_in_february()
  theirs.allowance.start = day("2027-03-01")
  (theirs.allowance.from_last_year, theirs.allowance.from_this_year) = (0, 8)
  tab = open_with(spent_in_february())
  tab.click("Week and allowance")
  save_elsewhere(tab, theirs, is_heard: each(true, false))
  tab.type("Count from", each("2027-01-01", "2027-03-01"))
  for _ in 0..2 { tab.click("Save") }
  expect saved_plan(tab) == theirs and days_left(tab) == ["", ""]
}
