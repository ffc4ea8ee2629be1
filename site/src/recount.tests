// Moving Count from, in the allowance form.
import random
import test_tabs { BrowserTab, css }
import ./allowance { Amount }
import ./calendar { Brush }
import ./payroll
import ./samples { berlin, day, days, lieu, plain, with_lieu, yearly }
import ./screens { count_from, figures, month_ends, open_with, save_elsewhere, saved_plan }

with test_tabs

// The two "Days left" figures.

const last_year = "Days left from last year"
const this_year = "Days left from this year"

// She starts with 15 days, and spends them in February.
fn spent_in_february() -> Plan {
  var plan = plain()
  plan.allowance.from_last_year = 30
  plan.paint(days("2027-02-01", "2027-02-19"), Brush {})
  plan
}

// What the two fields show, which for an empty one is its placeholder.
fn days_left(tab: BrowserTab) -> List<Text> {
  [last_year, this_year].map(field => {
    if tab.value(field) == "" {
      tab.attribute(field, "placeholder") else ""
    } else {
      tab.value(field)
    }
  })
}

test "days that she has spent don't come back when she moves Count from" {
  set_time_limit(120s)
  tab = open_with(spent_in_february())
  expect figures(tab) == "39 15 0 24"
  tab.click("Week and allowance")
  tab.type("Count from", "2027-03-01")
  expect days_left(tab) == ["", ""]
  for (field, typed) in [(last_year, "0"), (this_year, "4")] {
    tab.click("Save")
    expect tab.texts(css("dialog .alert")) == ["Enter “{field}” as of Mar 1, 2027, even if it's 0."]
    expect saved_plan(tab) == spent_in_february()
    tab.type(field, typed)
  }

  tab.click("Save")
  expect figures(tab) == "24 0 0 24"
  tab.click("Undo")
  expect figures(tab) == "39 15 0 24"
  tab.click("Redo")

  tab.click("Week and allowance")
  tab.type("Count from", "2027-01-01")
  expect days_left(tab) == ["", ""]
  tab.type(last_year, "15")
  tab.type(this_year, "0")
  tab.click("Save")
  expect figures(tab) == "39 15 0 24"
}

test "a figure that she has edited stays, and the other comes back with the saved date" {
  tab = open_with(spent_in_february())
  tab.click("Week and allowance")
  tab.type(this_year, "4")
  tab.type("Count from", "2027-03-01")
  expect days_left(tab) == ["", "4"]
  tab.type("Count from", "2027-01-01")
  expect days_left(tab) == ["15", "4"]
}

table Start | date: Str {
  saved     | "2027-02-01"
  earlier   | "2027-01-31"
  later     | "2027-03-01"
}

table Figure | typed: Str | halves: Amount {
  blank      | ""         | 0
  zero       | "0"        | 0
  as_saved   | "3"        | 6
  other      | "1.5"      | 3
}

test "however she edits the form, a new Count from has just the days that she entered" {
  set_time_limit(120s)
  var plan = plain(), rng = random.new(u64(each(0..24)))
  (plan.allowance.from_last_year, plan.allowance.from_this_year) = (6, 6)
  plan.allowance.start = day(Start.saved.date)
  tab = open_with(plan)
  tab.click("Week and allowance")

  var start = Start.saved, shown = [Figure.as_saved; 2], is_edited = [false; 2]
  for _ in 0..6 {
    if rng.below(2) == 0 {
      start = Start.all[rng.below(3)]
      tab.type("Count from", start.date)
      for i in 0..2 {
        if not is_edited[i] {
          shown[i] = if start == :saved { :as_saved } else { :blank }
        }
      }
    } else {
      i = rng.below(2)
      (shown[i], is_edited[i]) = (Figure.all[rng.below(4)], true)
      for typed in ["9", shown[i].typed] { tab.type([last_year, this_year][i], typed) }
    }

    expect tab.value(last_year) == shown[0].typed and tab.value(this_year) == shown[1].typed
  }

  tab.click("Save")
  is_refused = start != :saved and shown.has(:blank)
  if not is_refused {
    (plan.allowance.from_last_year, plan.allowance.from_this_year) =
      (shown[0].halves, shown[1].halves)
    plan.allowance.start = day(start.date)
  }

  expect tab.is_visible("Save") == is_refused and saved_plan(tab) == plan
}

test "if another tab has moved Count from, neither date takes the figures that the form opened with" {
  set_time_limit(120s)
  var theirs = spent_in_february()
  theirs.allowance.start = day("2027-03-01")
  (theirs.allowance.from_last_year, theirs.allowance.from_this_year) = (0, 8)
  tab = open_with(spent_in_february())
  tab.click("Week and allowance")
  save_elsewhere(tab, theirs, is_heard: each(true, false))
  tab.type("Count from", each("2027-01-01", "2027-03-01"))
  for _ in 0..2 { tab.click("Save") }
  expect saved_plan(tab) == theirs and days_left(tab) == ["", ""]
}

// What's left of her extra days.

fn count_from_april(tab: BrowserTab) {
  tab.click("Week and allowance")
  count_from(tab, "2027-04-01", "0", "6")
}

test "extra days that she has used don't come back when she moves the start" {
  tab = open_with(with_lieu())
  expect month_ends(tab).starts_with("5 5 7 9 ")
  count_from_april(tab)
  expect tab.value("Days left of Lieu") == ""
  tab.type("Days left of Lieu", "1")
  tab.click("Save")
  expect month_ends(tab).starts_with("9 11 12 ")
  tab.click("Extra days")
  expect tab.has_text(css(".extras li"), "Lieu: 1 day")
  expect tab.texts(css(".extras small")) == ["From Apr 1, 2027, use by Jun 30, 2027"]
  tab.click("Close")
  tab.click("Undo")
  expect saved_plan(tab) == with_lieu()
}

test "an answer that won't do is refused by name, and 0 removes the extra" {
  tab = open_with(with_lieu())
  count_from_april(tab)
  tab.type("Friday", "Off")
  for answer in ["", "3.5", "0.25", "-1", "0.125", "one"] {
    tab.type("Days left of Lieu", answer)
    tab.click("Save")
    expect tab.texts(css("dialog .alert"))
      == ["Enter what's left of “Lieu” in whole or half days, from 0 to 3."]
    expect saved_plan(tab) == with_lieu()
  }

  tab.type("Days left of Lieu", "0")
  tab.click("Save")
  expect saved_plan(tab).extras == [] and month_ends(tab).starts_with("8 ")
}

test "an answer is kept, with no trailing zeros, while she retypes the date" {
  tab = open_with(with_lieu())
  count_from_april(tab)
  tab.type("Days left of Lieu", "1")
  for date in ["", "2027-04-01"] { tab.type("Count from", date) }
  expect tab.value("Days left of Lieu") == "1"
  tab.click("Save")
  expect month_ends(tab).starts_with("9 ")
}

test "the form names just the extras from before the start that add to her balance" {
  var plan = berlin()
  start = day("2027-03-10")
  for from in start - 2..=start + 1 {
    for use_by in from..=start + 1 {
      plan.extras.push(Extra { name: "{from} to {use_by}", amount: 2, from, use_by })
    }
  }

  tab = open_with(plan)
  tab.click("Week and allowance")
  tab.type("Count from", "2027-03-10")
  plan.allowance.start = start
  without = Plan { ..plan, extras: [] }.outlook(2027).entries
  for extra in plan.extras {
    is_counted = Plan { ..plan, extras: [extra] }.outlook(2027).entries != without
    expect tab.has_text(css("dialog"), extra.name) == (extra.from < start and is_counted)
  }
}

test "extras that have ended or not begun are kept, and two that are alike get an answer each" {
  (ended, later) = (lieu(6, "2027-01-15", "2027-03-31"), lieu(6, "2027-04-01", "2027-06-30"))
  ending = lieu(6, "2027-01-15", "2027-04-01")
  tab = open_with(Plan { ..plain(), extras: [ended, ending, later, ending] })
  count_from_april(tab)
  expect tab.count(css(".recount input")) == 2
  tab.type(css(".recount label:nth-of-type(1) input"), "3")
  tab.type(css(".recount label:nth-of-type(2) input"), "0.5")
  tab.click("Save")
  expect saved_plan(tab).extras
    == [ended, lieu(6, "2027-04-01", "2027-04-01"), later, lieu(1, "2027-04-01", "2027-04-01")]
}

test "after a later start she has just what's left of each extra, however its dates lie" {
  set_time_limit(120s)
  (used, left) = (each(0, 1, 3), each(0, 1, 2))
  start = day("2027-03-10")
  var plan = plain(), remains = List<Extra>()
  for from in start - 2..=start + 1 {
    for use_by in from..=from + 3 {
      extra = Extra { name: "{from} to {use_by}", amount: used + left, from, use_by }
      plan.extras.push(extra)
      remains.push(if from < start { Extra { ..extra, amount: left } } else { extra })
    }
  }

  tab = open_with(plan)
  tab.click("Week and allowance")
  count_from(tab, "2027-03-10", "0", "0")
  for extra in remains {
    question = "Days left of {extra.name}"
    if tab.is_visible(question) { tab.type(question, "{F64(extra.amount) / 2.0}") }
  }

  tab.click("Save")
  plan.allowance.start = start
  payroll.expect_same(
    saved_plan(tab).outlook(2027).entries,
    payroll.books(plan.allowance, remains, day("2028-12-31"), _ => 0),
  )
}

test "nothing is asked or changed if the start stays or moves earlier" {
  var plan = with_lieu()
  plan.allowance.start = day("2027-03-01")
  start = each("2027-03-01", "2027-02-28")
  tab = open_with(plan)
  count_from_april(tab)
  tab.type("Days left of Lieu", "1")
  tab.type("Count from", start)
  expect not tab.is_visible("Days left of Lieu")
  tab.click("Save")
  expect saved_plan(tab).extras == plan.extras and saved_plan(tab).allowance.from_this_year == 12
}

test "moving Count from back doesn't restore an extra" {
  tab = open_with(Plan { ..yearly(30, :germany), extras: [lieu(6, "2027-01-15", "2027-06-30")] })
  expect figures(tab) == "33 0 3 30"
  tab.click("Week and allowance")
  count_from(tab, "2027-04-01", "0", "30")
  tab.type("Days left of Lieu", "1")
  tab.click("Save")
  expect figures(tab) == "31 0 1 30"

  tab.click("Week and allowance")
  count_from(tab, "2027-01-01", "0", "0")
  tab.click("Save")
  expect saved_plan(tab).allowance.start == day("2027-01-01") and figures(tab) == "31 0 1 30"
  tab.click("Extra days")
  expect tab.texts(css(".extras small")) == ["From Apr 1, 2027, use by Jun 30, 2027"]
}

test "an extra that another tab has just put in the place of hers needs its own answer" {
  tab = open_with(with_lieu())
  count_from_april(tab)
  tab.type("Days left of Lieu", "1")
  var theirs = with_lieu()
  theirs.extras[0].name = "Bonus"
  save_elsewhere(tab, theirs, is_heard: each(true, false))
  tab.click("Save")
  expect tab.has_text(css("dialog .alert"), "“Bonus”") and saved_plan(tab) == theirs
  expect tab.value("Days left of Bonus") == ""
  tab.type("Days left of Bonus", "2")
  tab.click("Save")
  expect month_ends(tab).starts_with("10 ")
}
