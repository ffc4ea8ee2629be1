import test_tabs { css }
import ./allowance { Earning }
import ./calendar { Brush }
import ./samples { berlin, days, london, plain }
import ./screens { figures, open_with }

with test_tabs

// The figures, and the days that expire.

test "with nothing planned, all but the carryover would expire" {
  tab = open_with(berlin())
  expect figures(tab) == "27 0 22 5"
  expect tab.texts(css(".notices li"))
    == ["3 days would expire unused after Mar 31.", "19 days would expire unused after Dec 31."]
}

test "an April year loses days in June and March, and none in December" {
  tab = open_with(london())
  expect figures(tab) == "25 0 20 5"
  tab.click("Next year")
  expect figures(tab) == "30 0 25 5"
  expect tab.texts(css(".notices li"))
    == ["5 days would expire unused after Jun 30.", "20 days would expire unused after Mar 31."]
}

test "a loss that has already happened is told as one" {
  var plan = berlin()
  plan.allowance.carryover_month = 2
  expect open_with(plan).is_visible("3 days expired unused after Feb 28.")
}

test "a year far from the start has its own holidays and earnings" {
  var plan = berlin()
  plan.holidays.region = none
  plan.paint(days("2030-04-15", "2030-04-26"), Brush {})
  plan.holidays.region = :germany
  tab = open_with(plan)
  expect tab.count(css(".notices .overdrawn")) == 0
  for _ in 0..3 { tab.click("Next year") }
  expect figures(tab) == "29 8 16 5"
}

// Overdrafts.

test "overdrafts are told with their dates, even next year's" {
  var plan = berlin()
  plan.paint(days("2027-01-04", "2027-01-15"), Brush {})
  plan.paint(days("2027-06-01", "2027-06-01"), Brush { part: :morning })
  plan.paint(days("2027-09-01", "2027-09-30"), Brush { kind: :sick })
  plan.paint(days("2028-01-03", "2028-01-12"), Brush {})
  tab = open_with(plan)
  expect figures(tab) == "27 10½ 11½ 5"
  expect tab.texts(css(".notices li")) == [
    "Overdrawn from Jan 11 until Apr 1, by up to 5 days.",
    "Overdrawn from Jan 12, 2028 until Feb 1, 2028, by up to 1 day.",
    "11½ days would expire unused after Dec 31.",
    "Longest break: 17 days, Jan 1 – 17.",
  ]
  tab.click("Next year")
  expect figures(tab) == "29 8 16 5"
  expect tab.texts(css(".notices .overdrawn"))
    == ["Overdrawn from Jan 12 until Feb 1, by up to 1 day."]
}

test "an overdraft that runs over New Year has both its years, whichever is on show" {
  var plan = plain()
  plan.allowance.earning = Earning { rate: 1 }
  plan.paint(days("2027-12-06", "2027-12-24"), Brush {})
  tab = open_with(plan)
  if each(false, true) { tab.click("Next year") }
  expect tab.texts(css(".notices .overdrawn"))
    == ["Overdrawn from Dec 22, 2027 until Mar 1, 2028, by up to 3 days."]
}

test "an overdraft with no end has its year only when another is on show" {
  var plan = plain()
  plan.allowance.earning = Earning { rate: 0 }
  plan.paint(days("2027-12-06", "2027-12-06"), Brush {})
  tab = open_with(plan)
  expect tab.is_visible("Overdrawn from Dec 6, by up to 1 day.")
  tab.click("Next year")
  expect tab.is_visible("Overdrawn from Dec 6, 2027, by up to 1 day.")
}

// The longest break.

test "a Friday morning off isn't a break, since she's back after lunch" {
  var plan = berlin()
  plan.paint(days("2027-06-04", "2027-06-04"), Brush { part: :morning })
  tab = open_with(plan)
  expect not tab.has_text(css(".notices"), "Longest break") and tab.count(css(".day.in-break")) == 0
}
