import test_tabs { css, open_blank_tab }
import ./calendar { Brush }
import ./samples { berlin, days }
import ./screens { cell, marked, month_ends, open_with, vacation }

with test_tabs

test "a first visit shows an example, with the holidays of her time zone" {
  tab = open_blank_tab()
  tab.set_time_zone("Europe/Paris")
  tab.visit("/")
  expect marked(tab, 7, ".am-holiday") == "14"
  expect vacation(tab, 8) == "2 3 4 5 6 9 10 11 12 13"
  expect marked(tab, 3, "[aria-current=date]") == "1"
}

test "the calendar draws leave, holidays, expiry, overdrafts and each month's balance" {
  var plan = berlin()
  plan.paint(days("2027-03-25", "2027-03-25"), Brush { part: :afternoon })
  plan.paint(days("2027-05-03", "2027-05-20"), Brush {})
  tab = open_with(plan)
  expect month_ends(tab) == "5 7 6 8 −2 0 2 4 6 8 10 5"
  expect marked(tab, 3, ".am-work.pm-vacation") == "25"
  expect marked(tab, 3, ".am-holiday") == "26 29" and marked(tab, 3, ".expiry") == "31"
  expect marked(tab, 3, ".am-rest") == "6 7 13 14 20 21 27 28"
  expect marked(tab, 5, ".overdrawn") == "19 20"
  expect tab.name_of(cell("2027-03-25"))
    == "Thursday, March 25: work in the morning, vacation in the afternoon"
  expect tab.name_of(cell("2027-03-26")) == "Friday, March 26 (Good Friday): holiday"
}

test "next year starts with what's carried over" {
  tab = open_with(berlin())
  expect tab.is_disabled("Previous year")
  tab.click("Next year")
  expect month_ends(tab) == "7 9 6 8 10 12 14 16 18 20 22 5"
}

test "weekdays line up from month to month" {
  tab = open_with(berlin())
  tab.resize(1440, 900)
  first_friday = tab.bounding_boxes(css(".heading .days span"))[4]
  for date in ["2027-01-01", "2027-03-05", "2027-12-03"] {
    expect tab.bounding_box(cell(date)).x == first_friday.x
  }
}
