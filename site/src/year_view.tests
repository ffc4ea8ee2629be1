import test_tabs { css, open_blank_tab }
import ./calendar { Brush }
import ./samples { berlin, days, london, starting_in }
import ./screens { cell, marked, month_ends, open_with, save_elsewhere, vacation, year_on_show }

with test_tabs

test "a first visit shows an example, with the holidays of her time zone" {
  tab = open_blank_tab()
  tab.set_time_zone("Europe/Paris")
  tab.visit("/")
  expect marked(tab, 7, ".am-holiday") == "14"
  expect vacation(tab, 8) == "2 3 4 5 6 9 10 11 12 13"
  expect marked(tab, 3, "[aria-current=date]") == "1"
}

test "the calendar draws leave, holidays, expiry, overdrafts and each month's balance" {
  var plan = berlin()
  plan.paint(days("2027-03-25", "2027-03-25"), Brush { part: :afternoon })
  plan.paint(days("2027-05-03", "2027-05-20"), Brush {})
  tab = open_with(plan)
  expect month_ends(tab) == "5 7 6 8 −2 0 2 4 6 8 10 5"
  expect marked(tab, 3, ".am-work.pm-vacation") == "25"
  expect marked(tab, 3, ".am-holiday") == "26 29" and marked(tab, 3, ".expiry") == "31"
  expect marked(tab, 3, ".am-rest") == "6 7 13 14 20 21 27 28"
  expect marked(tab, 5, ".overdrawn") == "19 20"
  expect tab.name_of(cell("2027-03-25"))
    == "Thursday, March 25: work in the morning, vacation in the afternoon"
  expect tab.name_of(cell("2027-03-26")) == "Friday, March 26 (Good Friday): holiday"
}

test "next year starts with what's carried over" {
  tab = open_with(berlin())
  expect tab.is_disabled("Previous year")
  tab.click("Next year")
  expect month_ends(tab) == "7 9 6 8 10 12 14 16 18 20 22 5"
}

test "weekdays line up from month to month" {
  tab = open_with(berlin())
  tab.resize(1440, 900)
  first_friday = tab.bounding_boxes(css(".heading .days span"))[4]
  for date in ["2027-01-01", "2027-03-05", "2027-12-03"] {
    expect tab.bounding_box(cell(date)).x == first_friday.x
  }
}

test "a leave year has its months in order, and shows their years if it spans two" {
  tab = open_with(london())
  expect year_on_show(tab) == "2026–27" and tab.is_disabled("Previous year")
  expect tab.texts(css(".month h3")).join(" ")
    == "Apr 2026 May Jun Jul Aug Sep Oct Nov Dec Jan 2027 Feb Mar"
  expect open_with(berlin()).texts(css(".month h3")).join(" ")
    == "Jan Feb Mar Apr May Jun Jul Aug Sep Oct Nov Dec"
}

test "a leave year can show days outside 2000 to 2099, which can't be painted" {
  set_time_limit(120s)
  last = open_with(starting_in(3, "2099-03-01"))
  expect year_on_show(last) == "2099–2100" and last.is_disabled("Next year")
  expect last.is_enabled(cell("2099-12-31")) and last.count(css(".day:disabled")) == 31 + 28

  first = open_with(starting_in(12, "2000-01-01"))
  for _ in 1999..2026 { first.click("Previous year") }
  expect year_on_show(first) == "1999–2000" and first.is_disabled("Previous year")
  expect first.is_enabled(cell("2000-01-01")) and first.count(css(".day:disabled")) == 31
}

test "a year that spans two has its title beside the page's name on the narrowest phone" {
  tab = open_with(london())
  tab.resize(320, 800)
  (name, picker) = (tab.bounding_box(css("h1")), tab.bounding_box(css(".year-picker")))
  expect name.x + name.width <= picker.x <= 320.0 - picker.width
}

test "a year that spans two takes no more room on paper" {
  tab = open_with(berlin())
  tab.resize(980, 740)
  tab.set_printing(true)
  sheet = tab.bounding_box(css(".app"))
  save_elsewhere(tab, london())
  expect year_on_show(tab) == "2026–27" and tab.bounding_box(css(".app")) == sheet
}
