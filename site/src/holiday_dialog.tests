import test_tabs { css }
import ./calendar { Brush }
import ./samples { berlin, days, london, plain, yearly }
import ./screens { cell, marked, open_with, planned, saved_plan }

with test_tabs

test "changing any choice and changing it back leaves her plan as it was" {
  set_time_limit(120s)
  var plan = berlin()
  plan.holidays.worked = ["Whit Monday"]
  plan.holidays.own = [OwnHoliday { name: "Fair", day: samples.day("2027-05-04") }]
  plan.paint(days("2027-05-01", "2027-07-31"), Brush { kind: :unpaid })
  tab = open_with(plan)
  tab.click("Holidays")
  for country in tab.texts(css("dialog div.fields option")) {
    tab.type("Public holidays of", country)
    tab.type("Public holidays of", "Germany (nationwide)")
    expect saved_plan(tab) == plan
  }

  for row in 1..=9 {
    for _ in 0..2 { tab.click(css(".public label:nth-child({row}) input")) }
    expect saved_plan(tab) == plan
  }
}

// Public holidays.

test "she picks a country, and unticks a holiday that she works" {
  tab = open_with(berlin())
  tab.click("Holidays")
  tab.type("Public holidays of", "France")
  tab.click("Whit Monday May 17")
  tab.click("Close")
  expect marked(tab, 5, ".am-holiday") == "6" and marked(tab, 7, ".am-holiday") == "14"
  tab.click("Holidays")
  tab.click("Whit Monday May 17")
  tab.press("escape")
  expect marked(tab, 5, ".am-holiday") == "6 17"
}

test "a look at another country doesn't forget the holidays that she works" {
  tab = open_with(berlin())
  tab.click("Holidays")
  tab.click("Whit Monday May 17")
  tab.type("Public holidays of", "Spain (nationwide)")
  tab.type("Public holidays of", "Germany (nationwide)")
  expect not tab.is_checked("Whit Monday May 17")
}

test "an unticked holiday follows its name to another country" {
  tab = open_with(yearly(30, :germany))
  tab.click("Holidays")
  tab.click("Whit Monday May 17")
  tab.type("Public holidays of", "France")
  expect not tab.is_checked("Whit Monday May 17")
  tab.click("Close")
  expect tab.name_of(cell("2027-05-17")) == "Monday, May 17: work"
}

test "Christmas on a Saturday is free if she works all that day, and observed if only the morning" {
  (saturday, cost, free, listed) = each(
    (Part.whole, "5", "25 28", "Christmas Day Dec 25"),
    (Part.morning, "5½", "27 28", "Christmas Day (observed) Dec 27"),
  )

  var plan = plain()
  plan.holidays.region = :england
  plan.week[5] = saturday
  plan.paint(days("2027-12-20", "2027-12-26"), Brush {})
  tab = open_with(plan)
  expect planned(tab) == cost and marked(tab, 12, ".am-holiday") == free
  tab.click("Holidays")
  expect tab.is_checked(listed) and tab.is_checked("Boxing Day (observed) Dec 28")
}

test "a leave year lists its own holidays, with two Easters or none" {
  tab = open_with(london())
  tab.click("Holidays")
  listed = tab.texts(css(".public label"))
  expect listed.size == 10
    and listed[0] == "Good Friday Apr 3"
    and listed[9] == "Easter Monday Mar 29"
  tab.click(each("Good Friday Apr 3", "Good Friday Mar 26"))
  expect not tab.is_checked("Good Friday Apr 3") and not tab.is_checked("Good Friday Mar 26")
  for button in ["Close", "Next year", "Holidays"] { tab.click(button) }
  expect tab.is_visible("Your holidays in 2027–28")
  expect tab.texts(css(".public small"))
    == ["May 3", "May 31", "Aug 30", "Dec 27", "Dec 28", "Jan 3"]
}

// Her own.

test "a holiday of her own gives back the leave under it, until it's removed" {
  var plan = berlin()
  plan.paint(days("2027-12-24", "2027-12-24"), Brush {})
  tab = open_with(plan)
  tab.click("Holidays")
  tab.type("Name", "Christmas Eve")
  tab.click("Add holiday")
  expect tab.is_visible("Enter the date.")
  tab.type("Date", "2026-12-24")
  tab.type("Time off", "Afternoon")
  tab.click("Every year")
  tab.click("Add holiday")
  expect tab.texts(css(".own small")) == ["Dec 24, every year · Afternoon"]
  tab.click("Close")
  expect marked(tab, 12, ".am-vacation.pm-holiday") == "24" and planned(tab) == "½"
  tab.click("Holidays")
  tab.click("Remove Christmas Eve")
  tab.click("Close")
  expect planned(tab) == "1"
}

test "a holiday that she adds twice is listed once, and gets a name if she gives none" {
  tab = open_with(yearly(30, :germany))
  tab.click("Holidays")
  for _ in 0..2 {
    tab.type("Date", "2027-06-02")
    tab.click("Add holiday")
  }

  expect tab.texts(css(".own li")) == ["Holiday Jun 2, 2027 · Whole day"]
}
