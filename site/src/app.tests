import clock { FakeClock }
import test_tabs { BrowserTab, css, open_tab, wait }
import ./allowance { Extra }
import ./calendar { Brush }
import ./holidays { OwnHoliday }
import ./samples { berlin, day, days, london, starting_in, yearly }
import ./screens {
  card, cell, figures, marked, month_ends, offers, open_with, open_with_text, save_elsewhere,
  saved_plan, vacation, year_on_show,
}

with test_tabs

test "the README's example runs as shown" {
  set_time_limit(120s)
  tab = open_tab("/")
  tab.click("Make it mine")
  tab.type("Public holidays of", "Germany (nationwide)")
  tab.type("Days earned", "30")
  tab.type("In", "a year")
  tab.type("Credited", "All at once, on January 1")
  expect tab.value("Carryover limit, in days") == "5" and tab.value("Use them by") == "3"
  tab.click("Save")
  expect figures(tab) == "30 0 25 5"
  tab.drag(cell("2027-08-02"), cell("2027-08-13"))
  expect figures(tab) == "30 10 15 5"
  expect offers(tab)[0] == "4 days off for 1" and tab.has_text(card(1), "May 6 – 9")
  tab.click(card(1))
  expect figures(tab) == "30 11 14 5"
  tab.click("Requests")
  tab.click("Copy")
  expect tab.copied() == """
    Hello,

    I'd like to request this time off:

    - Vacation, 1 day: Friday, May 7, 2027. Back on Monday, May 10.
    - Vacation, 10 days: Monday, August 2 to Friday, August 13, 2027. Back on Monday, August 16.

    In all, that's 11 days of vacation.

    Thank you!
    """
}

test "random use never breaks the page" {
  set_time_limit(120s)
  open_tab("/").run_random_steps(60)
}

// Small screens.

test "the page fits a phone, where Down goes to the next week" {
  tab = open_with(berlin())
  tab.resize(360, 800)
  for name in ["Bridges", "Requests", "Statement"] {
    tab.click(name)
    expect not tab.overflows_horizontally(css("html"))
  }

  tab.press_in(cell("2027-03-01"), "down")
  expect tab.is_focused(cell("2027-03-08"))
}

test "a phone's first screen has the figures and days to paint, and a link to the bridges" {
  tab = open_tab("/")
  tab.resize(390, 800)
  hint = tab.bounding_box(css("#readout"))
  for target in [css(".figures"), cell("2027-01-04"), cell("2027-01-15")] {
    box = tab.bounding_box(target)
    expect 0.0 <= box.y <= 800.0 - box.height and not box.overlaps(hint)
  }

  tab.click("Bridges, requests and statement ↓")
  expect 0.0 <= tab.bounding_box("Spend my expiring days on bridges").y < 800.0
}

test "on a phone, a bridge is previewed without moving its card" {
  tab = open_with(berlin())
  tab.resize(390, 800)
  height = tab.bounding_box(css(".board")).height
  tab.point_at(card(1), 20.0, 20.0)
  wait(1s)
  expect tab.bounding_box(css(".board")).height == height and vacation(tab, 5) == "7"
  tab.hover(css(".legend"))
  expect vacation(tab, 5) == ""
}

test "the hint never covers the chart, wherever any window is scrolled" {
  set_time_limit(120s)
  (width, height) = each((320, 480), (390, 800), (683, 380), (839, 600), (1280, 330))
  tab = open_tab("/")
  tab.resize(width, height)
  for target in [
    css("h1"), css(".figures"), cell("2027-01-04"), cell("2027-12-31"), css(".chart"),
  ] {
    tab.hover(target)
    expect not tab.bounding_box(css("#readout")).overlaps(tab.bounding_box(css(".chart")))
  }
}

// The saved plan.

test "she's told if her saved plan is damaged" {
  tab = open_with_text("not a plan")
  expect tab.has_text(css(".alert"), "Your saved plan couldn't be read.")
}

test "no form that's left open takes back any part of what another tab has saved" {
  set_time_limit(120s)
  (form, field, typed, button) = each(
    ("Week and allowance", "Days earned", "2", "Save"),
    ("Holidays", "Date", "2027-06-02", "Add holiday"),
    ("Extra days", "Days", "1", "Add days"),
  )

  var theirs = berlin()
  match each("week", "allowance", "leave year", "the rest") {
    "week" => theirs.week[0] = :morning
    "allowance" => theirs.allowance.carryover_month = 6
    "leave year" => theirs.allowance.years.first_month = 4
    else => {
      fair = day("2027-09-01")
      theirs.holidays.own.push(OwnHoliday { name: "Theirs", day: fair })
      theirs.extras.push(Extra { name: "Theirs", amount: 1, from: fair, use_by: fair })
      theirs.paint(days("2027-07-01", "2027-07-02"), Brush {})
    }
  }

  tab = open_with(berlin())
  tab.click(form)
  tab.type(field, typed)
  save_elsewhere(tab, theirs, is_heard: each(true, false))
  tab.click(button)

  var saved = saved_plan(tab)
  saved.holidays.own.retain(holiday => holiday.name == "Theirs")
  saved.extras.retain(extra => extra.name == "Theirs")
  expect saved == theirs
}

// The year on show, and the clock.

test "the page opens on the leave year of today, or of a later start" {
  for (first_month, start, title) in [
    (3, "2020-01-01", "2027–28"), (4, "2020-01-01", "2026–27"), (4, "2029-03-31", "2028–29"),
  ] {
    expect year_on_show(open_with(starting_in(first_month, start))) == title
  }
}

test "another tab's change brings back today's year just if it's to the starting month" {
  tab = open_with(london())
  tab.click("Next year")
  for (first_month, title) in [(4, "2027–28"), (5, "2026–27"), (4, "2026–27"), (1, "2027")] {
    save_elsewhere(tab, starting_in(first_month, "2025-01-01"))
    expect year_on_show(tab) == title
  }
}

fn offered_breaks(tab: BrowserTab) -> List<Text> {
  tab.texts(css(".bridge small")).map(line => Text(line.cut_text(" · ").0))
}

// This opens a second before midnight, since a page test takes over a second for each day it waits.
test "a page that's left open follows the date within a minute" {
  var device = FakeClock { ms: day("2027-03-22") * 24h.ms() - 1s.ms() }
  with Clock = edit device {
    tab = open_with(yearly(30, :germany))
    expect offered_breaks(tab) == ["May 6 – 9", "Mar 20 – 29", "May 15 – 23"]
    wait(61s)
    expect marked(tab, 3, "[aria-current=date]") == "22"
    expect offered_breaks(tab)[1] == "Mar 26 – Apr 4"
  }
}

test "her plan opens on a computer whose clock has gone back to 1970" {
  var reset = FakeClock { ms: 0 }
  with Clock = edit reset {
    expect month_ends(open_with(berlin())) == "5 7 6 8 10 12 14 16 18 20 22 5"
  }
}

test "whatever the clock says, the page shows a year that she can paint" {
  set_time_limit(120s)
  (today, workday) = each(
    ("1999-12-31", "2000-06-01"),
    ("2000-01-01", "2000-06-01"),
    ("2099-12-31", "2099-06-01"),
    ("2100-01-01", "2099-06-01"),
    ("2250-01-01", "2099-06-01"),
  )

  var device = FakeClock { ms: day(today) * 24h.ms() }
  with Clock = edit device {
    tab = open_tab("/")
    tab.press_in(cell(workday), "enter")
    tab.reload()
    expect vacation(tab, 6) == "1"
  }
}
