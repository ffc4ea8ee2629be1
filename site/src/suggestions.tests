import test_tabs { css }
import ./calendar { Brush }
import ./holidays { OwnHoliday }
import ./regions { Region }
import ./samples { berlin, day, days, london, yearly }
import ./screens {
  card, figures, marked, messages, offers, open_with, painted, planned, save_elsewhere, saved_plan,
  vacation,
}

with test_tabs

// Taking one bridge.

test "a year that's over has no bridges, and taking one in the next says when she's off" {
  var plan = yearly(30, :germany)
  plan.allowance.start = day("2026-01-01")
  tab = open_with(plan)
  tab.click("Previous year")
  expect tab.texts(css(".empty")) == ["This year is over. Look for bridges in the next one."]
  tab.click("Next year")
  tab.click(card(1))
  expect messages(tab) == ["You're off May 6 – 9."] and figures(tab) == "60 1 0 59"
}

test "a bridge is refused if another tab has just spent its days" {
  var plan = berlin()
  tab = open_with(plan)
  plan.paint(days("2027-07-01", "2027-08-31"), Brush {})
  save_elsewhere(tab, plan, is_heard: false)
  tab.click(card(1))
  expect tab.is_visible("Your plan has changed, and your balance no longer covers that bridge.")
  expect vacation(tab, 5) == ""
}

test "a bridge is refused if another tab has just moved the start past it" {
  var plan = berlin()
  tab = open_with(plan)
  plan.allowance.start = day("2027-06-01")
  save_elsewhere(tab, plan, is_heard: false)
  tab.click(card(1))
  expect vacation(tab, 5) == ""
}

// Take all.

test "Take all takes the bridges on show, in one step that Undo and Redo go over" {
  tab = open_with(london())
  expect offers(tab).size == 1 and not tab.is_visible("Take all")
  tab.click("Next year")
  listed = tab.texts(css(".bridge"))
  expect listed.size == 4
  tab.click("Take all")
  expect messages(tab) == ["Took 4 bridges for 15 days."] and figures(tab) == "30 15 10 5"
  expect painted(tab) == "May 4 – 7, Jun 1 – 4, Aug 31 – Sep 3, Dec 29 – 31"
  expect offers(tab) == ["16 days off for 4 more"] and tab.has_text(card(1), "Dec 25 – Jan 9")
  expect vacation(tab, 12) == "29 30 31" and vacation(tab, 1) == ""
  expect not tab.is_visible("Take all")

  tab.click("Undo")
  expect tab.texts(css(".bridge")) == listed and figures(tab) == "30 0 25 5"
  expect saved_plan(tab) == london() and tab.is_disabled("Undo")
  tab.click("Redo")
  expect figures(tab) == "30 15 10 5"
  tab.reload()
  tab.click("Next year")
  expect figures(tab) == "30 15 10 5"
}

test "Take all goes by the order on show" {
  tab = open_with(yearly(30, :germany))
  tab.click("Longest")
  tab.click("Take all")
  expect messages(tab) == ["Took 3 bridges for 12 days."]
  expect painted(tab) == "Mar 22 – 25, May 3 – 5, May 7, May 18 – 21"
}

test "Take all goes by the size on show, and the list that it empties says why" {
  tab = open_with(yearly(30, :united_states))
  tab.type("Most days to spend on a bridge", "1")
  tab.click("Take all")
  expect messages(tab) == ["Took 2 bridges for 2 days."] and painted(tab) == "Nov 12, Nov 26"
  expect offers(tab) == [] and not tab.is_visible("Take all")
  expect tab.texts(css(".empty")) == ["The rest of this year has no bridge for as little as 1 day."]
}

test "Take all keeps the leave that she has painted, and doesn't count it" {
  var plan = london()
  plan.paint(days("2027-05-04", "2027-05-04"), Brush { kind: :family, part: :morning })
  plan.paint(days("2027-12-29", "2027-12-29"), Brush {})
  tab = open_with(plan)
  tab.click("Next year")
  tab.click("Take all")
  expect messages(tab) == ["Took 4 bridges for 13½ days."] and figures(tab) == "30 14½ 10½ 5"
  expect marked(tab, 5, ".am-family.pm-vacation") == "4"
}

test "Take all counts the days that fall in the next leave year" {
  var plan = yearly(30, :england)
  (plan.allowance.years.first_month, plan.allowance.start) = (6, day("2026-06-01"))
  plan.allowance.carryover_limit = 10
  tab = open_with(plan)
  tab.type("Most days to spend on a bridge", "9")
  tab.click("Longest")
  tab.click("Take all")
  expect messages(tab) == ["Took 3 bridges for 27 days."] and figures(tab) == "30 23 2 5"
  tab.click("Requests")
  expect tab.texts(css(".requests label"))
    == ["Mar 15 – 25", "Apr 26 – May 7", "May 24 – Jun 4"].map(
      dates => "{dates} 9 days of vacation"
    )
  tab.click("Next year")
  expect figures(tab) == "35 4 26 5"
}

test "Take all stops short of an overdraft, and reports only what it took" {
  (left, message, leave, totals) = each(
    (8, "Took 1 bridge for 1 day.", "May 7", "4 1 0 3"),
    (17, "Took 2 bridges for 5 days.", "Mar 22 – 25, May 7", "8½ 5 0 3½"),
    (18, "Took 3 bridges for 9 days.", "Mar 22 – 25, May 7, May 18 – 21", "9 9 0 0"),
  )

  var plan = yearly(0, :germany)
  plan.allowance.from_this_year = left
  tab = open_with(plan)
  expect offers(tab).size == 3
  tab.click("Take all")
  expect messages(tab) == [message] and painted(tab) == leave and figures(tab) == totals
}

test "Take all keeps what another tab has just painted, and doesn't count it" {
  var plan = yearly(30, :germany)
  tab = open_with(plan)
  plan.paint(days("2027-05-07", "2027-05-07"), Brush {})
  plan.paint(days("2027-03-22", "2027-03-22"), Brush { kind: :sick })
  save_elsewhere(tab, plan, is_heard: false)
  tab.click("Take all")
  expect messages(tab) == ["Took 2 bridges for 7 days."] and figures(tab) == "30 8 0 22"
  expect painted(tab) == "Mar 22 – 25, May 7, May 18 – 21" and vacation(tab, 3) == "23 24 25"
  tab.click("Undo")
  expect saved_plan(tab) == plan
}

test "Take all says so if another tab has just left it nothing to take" {
  var plan = berlin()
  tab = open_with(plan)
  match each("spent", "moved") {
    "spent" => plan.paint(days("2027-07-01", "2027-08-31"), Brush {})
    else => plan.allowance.start = day("2030-06-01")
  }

  save_elsewhere(tab, plan, is_heard: false)
  tab.click("Take all")
  expect messages(tab) == ["Your plan has changed, so no bridge was taken."]
  expect saved_plan(tab) == plan and tab.is_disabled("Undo")
}

test "after Take all from the keyboard, the focus is on the list, and nothing is previewed" {
  (region, size, expected) =
    each((Region.germany, "4", "9"), (Region.england, "4", "19"), (Region.united_states, "1", "2"))

  tab = open_with(yearly(30, region))
  tab.type("Most days to spend on a bridge", size)
  key = each("enter", "space")
  tab.press_in("Take all", key)
  expect tab.is_focused(css(".bridges")) and not tab.has_text(css("#readout"), "Preview")
  tab.press(key)
  expect planned(tab) == expected
  if not offers(tab).is_empty() {
    tab.press("tab")
    expect tab.is_focused(card(1)) and tab.has_text(css("#readout"), "Preview")
  }
}

// Spending the days that would expire.

test "expiring days are spent in one step, which leaves the carryover whole" {
  var plan = berlin()
  plan.allowance.carryover_limit = 40
  tab = open_with(plan)
  tab.click("Spend my expiring days on bridges")
  expect tab.is_visible("Rescued 5 days with 2 bridges.")
  expect vacation(tab, 3) == "22 23 24 25" and vacation(tab, 5) == "7"
  expect figures(tab) == "27 5 2 20"
  tab.click("Spend my expiring days on bridges")
  expect tab.is_visible("No bridge fits just the days that would expire. Paint those by hand.")
  tab.click("Undo")
  expect figures(tab) == "27 0 7 20"
}

test "expiring days aren't spent on a bridge that's already past" {
  var plan = berlin()
  plan.holidays.own.push(OwnHoliday { name: "Fair", day: day("2027-02-18") })
  tab = open_with(plan)
  tab.click("Spend my expiring days on bridges")
  expect vacation(tab, 2) == "" and vacation(tab, 3).starts_with("22 23 24 25")
}

test "a rescue stops at the leave year's end, and a bridge over it is charged to both years" {
  tab = open_with(london())
  tab.click("Spend my expiring days on bridges")
  expect vacation(tab, 3) == "22 23 24 25" and figures(tab) == "25 4 16 5"
  expect offers(tab) == ["16 days off for 4 more"] and tab.has_text(card(1), "Mar 20 – Apr 4")
  tab.click(card(1))
  tab.click("Requests")
  for expected in ["25 6 14 5", "30 2 23 5"] {
    expect figures(tab) == expected and tab.is_visible("Longest break: 16 days, Mar 20 – Apr 4.")
    expect tab.texts(css(".requests label")) == ["Mar 22 – Apr 2 8 days of vacation"]
    tab.click("Calendar file")
    tab.click("Next year")
  }

  files = tab.downloads()
  expect files.map(file => file.name) == ["days-off-2026-27.ics", "days-off-2027-28.ics"]
  expect files.all(file => file.text().contains(":20270322\r\nDTEND;VALUE=DATE:20270403"))
}
