import test_tabs { BrowserTab, css, wait }
import ./allowance { Allowance, Amount, Earning }
import ./calendar { Brush, Part }
import ./dates { Span }
import ./holidays { Holidays, OwnHoliday }
import ./plan { Plan }
import ./regions { Region }
import ./samples { berlin, day, days, london, starting_in, yearly }
import ./screens {
  cell, figures, marked, messages, month_ends, open_with, planned, save_elsewhere, saved_plan,
  vacation,
}

with test_tabs

fn offers(tab: BrowserTab) -> List<Text> { tab.texts(css(".bridge strong")) }
fn card(position: Int) -> Text { css(".bridges li:nth-child({position}) button") }

test "bridges are listed, and outlined on the calendar" {
  tab = open_with(berlin())
  expect offers(tab) == ["4 days off for 1", "10 days off for 4", "9 days off for 4"]
  expect tab.texts(css(".bridge small")) == [
    "May 6 – 9 · Ascension Day",
    "Mar 20 – 29 · Good Friday, Easter Monday",
    "May 15 – 23 · Whit Monday",
  ]
  expect tab.count(css(".strip .to-take")) == 9 and tab.count(css(".strip .holiday")) == 4
  expect marked(tab, 5, ".suggested") == "7 18 19 20 21"
  tab.type("Most days to spend on a bridge", "6")
  tab.click("Longest")
  expect offers(tab)[0] == "12 days off for 6"
}

test "a bridge is previewed while it's pointed at, and painted when it's taken" {
  tab = open_with(berlin())
  tab.hover(card(2))
  expect vacation(tab, 3) == "22 23 24 25" and month_ends(tab).starts_with("5 7 5 7 ")
  expect tab.is_visible("Preview: take Mar 22 – 25, and be off Mar 20 – 29")
  expect tab.texts(css(".loss")) == ["18 lost"]
  tab.hover(css("h1"))
  expect vacation(tab, 3) == ""
  tab.click(card(2))
  tab.reload()
  expect vacation(tab, 3) == "22 23 24 25"
  expect marked(tab, 3, ".in-break") == "20 21 22 23 24 25 26 27 28 29"
  expect offers(tab) == ["4 days off for 1", "9 days off for 4", "16 days off for 4 more"]
}

test "an arch spans its break, and its label takes it" {
  tab = open_with(berlin())
  tab.resize(1440, 900)
  arch = tab.bounding_box(css("#month-3 .arch"))
  expect arch.x == tab.bounding_box(cell("2027-03-20")).x
  expect arch.x + arch.width == tab.bounding_box(cell("2027-03-30")).x
  expect tab.texts(css(".keystone")) == ["10 for 4", "4 for 1", "9 for 4"]
  tab.click("Take Mar 20 – 29 off for 4 days")
  expect planned(tab) == "4" and vacation(tab, 3) == "22 23 24 25"
}

test "a double click takes one bridge" {
  tab = open_with(berlin())
  tab.point_at(card(1), 20.0, 20.0)
  tab.double_click(card(1))
  expect planned(tab) == "1"
}

test "taking one bridge withdraws those that she can no longer afford" {
  var plan = berlin()
  plan.allowance.earning = Earning { rate: 0 }
  (plan.allowance.from_last_year, plan.allowance.from_this_year) = (0, 8)
  tab = open_with(plan)
  expect offers(tab).size == 3
  tab.click(card(1))
  expect offers(tab) == ["9 days off for 3 more"]
  tab.click(card(1))
  expect tab.is_visible("No bridge of this size fits your balance.")
}

test "an empty list says why" {
  var plan = berlin()
  plan.paint(days("2027-07-01", "2027-08-31"), Brush {})
  expect open_with(plan).has_text(css(".empty"), "Your plan is overdrawn.")
  plan.holidays.region = none
  expect open_with(plan).has_text(css(".empty"), "A bridge needs a holiday")
}

test "expiring days are spent in one step, which leaves the carryover whole" {
  var plan = berlin()
  plan.allowance.carryover_limit = 40
  tab = open_with(plan)
  tab.click("Spend my expiring days on bridges")
  expect tab.is_visible("Rescued 5 days with 2 bridges.")
  expect vacation(tab, 3) == "22 23 24 25" and vacation(tab, 5) == "7"
  expect figures(tab) == "27 5 2 20"
  tab.click("Spend my expiring days on bridges")
  expect tab.is_visible("No bridge fits just the days that would expire. Paint those by hand.")
  tab.click("Undo")
  expect figures(tab) == "27 0 7 20"
}

test "a bridge is refused if another tab has just spent its days" {
  var plan = berlin()
  tab = open_with(plan)
  plan.paint(days("2027-07-01", "2027-08-31"), Brush {})
  save_elsewhere(tab, plan, is_heard: false)
  tab.click(card(1))
  expect tab.is_visible("Your plan has changed, and your balance no longer covers that bridge.")
  expect vacation(tab, 5) == ""
}

test "a bridge that would begin today isn't offered" {
  var plan = berlin()
  plan.holidays = Holidays { own: [OwnHoliday { name: "Fair", day: day("2027-03-02") }] }
  expect offers(open_with(plan)) == ["6 days off for 3"]
}

test "expiring days aren't spent on a bridge that's already past" {
  var plan = berlin()
  plan.holidays.own.push(OwnHoliday { name: "Fair", day: day("2027-02-18") })
  tab = open_with(plan)
  tab.click("Spend my expiring days on bridges")
  expect vacation(tab, 2) == "" and vacation(tab, 3).starts_with("22 23 24 25")
}

test "a bridge is refused if another tab has just moved the start past it" {
  var plan = berlin()
  tab = open_with(plan)
  plan.allowance.start = day("2027-06-01")
  save_elsewhere(tab, plan, is_heard: false)
  tab.click(card(1))
  expect vacation(tab, 5) == ""
}

test "her balance isn't blamed when every bridge costs more than she asked to spend" {
  var plan = berlin()
  plan.holidays.region = :england
  tab = open_with(plan)
  tab.type("Most days to spend on a bridge", "2")
  expect tab.texts(css(".empty"))
    == ["The rest of this year has no bridge for as little as 2 days."]
}

test "an empty list blames her balance just when more days would bring a bridge" {
  set_time_limit(120s)
  var plan = berlin()
  (date, part) =
    each(("2027-06-03", Part.whole), ("2027-06-03", Part.afternoon), ("2028-01-04", Part.whole))
  plan.holidays = Holidays { own: [OwnHoliday { name: "Fair", day: day(date), part }] }
  if each(false, true) { plan.paint(days("2027-09-01", "2027-09-01"), Brush {}) }

  var sizes_with_bridges = List<Text>()
  for is_rich in [true, false] {
    plan.allowance = Allowance {
      start: day("2027-01-01"),
      from_this_year: if is_rich { 100 } else { 0 },
      earning: Earning { rate: 0 },
    }

    tab = open_with(plan)
    for size in ["1", "5", "10"] {
      tab.type("Most days to spend on a bridge", size)
      if is_rich {
        if not offers(tab).is_empty() { sizes_with_bridges.push(size) }
      } else {
        is_blamed = ["balance", "overdrawn"].any(word => tab.has_text(css(".empty"), word))
        expect is_blamed == sizes_with_bridges.has(size)
      }
    }

    tab.close()
  }
}

fn overdrawn_in_june(from_last_year: Amount) -> Plan {
  var plan = berlin()
  plan.allowance.from_last_year = from_last_year
  plan.paint(days("2027-06-07", "2027-06-25"), Brush {})
  plan
}

test "a debt in June doesn't hide a bridge that uses only days which expire in March" {
  tab = open_with(overdrawn_in_june(8))
  overdraft = "Overdrawn from Jun 23 until Aug 1, by up to 3 days."
  expect tab.texts(css(".notices .overdrawn")) == [overdraft]
  expect tab.is_visible("4 days would expire unused after Mar 31.")
  expect offers(tab) == ["10 days off for 4"] and tab.has_text(card(1), "Mar 20 – 29")
  tab.click(each(card(1), "Spend my expiring days on bridges"))
  expect vacation(tab, 3) == "22 23 24 25" and not tab.has_text(css(".notices"), "Mar 31")
  expect tab.texts(css(".notices .overdrawn")) == [overdraft]
}

test "a bridge that would deepen June's debt by half a day isn't offered" {
  tab = open_with(overdrawn_in_june(7))
  expect offers(tab) == [] and tab.has_text(css(".empty"), "Your plan is overdrawn.")
}

test "an empty list doesn't blame a debt that's in no bridge's way" {
  var plan = berlin()
  (plan.allowance.from_last_year, plan.allowance.earning) = (0, Earning { rate: 0.1 })
  plan.holidays = Holidays { own: [OwnHoliday { name: "Fair", day: day("2027-03-04") }] }
  plan.paint(days("2029-06-01", "2029-06-30"), Brush {})
  tab = open_with(plan)
  tab.type("Most days to spend on a bridge", "1")
  expect tab.count(css(".notices .overdrawn")) == 1
  expect tab.texts(css(".empty")) == ["No bridge of this size fits your balance."]
}

test "a rescue stops at the leave year's end, and a bridge over it is charged to both years" {
  tab = open_with(london())
  tab.click("Spend my expiring days on bridges")
  expect vacation(tab, 3) == "22 23 24 25" and figures(tab) == "25 4 16 5"
  expect offers(tab) == ["16 days off for 4 more"] and tab.has_text(card(1), "Mar 20 – Apr 4")
  tab.click(card(1))
  tab.click("Requests")
  for expected in ["25 6 14 5", "30 2 23 5"] {
    expect figures(tab) == expected and tab.is_visible("Longest break: 16 days, Mar 20 – Apr 4.")
    expect tab.texts(css(".requests label")) == ["Mar 22 – Apr 2 8 days of vacation"]
    tab.click("Calendar file")
    tab.click("Next year")
  }

  files = tab.downloads()
  expect files.map(file => file.name) == ["days-off-2026-27.ics", "days-off-2027-28.ics"]
  expect files.all(file => file.text().contains(":20270322\r\nDTEND;VALUE=DATE:20270403"))
}

test "a bridge isn't offered if it would overdraw the next leave year" {
  (left, expected) = each((14, "10 days off for 4"), (13, ""))
  var plan = starting_in(4, "2027-03-01")
  plan.holidays.region = :england
  (plan.allowance.from_this_year, plan.allowance.carryover_limit) = (left, 10)
  plan.paint(days("2027-04-12", "2027-04-20"), Brush {})
  tab = open_with(plan)
  expect offers(tab).join(", ") == expected
  if left == 14 {
    expect tab.has_text(card(1), "Mar 20 – 29")
  } else {
    expect tab.is_visible("No bridge of this size fits your balance.")
  }
}

// Each run of days that has any leave saved on it.
fn painted(tab: BrowserTab) -> Text {
  var runs = List<Span>()
  for on in saved_plan(tab).bookings.keys().sorted() {
    if edit runs.last() is some(run) and run.last == on - 1 {
      run.last = on
    } else {
      runs.push(Span.between(on, on))
    }
  }

  runs.map(run => words.range(run)).join(", ")
}

test "Take all takes the bridges on show, in one step that Undo and Redo go over" {
  tab = open_with(london())
  expect offers(tab).size == 1 and not tab.is_visible("Take all")
  tab.click("Next year")
  listed = tab.texts(css(".bridge"))
  expect listed.size == 4
  tab.click("Take all")
  expect messages(tab) == ["Took 4 bridges for 15 days."] and figures(tab) == "30 15 10 5"
  expect painted(tab) == "May 4 – 7, Jun 1 – 4, Aug 31 – Sep 3, Dec 29 – 31"
  expect offers(tab) == ["16 days off for 4 more"] and tab.has_text(card(1), "Dec 25 – Jan 9")
  expect vacation(tab, 12) == "29 30 31" and vacation(tab, 1) == ""
  expect not tab.is_visible("Take all")

  tab.click("Undo")
  expect tab.texts(css(".bridge")) == listed and figures(tab) == "30 0 25 5"
  expect saved_plan(tab) == london() and tab.is_disabled("Undo")
  tab.click("Redo")
  expect figures(tab) == "30 15 10 5"
  tab.reload()
  tab.click("Next year")
  expect figures(tab) == "30 15 10 5"
}

test "Take all keeps the leave that she has painted, and doesn't count it" {
  var plan = london()
  plan.paint(days("2027-05-04", "2027-05-04"), Brush { kind: :family, part: :morning })
  plan.paint(days("2027-12-29", "2027-12-29"), Brush {})
  tab = open_with(plan)
  tab.click("Next year")
  tab.click("Take all")
  expect messages(tab) == ["Took 4 bridges for 13½ days."] and figures(tab) == "30 14½ 10½ 5"
  expect marked(tab, 5, ".am-family.pm-vacation") == "4"
}

test "a double click on Take all leaves the bridges that it brings on offer" {
  tab = open_with(yearly(30, :germany))
  tab.double_click("Take all")
  expect messages(tab) == ["Took 3 bridges for 9 days."] and figures(tab) == "30 9 0 21"
  expect painted(tab) == "Mar 22 – 25, May 7, May 18 – 21"
  expect offers(tab).size == 2 and tab.is_visible("Take all")
  expect tab.has_text(card(1), "May 1 – 9") and tab.has_text(card(2), "Mar 20 – Apr 4")
}

test "a double tap on Take all is one press too, and a later tap is another" {
  set_time_limit(120s)
  tab = open_with(yearly(30, :germany), pointer: :finger, size: (390, 800))
  for _ in 0..2 { tab.tap("Take all") }
  expect messages(tab) == ["Took 3 bridges for 9 days."] and figures(tab) == "30 9 0 21"
  wait(1s)
  tab.tap("Take all")
  expect tab.is_visible("Took 2 bridges for 7 days.") and figures(tab) == "30 16 0 14"
}

test "Take all goes by the order on show" {
  tab = open_with(yearly(30, :germany))
  tab.click("Longest")
  tab.click("Take all")
  expect messages(tab) == ["Took 3 bridges for 12 days."]
  expect painted(tab) == "Mar 22 – 25, May 3 – 5, May 7, May 18 – 21"
}

test "Take all goes by the size on show, and the list that it empties says why" {
  tab = open_with(yearly(30, :united_states))
  tab.type("Most days to spend on a bridge", "1")
  tab.click("Take all")
  expect messages(tab) == ["Took 2 bridges for 2 days."] and painted(tab) == "Nov 12, Nov 26"
  expect offers(tab) == [] and not tab.is_visible("Take all")
  expect tab.texts(css(".empty")) == ["The rest of this year has no bridge for as little as 1 day."]
}

test "Take all counts the days that fall in the next leave year" {
  var plan = yearly(30, :england)
  (plan.allowance.years.first_month, plan.allowance.start) = (6, day("2026-06-01"))
  plan.allowance.carryover_limit = 10
  tab = open_with(plan)
  tab.type("Most days to spend on a bridge", "9")
  tab.click("Longest")
  tab.click("Take all")
  expect messages(tab) == ["Took 3 bridges for 27 days."] and figures(tab) == "30 23 2 5"
  tab.click("Requests")
  expect tab.texts(css(".requests label"))
    == ["Mar 15 – 25", "Apr 26 – May 7", "May 24 – Jun 4"].map(
      dates => "{dates} 9 days of vacation"
    )
  tab.click("Next year")
  expect figures(tab) == "35 4 26 5"
}

test "Take all stops short of an overdraft, and reports only what it took" {
  (left, message, leave, totals) = each(
    (8, "Took 1 bridge for 1 day.", "May 7", "4 1 0 3"),
    (17, "Took 2 bridges for 5 days.", "Mar 22 – 25, May 7", "8½ 5 0 3½"),
    (18, "Took 3 bridges for 9 days.", "Mar 22 – 25, May 7, May 18 – 21", "9 9 0 0"),
  )

  var plan = yearly(0, :germany)
  plan.allowance.from_this_year = left
  tab = open_with(plan)
  expect offers(tab).size == 3
  tab.click("Take all")
  expect messages(tab) == [message] and painted(tab) == leave and figures(tab) == totals
}

test "Take all keeps what another tab has just painted, and doesn't count it" {
  var plan = yearly(30, :germany)
  tab = open_with(plan)
  plan.paint(days("2027-05-07", "2027-05-07"), Brush {})
  plan.paint(days("2027-03-22", "2027-03-22"), Brush { kind: :sick })
  save_elsewhere(tab, plan, is_heard: false)
  tab.click("Take all")
  expect messages(tab) == ["Took 2 bridges for 7 days."] and figures(tab) == "30 8 0 22"
  expect painted(tab) == "Mar 22 – 25, May 7, May 18 – 21" and vacation(tab, 3) == "23 24 25"
  tab.click("Undo")
  expect saved_plan(tab) == plan
}

test "Take all says so if another tab has just left it nothing to take" {
  var plan = berlin()
  tab = open_with(plan)
  match each("spent", "moved") {
    "spent" => plan.paint(days("2027-07-01", "2027-08-31"), Brush {})
    else => plan.allowance.start = day("2030-06-01")
  }

  save_elsewhere(tab, plan, is_heard: false)
  tab.click("Take all")
  expect messages(tab) == ["Your plan has changed, so no bridge was taken."]
  expect saved_plan(tab) == plan and tab.is_disabled("Undo")
}

test "after Take all from the keyboard, the focus is on the list, and nothing is previewed" {
  (region, size, expected) =
    each((Region.germany, "4", "9"), (Region.england, "4", "19"), (Region.united_states, "1", "2"))

  tab = open_with(yearly(30, region))
  tab.type("Most days to spend on a bridge", size)
  key = each("enter", "space")
  tab.press_in("Take all", key)
  expect tab.is_focused(css(".bridges")) and not tab.has_text(css("#readout"), "Preview")
  tab.press(key)
  expect planned(tab) == expected
  if not offers(tab).is_empty() {
    tab.press("tab")
    expect tab.is_focused(card(1)) and tab.has_text(css("#readout"), "Preview")
  }
}

test "the second click on Take all presses nothing that has moved into its place" {
  set_time_limit(120s)
  tab = open_with(london())
  (width, height) = each((1440, 900), (390, 800))
  tab.resize(width, height)
  tab.click("Next year")
  tab.point_at("Take all", 40.0, each(2.0, 28.0))
  tab.double_click("Take all")
  expect messages(tab) == ["Took 4 bridges for 15 days."] and figures(tab) == "30 15 10 5"
  expect tab.is_visible("Spend up to 4 days")
}

test "on a phone, Take all lines up under the other button, and above the list" {
  tab = open_with(berlin())
  tab.resize(360, 800)
  rescue = tab.bounding_box("Spend my expiring days on bridges")
  all = tab.bounding_box("Take all")
  expect (all.x, all.width, all.height) == (rescue.x, rescue.width, rescue.height)
  expect rescue.y + rescue.height < all.y and all.y + all.height < tab.bounding_box(card(1)).y
}
