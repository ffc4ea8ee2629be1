import json
import test_tabs { BrowserTab, css }
import ./allowance { Allowance, Amount, Earning }
import ./calendar { Brush, Part }
import ./holidays { Holidays, OwnHoliday }
import ./plan { Plan }
import ./samples { berlin, day, days, london, starting_in }
import ./screens { cell, figures, marked, month_ends, open_with, vacation }

with test_tabs

fn offers(tab: BrowserTab) -> List<Text> { tab.texts(css(".bridge strong")) }
fn card(position: Int) -> Text { css(".bridges li:nth-child({position}) button") }

test "bridges are listed, and outlined on the calendar" {
  tab = open_with(berlin())
  expect offers(tab) == ["4 days off for 1", "10 days off for 4", "9 days off for 4"]
  expect tab.texts(css(".bridge small")) == [
    "May 6 – 9 · Ascension Day",
    "Mar 20 – 29 · Good Friday, Easter Monday",
    "May 15 – 23 · Whit Monday",
  ]
  expect tab.count(css(".strip .to-take")) == 9 and tab.count(css(".strip .holiday")) == 4
  expect marked(tab, 5, ".suggested") == "7 18 19 20 21"
  tab.type("Most days to spend on a bridge", "6")
  tab.click("Longest")
  expect offers(tab)[0] == "12 days off for 6"
}

test "a bridge is previewed while it's pointed at, and painted when it's taken" {
  tab = open_with(berlin())
  tab.hover(card(2))
  expect vacation(tab, 3) == "22 23 24 25" and month_ends(tab).starts_with("5 7 5 7 ")
  expect tab.is_visible("Preview: take Mar 22 – 25, and be off Mar 20 – 29")
  expect tab.texts(css(".loss")) == ["18 lost"]
  tab.hover(css("h1"))
  expect vacation(tab, 3) == ""
  tab.click(card(2))
  tab.reload()
  expect vacation(tab, 3) == "22 23 24 25"
  expect marked(tab, 3, ".in-break") == "20 21 22 23 24 25 26 27 28 29"
  expect offers(tab) == ["4 days off for 1", "9 days off for 4", "16 days off for 4 more"]
}

test "an arch spans its break, and its label takes it" {
  tab = open_with(berlin())
  tab.resize(1440, 900)
  arch = tab.bounding_box(css("#month-3 .arch"))
  expect arch.x == tab.bounding_box(cell("2027-03-20")).x
  expect arch.x + arch.width == tab.bounding_box(cell("2027-03-30")).x
  expect tab.texts(css(".keystone")) == ["10 for 4", "4 for 1", "9 for 4"]
  tab.click("Take Mar 20 – 29 off for 4 days")
  expect tab.texts(css(".figures dd"))[1] == "4" and vacation(tab, 3) == "22 23 24 25"
}

test "a double click takes one bridge" {
  tab = open_with(berlin())
  tab.point_at(card(1), 20.0, 20.0)
  tab.double_click(card(1))
  expect tab.texts(css(".figures dd"))[1] == "1"
}

test "taking one bridge withdraws those that she can no longer afford" {
  var plan = berlin()
  plan.allowance.earning = Earning { rate: 0 }
  (plan.allowance.from_last_year, plan.allowance.from_this_year) = (0, 8)
  tab = open_with(plan)
  expect offers(tab).size == 3
  tab.click(card(1))
  expect offers(tab) == ["9 days off for 3 more"]
  tab.click(card(1))
  expect tab.is_visible("No bridge of this size fits your balance.")
}

test "an empty list says why" {
  var plan = berlin()
  plan.paint(days("2027-07-01", "2027-08-31"), Brush {})
  expect open_with(plan).has_text(css(".empty"), "Your plan is overdrawn.")
  plan.holidays.region = none
  expect open_with(plan).has_text(css(".empty"), "A bridge needs a holiday")
}

test "expiring days are spent in one step, which leaves the carryover whole" {
  var plan = berlin()
  plan.allowance.carryover_limit = 40
  tab = open_with(plan)
  tab.click("Spend my expiring days on bridges")
  expect tab.is_visible("Rescued 5 days with 2 bridges.")
  expect vacation(tab, 3) == "22 23 24 25" and vacation(tab, 5) == "7"
  expect tab.texts(css(".figures dd")) == ["27", "5", "2", "20"]
  tab.click("Spend my expiring days on bridges")
  expect tab.is_visible("No bridge fits just the days that would expire. Paint those by hand.")
  tab.click("Undo")
  expect tab.texts(css(".figures dd")) == ["27", "0", "7", "20"]
}

test "a bridge is refused if another tab has just spent its days" {
  var plan = berlin()
  tab = open_with(plan)
  plan.paint(days("2027-07-01", "2027-08-31"), Brush {})
  tab.store(:local, "year-of-days-off", json.encode(plan), is_heard: false)
  tab.click(card(1))
  expect tab.is_visible("Your plan has changed, and your balance no longer covers that bridge.")
  expect vacation(tab, 5) == ""
}

test "a bridge that would begin today isn't offered" {
  var plan = berlin()
  plan.holidays = Holidays { own: [OwnHoliday { name: "Fair", day: day("2027-03-02") }] }
  expect offers(open_with(plan)) == ["6 days off for 3"]
}

test "expiring days aren't spent on a bridge that's already past" {
  var plan = berlin()
  plan.holidays.own.push(OwnHoliday { name: "Fair", day: day("2027-02-18") })
  tab = open_with(plan)
  tab.click("Spend my expiring days on bridges")
  expect vacation(tab, 2) == "" and vacation(tab, 3).starts_with("22 23 24 25")
}

test "a bridge is refused if another tab has just moved the start past it" {
  var plan = berlin()
  tab = open_with(plan)
  plan.allowance.start = day("2027-06-01")
  tab.store(:local, "year-of-days-off", json.encode(plan), is_heard: false)
  tab.click(card(1))
  expect vacation(tab, 5) == ""
}

test "her balance isn't blamed when every bridge costs more than she asked to spend" {
  var plan = berlin()
  plan.holidays.region = :england
  tab = open_with(plan)
  tab.type("Most days to spend on a bridge", "2")
  expect tab.texts(css(".empty"))
    == ["The rest of this year has no bridge for as little as 2 days."]
}

test "an empty list blames her balance just when more days would bring a bridge" {
  set_time_limit(120s)
  var plan = berlin()
  (date, part) =
    each(("2027-06-03", Part.whole), ("2027-06-03", Part.afternoon), ("2028-01-04", Part.whole))
  plan.holidays = Holidays { own: [OwnHoliday { name: "Fair", day: day(date), part }] }
  if each(false, true) { plan.paint(days("2027-09-01", "2027-09-01"), Brush {}) }

  var sizes_with_bridges = List<Text>()
  for is_rich in [true, false] {
    plan.allowance = Allowance {
      start: day("2027-01-01"),
      from_this_year: if is_rich { 100 } else { 0 },
      earning: Earning { rate: 0 },
    }

    tab = open_with(plan)
    for size in ["1", "5", "10"] {
      tab.type("Most days to spend on a bridge", size)
      if is_rich {
        if not offers(tab).is_empty() { sizes_with_bridges.push(size) }
      } else {
        is_blamed = ["balance", "overdrawn"].any(word => tab.has_text(css(".empty"), word))
        expect is_blamed == sizes_with_bridges.has(size)
      }
    }

    tab.close()
  }
}

fn overdrawn_in_june(from_last_year: Amount) -> Plan {
  var plan = berlin()
  plan.allowance.from_last_year = from_last_year
  plan.paint(days("2027-06-07", "2027-06-25"), Brush {})
  plan
}

test "a debt in June doesn't hide a bridge that uses only days which expire in March" {
  tab = open_with(overdrawn_in_june(8))
  overdraft = "Overdrawn from Jun 23 until Aug 1, by up to 3 days."
  expect tab.texts(css(".notices .overdrawn")) == [overdraft]
  expect tab.is_visible("4 days would expire unused after Mar 31.")
  expect offers(tab) == ["10 days off for 4"] and tab.has_text(card(1), "Mar 20 – 29")
  tab.click(each(card(1), "Spend my expiring days on bridges"))
  expect vacation(tab, 3) == "22 23 24 25" and not tab.has_text(css(".notices"), "Mar 31")
  expect tab.texts(css(".notices .overdrawn")) == [overdraft]
}

test "a bridge that would deepen June's debt by half a day isn't offered" {
  tab = open_with(overdrawn_in_june(7))
  expect offers(tab) == [] and tab.has_text(css(".empty"), "Your plan is overdrawn.")
}

test "an empty list doesn't blame a debt that's in no bridge's way" {
  var plan = berlin()
  (plan.allowance.from_last_year, plan.allowance.earning) = (0, Earning { rate: 0.1 })
  plan.holidays = Holidays { own: [OwnHoliday { name: "Fair", day: day("2027-03-04") }] }
  plan.paint(days("2029-06-01", "2029-06-30"), Brush {})
  tab = open_with(plan)
  tab.type("Most days to spend on a bridge", "1")
  expect tab.count(css(".notices .overdrawn")) == 1
  expect tab.texts(css(".empty")) == ["No bridge of this size fits your balance."]
}

test "a rescue stops at the leave year's end, and a bridge over it is charged to both years" {
  tab = open_with(london())
  tab.click("Spend my expiring days on bridges")
  expect vacation(tab, 3) == "22 23 24 25" and figures(tab) == "25 4 16 5"
  expect offers(tab) == ["16 days off for 4 more"] and tab.has_text(card(1), "Mar 20 – Apr 4")
  tab.click(card(1))
  tab.click("Requests")
  for expected in ["25 6 14 5", "30 2 23 5"] {
    expect figures(tab) == expected and tab.is_visible("Longest break: 16 days, Mar 20 – Apr 4.")
    expect tab.texts(css(".requests label")) == ["Mar 22 – Apr 2 8 days of vacation"]
    tab.click("Calendar file")
    tab.click("Next year")
  }

  files = tab.downloads()
  expect files.map(file => file.name) == ["days-off-2026-27.ics", "days-off-2027-28.ics"]
  expect files.all(file => file.text().contains(":20270322\r\nDTEND;VALUE=DATE:20270403"))
}

test "a bridge isn't offered if it would overdraw the next leave year" {
  (left, expected) = each((14, "10 days off for 4"), (13, ""))
  var plan = starting_in(4, "2027-03-01")
  plan.holidays.region = :england
  (plan.allowance.from_this_year, plan.allowance.carryover_limit) = (left, 10)
  plan.paint(days("2027-04-12", "2027-04-20"), Brush {})
  tab = open_with(plan)
  expect offers(tab).join(", ") == expected
  if left == 14 {
    expect tab.has_text(card(1), "Mar 20 – 29")
  } else {
    expect tab.is_visible("No bridge of this size fits your balance.")
  }
}
