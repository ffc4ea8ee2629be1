import test_tabs { css }
import ./allowance { Allowance, Amount, Earning }
import ./calendar { Brush, Part }
import ./holidays { Holidays, OwnHoliday }
import ./plan { Plan }
import ./samples { berlin, day, days, starting_in }
import ./screens { card, cell, marked, month_ends, offers, open_with, planned, vacation }

with test_tabs

test "bridges are listed, and outlined on the calendar" {
  tab = open_with(berlin())
  expect offers(tab) == ["4 days off for 1", "10 days off for 4", "9 days off for 4"]
  expect tab.texts(css(".bridge small")) == [
    "May 6 – 9 · Ascension Day",
    "Mar 20 – 29 · Good Friday, Easter Monday",
    "May 15 – 23 · Whit Monday",
  ]
  expect tab.count(css(".strip .to-take")) == 9 and tab.count(css(".strip .holiday")) == 4
  expect marked(tab, 5, ".suggested") == "7 18 19 20 21"
  tab.type("Most days to spend on a bridge", "6")
  tab.click("Longest")
  expect offers(tab)[0] == "12 days off for 6"
}

test "a bridge is previewed while it's pointed at, and painted when it's taken" {
  tab = open_with(berlin())
  tab.hover(card(2))
  expect vacation(tab, 3) == "22 23 24 25" and month_ends(tab).starts_with("5 7 5 7 ")
  expect tab.is_visible("Preview: take Mar 22 – 25, and be off Mar 20 – 29")
  expect tab.texts(css(".loss")) == ["18 lost"]
  tab.hover(css("h1"))
  expect vacation(tab, 3) == ""
  tab.click(card(2))
  tab.reload()
  expect vacation(tab, 3) == "22 23 24 25"
  expect marked(tab, 3, ".in-break") == "20 21 22 23 24 25 26 27 28 29"
  expect offers(tab) == ["4 days off for 1", "9 days off for 4", "16 days off for 4 more"]
}

test "an arch spans its break, and its label takes it" {
  tab = open_with(berlin())
  tab.resize(1440, 900)
  arch = tab.bounding_box(css("#month-3 .arch"))
  expect arch.x == tab.bounding_box(cell("2027-03-20")).x
  expect arch.x + arch.width == tab.bounding_box(cell("2027-03-30")).x
  expect tab.texts(css(".keystone")) == ["10 for 4", "4 for 1", "9 for 4"]
  tab.click("Take Mar 20 – 29 off for 4 days")
  expect planned(tab) == "4" and vacation(tab, 3) == "22 23 24 25"
}

test "on a phone, Take all lines up under the other button, and above the list" {
  tab = open_with(berlin())
  tab.resize(360, 800)
  rescue = tab.bounding_box("Spend my expiring days on bridges")
  all = tab.bounding_box("Take all")
  expect (all.x, all.width, all.height) == (rescue.x, rescue.width, rescue.height)
  expect rescue.y + rescue.height < all.y and all.y + all.height < tab.bounding_box(card(1)).y
}

// Which bridges are offered.

test "a bridge that would begin today isn't offered" {
  var plan = berlin()
  plan.holidays = Holidays { own: [OwnHoliday { name: "Fair", day: day("2027-03-02") }] }
  expect offers(open_with(plan)) == ["6 days off for 3"]
}

test "taking one bridge withdraws those that she can no longer afford" {
  var plan = berlin()
  plan.allowance.earning = Earning { rate: 0 }
  (plan.allowance.from_last_year, plan.allowance.from_this_year) = (0, 8)
  tab = open_with(plan)
  expect offers(tab).size == 3
  tab.click(card(1))
  expect offers(tab) == ["9 days off for 3 more"]
  tab.click(card(1))
  expect tab.is_visible("No bridge of this size fits your balance.")
}

test "a bridge isn't offered if it would overdraw the next leave year" {
  (left, expected) = each((14, "10 days off for 4"), (13, ""))
  var plan = starting_in(4, "2027-03-01")
  plan.holidays.region = :england
  (plan.allowance.from_this_year, plan.allowance.carryover_limit) = (left, 10)
  plan.paint(days("2027-04-12", "2027-04-20"), Brush {})
  tab = open_with(plan)
  expect offers(tab).join(", ") == expected
  if left == 14 {
    expect tab.has_text(card(1), "Mar 20 – 29")
  } else {
    expect tab.is_visible("No bridge of this size fits your balance.")
  }
}

fn overdrawn_in_june(from_last_year: Amount) -> Plan {
  var plan = berlin()
  plan.allowance.from_last_year = from_last_year
  plan.paint(days("2027-06-07", "2027-06-25"), Brush {})
  plan
}

test "a debt in June doesn't hide a bridge that uses only days which expire in March" {
  tab = open_with(overdrawn_in_june(8))
  overdraft = "Overdrawn from Jun 23 until Aug 1, by up to 3 days."
  expect tab.texts(css(".notices .overdrawn")) == [overdraft]
  expect tab.is_visible("4 days would expire unused after Mar 31.")
  expect offers(tab) == ["10 days off for 4"] and tab.has_text(card(1), "Mar 20 – 29")
  tab.click(each(card(1), "Spend my expiring days on bridges"))
  expect vacation(tab, 3) == "22 23 24 25" and not tab.has_text(css(".notices"), "Mar 31")
  expect tab.texts(css(".notices .overdrawn")) == [overdraft]
}

test "a bridge that would deepen June's debt by half a day isn't offered" {
  tab = open_with(overdrawn_in_june(7))
  expect offers(tab) == [] and tab.has_text(css(".empty"), "Your plan is overdrawn.")
}

// Why none are.

test "an empty list says why" {
  var plan = berlin()
  plan.paint(days("2027-07-01", "2027-08-31"), Brush {})
  expect open_with(plan).has_text(css(".empty"), "Your plan is overdrawn.")
  plan.holidays.region = none
  expect open_with(plan).has_text(css(".empty"), "A bridge needs a holiday")
}

test "her balance isn't blamed when every bridge costs more than she asked to spend" {
  var plan = berlin()
  plan.holidays.region = :england
  tab = open_with(plan)
  tab.type("Most days to spend on a bridge", "2")
  expect tab.texts(css(".empty"))
    == ["The rest of this year has no bridge for as little as 2 days."]
}

test "an empty list blames her balance just when more days would bring a bridge" {
  set_time_limit(120s)
  var plan = berlin()
  (date, part) =
    each(("2027-06-03", Part.whole), ("2027-06-03", Part.afternoon), ("2028-01-04", Part.whole))
  plan.holidays = Holidays { own: [OwnHoliday { name: "Fair", day: day(date), part }] }
  if each(false, true) { plan.paint(days("2027-09-01", "2027-09-01"), Brush {}) }

  var sizes_with_bridges = List<Text>()
  for is_rich in [true, false] {
    plan.allowance = Allowance {
      start: day("2027-01-01"),
      from_this_year: if is_rich { 100 } else { 0 },
      earning: Earning { rate: 0 },
    }

    tab = open_with(plan)
    for size in ["1", "5", "10"] {
      tab.type("Most days to spend on a bridge", size)
      if is_rich {
        if not offers(tab).is_empty() { sizes_with_bridges.push(size) }
      } else {
        is_blamed = ["balance", "overdrawn"].any(word => tab.has_text(css(".empty"), word))
        expect is_blamed == sizes_with_bridges.has(size)
      }
    }

    tab.close()
  }
}

test "an empty list doesn't blame a debt that's in no bridge's way" {
  var plan = berlin()
  (plan.allowance.from_last_year, plan.allowance.earning) = (0, Earning { rate: 0.1 })
  plan.holidays = Holidays { own: [OwnHoliday { name: "Fair", day: day("2027-03-04") }] }
  plan.paint(days("2029-06-01", "2029-06-30"), Brush {})
  tab = open_with(plan)
  tab.type("Most days to spend on a bridge", "1")
  expect tab.count(css(".notices .overdrawn")) == 1
  expect tab.texts(css(".empty")) == ["No bridge of this size fits your balance."]
}
