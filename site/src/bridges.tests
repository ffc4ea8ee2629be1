import ./allowance { Allowance, Earning, Rate, Timing }
import ./calendar { Brush, Calendar, Part }
import ./dates { calendar_year_span, date_of }
import ./payroll
import ./plan { Plan }
import ./regions { Region }
import ./samples { UpTo12, UpTo500, berlin, day, days, random_plan, up_to }
import ./take_bridges { book }

fn suggested(plan: Plan, search: Search) -> List<Text> {
  suggest(plan.outlook(2027), search)
    .map(bridge => "{date_of(bridge.leave.first)}: {bridge.whole.length()} for {bridge.cost / 2}")
}

// Finding and ranking.

test "bridges come in order of value, and the earlier of two that overlap is kept" {
  expect suggested(berlin(), up_to(4))
    == ["2027-05-07: 4 for 1", "2027-03-22: 10 for 4", "2027-05-18: 9 for 4"]
}

test "the longest can come first, and may take in several holidays" {
  expect suggested(berlin(), Search { ..up_to(10), order: :length })[..2]
    == ["2027-05-07: 18 for 10", "2027-03-15: 17 for 9"]
}

test "a bridge that's half painted costs only the rest" {
  var plan = berlin()
  plan.paint(days("2027-03-22", "2027-03-25"), Brush { kind: :unpaid, part: :morning })
  expect suggested(plan, up_to(2)) == ["2027-05-07: 4 for 1", "2027-03-22: 10 for 2"]
  expect book(edit plan, days("2027-03-22", "2027-03-25"))
  expect plan.outlook(2027).entries.sum(entry => entry.spent) == 4
}

test "there are no bridges in the past, before the start, or in a week with no work" {
  expect suggested(berlin(), Search { ..up_to(4), within: days("2027-05-08", "2027-12-31") })
    == ["2027-05-18: 9 for 4"]
  var plan = berlin()
  plan.allowance.start = day("2027-06-01")
  expect suggested(plan, up_to(4)) == []
  expect suggested(Plan { ..berlin(), week: [:neither; 7] }, up_to(4)) == []
}

test "a bridge doesn't run into 2100, where it couldn't be painted or paid for" {
  var plan = berlin()
  plan.allowance = Allowance {
    start: day("2099-12-01"),
    from_this_year: 8,
    earning: Earning { rate: 0 },
  }

  search = Search { within: calendar_year_span(2099), max_cost: 20, order: :length }
  expect suggest(plan.outlook(2099), search).map(bridge => (bridge.leave, bridge.cost))
    == [(days("2099-12-28", "2099-12-31"), 8)]
}

// What she can afford.

test "a bridge waits for the days to be earned" {
  var plan = berlin()
  plan.allowance.from_last_year = 0
  plan.allowance.earning = Earning { rate: 1 }

  // The fourth day comes on April 1, so only the week after Easter will do.
  expect suggested(plan, up_to(4))[1] == "2027-03-30: 10 for 4"
}

test "a bridge isn't suggested if next year's vacation needs its days" {
  var plan = berlin()
  plan.allowance.earning = Earning { rate: 0 }
  plan.allowance.carryover_month = none
  expect suggested(plan, up_to(4)) == ["2027-05-07: 4 for 1"]
  plan.paint(each(days("2028-02-01", "2028-02-03"), days("2033-02-01", "2033-02-03")), Brush {})
  expect suggested(plan, up_to(4)) == []
  expect not book(edit plan, days("2027-05-07", "2027-05-07"))
}

test "a debt that's just been paid off doesn't hold back a bridge" {
  var plan = berlin()
  plan.paint(days("2027-04-05", "2027-04-15"), Brush {})
  expect plan.outlook(2027).balance(day("2027-04-30")) == -2
  expect suggested(plan, up_to(4)) == ["2027-05-07: 4 for 1"]
}

test "a debt years ahead holds back only the bridges that would deepen it" {
  var plan = berlin()
  plan.paint(days("2033-01-01", "2033-12-31"), Brush {})
  expect suggested(plan, up_to(4)) == suggested(berlin(), up_to(4))

  // If nothing expires, each day that she takes now is missed in 2033.
  (plan.allowance.carryover_limit, plan.allowance.carryover_month) = (none, none)
  expect suggested(plan, up_to(4)) == []
  expect not book(edit plan, days("2027-05-07", "2027-05-07"))
}

// Any plan.

test "each suggestion costs and frees what it says, and can be booked" (
  terms: (Region, Timing, UpTo12, Part),
  strokes: [(UpTo500, UpTo12, Brush); 6],
) {
  set_time_limit(120s)
  (region, timing, quarters, friday) = terms
  var plan = berlin()
  plan.holidays.region = region
  plan.week[4] = friday
  plan.allowance.earning = Earning { rate: Rate.units(25 * quarters), timing }
  for (offset, length, brush) in strokes {
    first = plan.allowance.start + offset
    plan.paint(Span { first, last: first + length }, brush)
  }

  before = plan.outlook(2027)
  for bridge in suggest(before, up_to(4)) {
    var booked = copy plan
    expect book(edit booked, bridge.leave)
    after = booked.outlook(2027)
    expect after.entries.sum(entry => entry.spent)
      == before.entries.sum(entry => entry.spent) + bridge.cost
    expect bridge.whole.days().all(free => after.calendar.agenda(free).is_off())
    expect not after.calendar.agenda(bridge.whole.first - 1).is_off()
    expect not after.calendar.agenda(bridge.whole.last + 1).is_off()
  }
}

// Tries each run of days between two working days as a break, where the code starts from the leave.
fn every_bridge(calendar: Calendar, search: Search) -> List<Bridge> {
  var found = List<Bridge>()
  for first in search.within.first - 366..=search.within.last {
    if calendar.agenda(first - 1).is_off() { continue }
    var working = List<Day>(), holidays = List<Day>(), cost = 0, booked = 0
    for last in first..first + 2 * 366 {
      agenda = calendar.agenda(last)
      halves = [agenda.morning, agenda.afternoon]
      if halves.has(:work) { working.push(last) }
      if halves.has(:holiday) { holidays.push(last) }
      cost += halves.count(use => use == :work)
      booked += halves.count(use => use is :leave(_))
      if cost > search.max_cost { break }
      if working.is_empty() or holidays.is_empty() or calendar.agenda(last + 1).is_off() {
        continue
      }

      leave = Span { first: working[0], last: working[working.size - 1] }
      if first < leave.first and leave.last < last and search.within.has(leave.first) {
        found.push(Bridge { leave, whole: Span { first, last }, cost, booked, holidays })
      }
    }
  }

  found
}

fn rank(bridge: Bridge, order: Order) -> (Int, Int) {
  length = bridge.whole.length()
  value = 1_000_000_000 * length / (bridge.cost + bridge.booked)
  if order == :value { (-value, -length) } else { (-length, -value) }
}

test "the suggestions are the best bridges that a payroll office would allow" (
  seed: u64,
  days_spent: UpTo12,
  order: Order,
) {
  set_time_limit(120s)
  plan = random_plan(seed)
  leave_year = plan.first_leave_year() + Int(seed % 3)
  (outlook, search) = (
    plan.outlook(leave_year),
    Search { within: plan.allowance.years.span(leave_year), max_cost: 2 * days_spent, order },
  )
  var expected = List<Bridge>()
  for bridge in every_bridge(outlook.calendar, search).sorted_by(bridge => rank(bridge, order)) {
    is_clear = bridge.whole.days().all(free => not expected.any(better => better.whole.has(free)))
    if is_clear
        and bridge.leave.first >= plan.allowance.start
        and payroll.allows(plan, outlook, bridge.leave) {
      expected.push(bridge)
    }
  }

  expect suggest(outlook, search) == expected
  for bridge in expected {
    var booked = copy plan
    expect book(edit booked, bridge.leave)
    payroll.expect_same(
      booked.outlook(leave_year).entries,
      outlook.with_vacation(bridge.leave).entries,
    )
  }
}
