import ./allowance { Allowance, Earning, Extra, Rate, Timing }
import ./calendar { Booking, Brush, Calendar, Part }
import ./dates { date_of, year_span }
import ./payroll
import ./regions { Region }
import ./samples { UpTo12, berlin, day, days, random_plan }

fn up_to(days_spent: Int) -> Search { Search { within: year_span(2027), max_cost: 2 * days_spent } }

fn suggested(plan: Plan, search: Search) -> List<Text> {
  suggest(plan.outlook(2027), search)
    .map(bridge => "{date_of(bridge.leave.first)}: {bridge.whole.length()} for {bridge.cost / 2}")
}

test "bridges come in order of value, and the earlier of two that overlap is kept" {
  expect suggested(berlin(), up_to(4))
    == ["2027-05-07: 4 for 1", "2027-03-22: 10 for 4", "2027-05-18: 9 for 4"]
}

test "the longest can come first, and may take in several holidays" {
  expect suggested(berlin(), Search { ..up_to(10), order: :length })[..2]
    == ["2027-05-07: 18 for 10", "2027-03-15: 17 for 9"]
}

test "a bridge waits for the days to be earned" {
  var plan = berlin()
  plan.allowance.from_last_year = 0
  plan.allowance.earning = Earning { rate: 1 }

  // The fourth day comes on April 1, so only the week after Easter will do.
  expect suggested(plan, up_to(4))[1] == "2027-03-30: 10 for 4"
}

test "a bridge isn't suggested if next year's vacation needs its days" {
  var plan = berlin()
  plan.allowance.earning = Earning { rate: 0 }
  plan.allowance.carryover_month = none
  expect suggested(plan, up_to(4)) == ["2027-05-07: 4 for 1"]
  plan.paint(each(days("2028-02-01", "2028-02-03"), days("2033-02-01", "2033-02-03")), Brush {})
  expect suggested(plan, up_to(4)) == []
  expect not book(edit plan, days("2027-05-07", "2027-05-07"))
}

test "a bridge that's half painted costs only the rest" {
  var plan = berlin()
  plan.paint(days("2027-03-22", "2027-03-25"), Brush { kind: :unpaid, part: :morning })
  expect suggested(plan, up_to(2)) == ["2027-05-07: 4 for 1", "2027-03-22: 10 for 2"]
  expect book(edit plan, days("2027-03-22", "2027-03-25"))
  expect plan.outlook(2027).entries.sum(entry => entry.spent) == 4
}

test "there are no bridges in the past, before the start, or in a week with no work" {
  expect suggested(berlin(), Search { ..up_to(4), within: days("2027-05-08", "2027-12-31") })
    == ["2027-05-18: 9 for 4"]
  var plan = berlin()
  plan.allowance.start = day("2027-06-01")
  expect suggested(plan, up_to(4)) == []
  expect suggested(Plan { ..berlin(), week: [:neither; 7] }, up_to(4)) == []
}

type Offset = Int where 0 <= it <= 500

test "each suggestion costs and frees what it says, and can be booked" (
  terms: (Region, Timing, UpTo12, Part),
  strokes: [(Offset, UpTo12, Brush); 6],
) {
  set_time_limit(120s)
  (region, timing, quarters, friday) = terms
  var plan = berlin()
  plan.holidays.region = region
  plan.week[4] = friday
  plan.allowance.earning = Earning { rate: Rate.units(25 * quarters), timing }
  for (offset, length, brush) in strokes {
    first = plan.allowance.start + offset
    plan.paint(Span { first, last: first + length }, brush)
  }

  before = plan.outlook(2027)
  for bridge in suggest(before, up_to(4)) {
    var booked = copy plan
    expect book(edit booked, bridge.leave)
    after = booked.outlook(2027)
    expect after.entries.sum(entry => entry.spent)
      == before.entries.sum(entry => entry.spent) + bridge.cost
    expect bridge.whole.days().all(free => after.calendar.agenda(free).is_off())
    expect not after.calendar.agenda(bridge.whole.first - 1).is_off()
    expect not after.calendar.agenda(bridge.whole.last + 1).is_off()
  }
}

test "a rescue spends only days that would expire, and overdraws nothing" (
  region: Region,
  timing: Timing,
  quarters: UpTo12,
) {
  set_time_limit(120s)
  var plan = berlin()
  plan.holidays.region = region
  plan.allowance.earning = Earning { rate: Rate.units(25 * quarters), timing }
  before = plan.outlook(2027).entries
  cost = rescue(edit plan, up_to(4)).sum(bridge => bridge.cost)
  after = plan.outlook(2027).entries
  expect after.sum(entry => entry.expired) == before.sum(entry => entry.expired) - cost
  expect after.all(entry => entry.balance >= 0)
}

test "a bridge doesn't run into 2100, where it couldn't be painted or paid for" {
  var plan = berlin()
  plan.allowance = Allowance {
    start: day("2099-12-01"),
    from_this_year: 8,
    earning: Earning { rate: 0 },
  }

  search = Search { within: year_span(2099), max_cost: 20, order: :length }
  expect suggest(plan.outlook(2099), search).map(bridge => (bridge.leave, bridge.cost))
    == [(days("2099-12-28", "2099-12-31"), 8)]
}

test "a rescue changes no debt, and no balance from the year's end onward, in any plan" (
  seed: u64,
) {
  set_time_limit(120s)
  var plan = random_plan(seed)
  year = plan.first_year() + Int(seed % 3)
  search = Search { within: plan.allowance.years.span(year), max_cost: 8 }
  before = plan.outlook(year + 3).entries
  cost = rescue(edit plan, search).sum(bridge => bridge.cost)
  after = plan.outlook(year + 3).entries
  expect after.sum(entry => entry.spent) == before.sum(entry => entry.spent) + cost
  for i, entry in after {
    if entry.day >= search.within.last or entry.balance < 0 {
      expect entry.balance == before[i].balance
    }
  }

  expect rescue(edit plan, search) == []
}

test "a rescue spends an extra day before its deadline, and none that would carry over" {
  var plan = berlin()
  (plan.allowance.carryover_limit, plan.allowance.carryover_month) = (none, none)
  (use_by, booked) = each(("2027-05-07", 1), ("2027-05-06", 0), ("2028-01-01", 0))
  plan.extras.push(Extra {
    name: "In lieu",
    amount: 2,
    from: day("2027-01-01"),
    use_by: day(use_by),
  })

  expect rescue(edit plan, up_to(4)).map(bridge => bridge.leave)
    == List.filled(booked, days("2027-05-07", "2027-05-07"))
}

// Tries each run of days between two working days as a break, where the code starts from the leave.
fn every_bridge(calendar: Calendar, search: Search) -> List<Bridge> {
  var found = List<Bridge>()
  for first in search.within.first - 366..=search.within.last {
    if calendar.agenda(first - 1).is_off() { continue }
    var working = List<Day>(), holidays = List<Day>(), cost = 0, booked = 0
    for last in first..first + 2 * 366 {
      agenda = calendar.agenda(last)
      halves = [agenda.morning, agenda.afternoon]
      if halves.has(:work) { working.push(last) }
      if halves.has(:holiday) { holidays.push(last) }
      cost += halves.count(use => use == :work)
      booked += halves.count(use => use is :leave(_))
      if cost > search.max_cost { break }
      if working.is_empty() or holidays.is_empty() or calendar.agenda(last + 1).is_off() {
        continue
      }

      leave = Span { first: working[0], last: working[working.size - 1] }
      if first < leave.first and leave.last < last and search.within.has(leave.first) {
        found.push(Bridge { leave, whole: Span { first, last }, cost, booked, holidays })
      }
    }
  }

  found
}

fn rank(bridge: Bridge, order: Order) -> (Int, Int) {
  length = bridge.whole.length()
  value = 1_000_000_000 * length / (bridge.cost + bridge.booked)
  if order == :value { (-value, -length) } else { (-length, -value) }
}

// A payroll office charges for all of a bridge's working time, whatever gets painted. It looks two
// years further ahead than the code does.
fn payroll_allows(plan: Plan, outlook: Outlook, leave: Span) -> Bool {
  (calendar, last) = (outlook.calendar, outlook.span.last + 2 * 365)
  before = payroll.books(plan.allowance, plan.extras, last, on => calendar.cost(on))
  after = payroll.books(plan.allowance, plan.extras, last, on => {
    calendar.cost(on) + if leave.has(on) { calendar.agenda(on).count(:work) } else { 0 }
  })

  for i, was in before {
    if was.balance >= 0 and after[i].balance < 0 { return false }
    if was.balance < 0 and after[i].balance < was.balance { return false }
  }

  true
}

test "the suggestions are the best bridges that a payroll office would allow" (
  seed: u64,
  days_spent: UpTo12,
  order: Order,
) {
  set_time_limit(120s)
  plan = random_plan(seed)
  year = plan.first_year() + Int(seed % 3)
  (outlook, search) = (
    plan.outlook(year),
    Search { within: plan.allowance.years.span(year), max_cost: 2 * days_spent, order },
  )
  var expected = List<Bridge>()
  for bridge in every_bridge(outlook.calendar, search).sorted_by(bridge => rank(bridge, order)) {
    is_clear = bridge.whole.days().all(free => not expected.any(better => better.whole.has(free)))
    if is_clear
        and bridge.leave.first >= plan.allowance.start
        and payroll_allows(plan, outlook, bridge.leave) {
      expected.push(bridge)
    }
  }

  expect suggest(outlook, search) == expected
  for bridge in expected {
    var booked = copy plan
    expect book(edit booked, bridge.leave)
    payroll.expect_same(booked.outlook(year).entries, outlook.with_vacation(bridge.leave).entries)
  }
}

test "a debt that's just been paid off doesn't hold back a bridge" {
  var plan = berlin()
  plan.paint(days("2027-04-05", "2027-04-15"), Brush {})
  expect plan.outlook(2027).balance(day("2027-04-30")) == -2
  expect suggested(plan, up_to(4)) == ["2027-05-07: 4 for 1"]
}

test "a debt years ahead holds back only the bridges that would deepen it" {
  var plan = berlin()
  plan.paint(days("2033-01-01", "2033-12-31"), Brush {})
  expect suggested(plan, up_to(4)) == suggested(berlin(), up_to(4))

  // If nothing expires, each day that she takes now is missed in 2033.
  (plan.allowance.carryover_limit, plan.allowance.carryover_month) = (none, none)
  expect suggested(plan, up_to(4)) == []
  expect not book(edit plan, days("2027-05-07", "2027-05-07"))
}

test "leave is booked just if a payroll office would allow it" (
  seed: u64,
  offset: Offset,
  length: UpTo12,
) {
  set_time_limit(120s)
  var plan = random_plan(seed)
  leave = Span {
    first: plan.allowance.start + offset,
    last: plan.allowance.start + offset + length,
  }

  is_allowed = payroll_allows(plan, plan.outlook(plan.year_of(leave.last)), leave)
  expect book(edit plan, leave) == is_allowed
}

test "a list is booked from the top, past any bridge that she can no longer afford" {
  var plan = berlin()
  plan.allowance = Allowance {
    start: day("2027-01-01"),
    from_this_year: 10,
    earning: Earning { rate: 0 },
  }

  listed = suggest(plan.outlook(2027), up_to(4)).reversed()
  (easter, whitsun, ascension) = (
    days("2027-03-22", "2027-03-25"),
    days("2027-05-18", "2027-05-21"),
    days("2027-05-07", "2027-05-07"),
  )

  expect listed.map(bridge => bridge.leave) == [whitsun, easter, ascension]
  expect book_all(edit plan, listed) == Taken { leaves: [whitsun, ascension], cost: 10 }
  expect book_all(edit plan, listed) == Taken {} and book_all(edit plan, []) == Taken {}
}

// Paints a half day at a time, straight into the plan, whatever a payroll office would allow.
fn take_by_hand(edit plan: Plan, listed: [Bridge], year: Int) -> List<Span> {
  var taken = List<Span>()
  for bridge in listed {
    outlook = plan.outlook(year)
    working = bridge.leave.days().filter(on => not outlook.calendar.agenda(on).is_off())
    if working.is_empty() or not payroll_allows(plan, outlook, bridge.leave) { continue }
    taken.push(bridge.leave)
    for on in working {
      edit booking = plan.bookings.get_or_insert(on, Booking {})
      if outlook.calendar.agenda(on).morning == :work { booking.morning = :vacation }
      if outlook.calendar.agenda(on).afternoon == :work { booking.afternoon = :vacation }
    }
  }

  taken
}

test "booking a list takes what a payroll office would allow, and says what that cost" (
  seed: u64,
  days_spent: UpTo12,
  order: Order,
  meanwhile: Brush?,
) {
  set_time_limit(120s)
  var plan = random_plan(seed)
  year = plan.first_year() + Int(seed % 3)
  search = Search { within: plan.allowance.years.span(year), max_cost: 2 * days_spent, order }
  listed = suggest(plan.outlook(year), search)
  if meanwhile is some(brush) and listed.first() is some(best) { plan.paint(best.leave, brush) }

  var by_hand = copy plan
  before = plan.outlook(year + 3).entries
  taken = book_all(edit plan, listed)
  expect taken.leaves == take_by_hand(edit by_hand, listed, year) and plan == by_hand

  after = plan.outlook(year + 3).entries
  expect taken.cost == after.sum(entry => entry.spent) - before.sum(entry => entry.spent)
  for i, entry in after { expect entry.balance >= min(before[i].balance, 0) }
}
