import ./allowance { Allowance, Earning, Extra, Rate, Timing }
import ./bridges { Order, suggest }
import ./calendar { Booking, Brush }
import ./payroll
import ./regions { Region }
import ./samples { UpTo12, UpTo500, berlin, day, days, random_plan, up_to }

test "leave is booked just if a payroll office would allow it" (
  seed: u64,
  offset: UpTo500,
  length: UpTo12,
) {
  set_time_limit(120s)
  var plan = random_plan(seed)
  leave = Span {
    first: plan.allowance.start + offset,
    last: plan.allowance.start + offset + length,
  }

  is_allowed = payroll.allows(plan, plan.outlook(plan.leave_year_of(leave.last)), leave)
  expect book(edit plan, leave) == is_allowed
}

// A list of bridges.

test "a list is booked from the top, past any bridge that she can no longer afford" {
  var plan = berlin()
  plan.allowance = Allowance {
    start: day("2027-01-01"),
    from_this_year: 10,
    earning: Earning { rate: 0 },
  }

  listed = suggest(plan.outlook(2027), up_to(4)).reversed()
  (easter, whitsun, ascension) = (
    days("2027-03-22", "2027-03-25"),
    days("2027-05-18", "2027-05-21"),
    days("2027-05-07", "2027-05-07"),
  )

  expect listed.map(bridge => bridge.leave) == [whitsun, easter, ascension]
  expect book_all(edit plan, listed) == Taken { leaves: [whitsun, ascension], cost: 10 }
  expect book_all(edit plan, listed) == Taken {} and book_all(edit plan, []) == Taken {}
}

// Paints a half day at a time, straight into the plan, whatever a payroll office would allow.
fn take_by_hand(edit plan: Plan, listed: [Bridge], leave_year: Int) -> List<Span> {
  var taken = List<Span>()
  for bridge in listed {
    outlook = plan.outlook(leave_year)
    working = bridge.leave.days().filter(on => not outlook.calendar.agenda(on).is_off())
    if working.is_empty() or not payroll.allows(plan, outlook, bridge.leave) { continue }
    taken.push(bridge.leave)
    for on in working {
      edit booking = plan.bookings.get_or_insert(on, Booking {})
      if outlook.calendar.agenda(on).morning == :work { booking.morning = :vacation }
      if outlook.calendar.agenda(on).afternoon == :work { booking.afternoon = :vacation }
    }
  }

  taken
}

test "booking a list takes what a payroll office would allow, and says what that cost" (
  seed: u64,
  days_spent: UpTo12,
  order: Order,
  meanwhile: Brush?,
) {
  set_time_limit(120s)
  var plan = random_plan(seed)
  leave_year = plan.first_leave_year() + Int(seed % 3)
  search = Search { within: plan.allowance.years.span(leave_year), max_cost: 2 * days_spent, order }
  listed = suggest(plan.outlook(leave_year), search)
  if meanwhile is some(brush) and listed.first() is some(best) { plan.paint(best.leave, brush) }

  var by_hand = copy plan
  before = plan.outlook(leave_year + 3).entries
  taken = book_all(edit plan, listed)
  expect taken.leaves == take_by_hand(edit by_hand, listed, leave_year) and plan == by_hand

  after = plan.outlook(leave_year + 3).entries
  expect taken.cost == after.sum(entry => entry.spent) - before.sum(entry => entry.spent)
  for i, entry in after { expect entry.balance >= min(before[i].balance, 0) }
}

// Spending the days that would expire.

test "a rescue spends only days that would expire, and overdraws nothing" (
  region: Region,
  timing: Timing,
  quarters: UpTo12,
) {
  set_time_limit(120s)
  var plan = berlin()
  plan.holidays.region = region
  plan.allowance.earning = Earning { rate: Rate.units(25 * quarters), timing }
  before = plan.outlook(2027).entries
  cost = rescue(edit plan, up_to(4)).cost
  after = plan.outlook(2027).entries
  expect after.sum(entry => entry.expired) == before.sum(entry => entry.expired) - cost
  expect after.all(entry => entry.balance >= 0)
}

test "a rescue spends an extra day before its deadline, and none that would carry over" {
  var plan = berlin()
  (plan.allowance.carryover_limit, plan.allowance.carryover_month) = (none, none)
  (use_by, booked) = each(("2027-05-07", 1), ("2027-05-06", 0), ("2028-01-01", 0))
  plan.extras.push(Extra {
    name: "In lieu",
    amount: 2,
    from: day("2027-01-01"),
    use_by: day(use_by),
  })

  expect rescue(edit plan, up_to(4)).leaves == List.filled(booked, days("2027-05-07", "2027-05-07"))
}

test "a rescue changes no debt, and no balance from the year's end onward, in any plan" (
  seed: u64,
) {
  set_time_limit(120s)
  var plan = random_plan(seed)
  leave_year = plan.first_leave_year() + Int(seed % 3)
  search = Search { within: plan.allowance.years.span(leave_year), max_cost: 8 }
  before = plan.outlook(leave_year + 3).entries
  cost = rescue(edit plan, search).cost
  after = plan.outlook(leave_year + 3).entries
  expect after.sum(entry => entry.spent) == before.sum(entry => entry.spent) + cost
  for i, entry in after {
    if entry.day >= search.within.last or entry.balance < 0 {
      expect entry.balance == before[i].balance
    }
  }

  expect rescue(edit plan, search) == Taken {}
}
