import ./calendar { Part }
import ./dates { calendar_year_span, date_of }
import ./ledger { Statement }
import ./payroll
import ./samples { berlin, day, days, random_plan }

test "a holiday is free, however many years after the start it comes" {
  easter_week = each(days("2029-04-02", "2029-04-06"), days("2099-04-13", "2099-04-17"))
  var plan = Plan { ..berlin(), holidays: Holidays {} }
  plan.paint(easter_week, Brush {})
  plan.holidays.region = :germany
  outlook = plan.outlook(each(2027, calendar_year_of(easter_week.first)))
  expect ledger.within(outlook.entries, easter_week).map(entry => entry.spent) == [0, 2, 2, 2, 2]
}

test "she goes on earning toward leave that's painted years ahead" {
  var plan = berlin()
  plan.paint(days("2033-07-04", "2033-07-15"), Brush {})
  expect ledger.statement(plan.outlook(2027).entries, calendar_year_span(2033))
    == Statement { opening: 10, earned: 28, spent: 20, expired: 10, closing: 8 }
}

test "a stroke over several years skips the holidays of each" {
  var plan = berlin()
  years = days("2027-12-01", "2031-01-31")
  match each("paint", "sweep", "fill") {
    "paint" => plan.paint(years, Brush {})
    "sweep" => plan.sweep(years, Brush {})
    else => plan.fill(years)
  }

  expect not plan.bookings.has(day("2031-01-01")) and plan.bookings.has(day("2031-01-02"))
}

// What a day costs, read straight from what she entered.
fn plain_cost(plan: Plan, on: Day) -> Int {
  booking = plan.bookings.get(PlanDay.of(on) else return 0) else return 0
  date = date_of(on)
  if plan.holidays.region is some(region) {
    for public in region.holidays(date.year) + region.holidays(date.year + 1) {
      observed = plan.week[date_of(public.day).weekday() - 1]
      taken = match plan.week[date_of(public.date).weekday() - 1] {
        :whole => public.date
        :morning | :afternoon if observed != :whole => public.date
        else => public.day
      }

      if taken == on and not plan.holidays.worked.has(public.name) { return 0 }
    }
  }

  own = plan.holidays.own.filter(holiday => {
    first = date_of(holiday.day)
    holiday.day == on or (holiday.is_yearly and (first.month, first.day) == (date.month, date.day))
  })

  hours = plan.week[date.weekday() - 1]
  [(Part.morning, booking.morning), (Part.afternoon, booking.afternoon)].count(((half, kind)) => {
    is_holiday = own.any(holiday => holiday.part == :whole or holiday.part == half)
    kind == :vacation and (hours == :whole or hours == half) and not is_holiday
  })
}

test "a whole plan agrees with a payroll office, whichever year is on show" (seed: u64) {
  set_time_limit(120s)
  plan = random_plan(seed)
  last = plan.allowance.years.span(plan.first_leave_year() + 9).last
  expected = payroll.books(plan.allowance, plan.extras, last, on => plain_cost(plan, on))
  for leave_year in [plan.first_leave_year(), plan.first_leave_year() + 4] {
    end = max(
      plan.allowance.years.span(leave_year + 1).last,
      plan.bookings.keys().max() else day("2000-01-01"),
    )
    payroll.expect_same(
      plan.outlook(leave_year).entries,
      expected.filter(entry => entry.day <= end),
    )
  }
}

test "each month's statement adds up, and opens where the last one closed" (seed: u64) {
  plan = random_plan(seed)
  entries = plan.outlook(plan.first_leave_year()).entries
  var balance = 0
  for index in plan.allowance.years.place_of(plan.allowance.start) - 1..24 {
    month = plan.allowance.years.month_at(plan.first_leave_year() + index / 12, index % 12 + 1)
    totals = ledger.statement(entries, month) else panic("a month is missing")
    expect totals.opening == balance
    balance += totals.earned - totals.spent - totals.expired
    expect totals.closing == balance
  }
}

test "each leave year opens with just what the one before carried over" (seed: u64) {
  plan = random_plan(seed)
  entries = plan.outlook(plan.first_leave_year() + 3).entries
  var carried = 0
  for leave_year in plan.first_leave_year()..=plan.first_leave_year() + 4 {
    totals = ledger.statement(entries, plan.allowance.years.span(leave_year))
      else panic("a year is missing")
    expect totals.opening == carried
    carried = totals.closing
  }
}

test "the limit takes just what's over it, and only on the eve of a leave year" (seed: u64) {
  var plan = Plan { ..random_plan(seed), extras: [] }
  limit = plan.allowance.carryover_limit else 0
  (plan.allowance.carryover_limit, plan.allowance.carryover_month) = (limit, none)
  for entry in plan.outlook(plan.first_leave_year()).entries {
    next = date_of(entry.day + 1)
    is_eve = next.day == 1 and next.month == plan.allowance.years.first_month
    expect entry.expired == if is_eve { max(entry.balance + entry.expired - limit, 0) } else { 0 }
  }
}

test "the overdrafts cover just the days in debt, and are never split" (seed: u64) {
  plan = random_plan(seed)
  entries = plan.outlook(plan.first_leave_year()).entries
  runs = ledger.overdrafts(entries).map(overdraft => overdraft.span)
  expect runs.flat_map(run => run.days())
    == entries.filter(entry => entry.balance < 0).map(entry => entry.day)
  for i in 1..runs.size { expect runs[i].first > runs[i - 1].last + 1 }
}

test "Christmas on a Saturday is free for someone who works Tuesday to Saturday" {
  var plan = berlin()
  plan.holidays.region = :england
  plan.week = [:neither, :whole, :whole, :whole, :whole, :whole, :neither]
  christmas = days("2027-12-24", "2027-12-29")
  plan.paint(christmas, Brush {})
  expect ledger.within(plan.outlook(2027).entries, christmas).map(entry => entry.spent)
    == [2, 0, 0, 0, 0, 2]
}
