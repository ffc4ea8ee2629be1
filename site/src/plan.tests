import random
import time
import ./allowance { Amount, Period, Rate, Timing }
import ./calendar { Kind, Part }
import ./dates { Day, date_of }
import ./holidays { OwnHoliday }
import ./ledger { Statement }
import ./payroll
import ./regions { Region }
import ./samples { berlin, day, days }

test "a holiday is free, however many years after the start it comes" {
  easter_week = each(days("2029-04-02", "2029-04-06"), days("2099-04-13", "2099-04-17"))
  var plan = Plan { ..berlin(), holidays: Holidays {} }
  plan.paint(easter_week, Brush {})
  plan.holidays.region = :germany
  outlook = plan.outlook(each(2027, year_of(easter_week.first)))
  expect ledger.within(outlook.entries, easter_week).map(entry => entry.spent) == [0, 2, 2, 2, 2]
}

test "she goes on earning toward leave that's painted years ahead" {
  var plan = berlin()
  plan.paint(days("2033-07-04", "2033-07-15"), Brush {})
  expect ledger.statement(plan.outlook(2027).entries, year_span(2033))
    == Statement { opening: 10, earned: 28, spent: 20, expired: 10, closing: 8 }
}

test "a stroke over several years skips the holidays of each" {
  var plan = berlin()
  years = days("2027-12-01", "2031-01-31")
  match each("paint", "sweep", "fill") {
    "paint" => plan.paint(years, Brush {})
    "sweep" => plan.sweep(years, Brush {})
    else => plan.fill(years)
  }

  expect not plan.bookings.has(day("2031-01-01")) and plan.bookings.has(day("2031-01-02"))
}

// What a day costs, read straight from what she entered.
fn plain_cost(plan: Plan, on: Day) -> Int {
  booking = plan.bookings.get(PlanDay.of(on) else return 0) else return 0
  date = date_of(on)
  if plan.holidays.region is some(region) {
    for public in region.holidays(date.year) + region.holidays(date.year + 1) {
      if public.day == on and not plan.holidays.worked.has(public.name) { return 0 }
    }
  }

  own = plan.holidays.own.filter(holiday => {
    first = date_of(holiday.day)
    holiday.day == on or (holiday.is_yearly and (first.month, first.day) == (date.month, date.day))
  })

  hours = plan.week[date.weekday() - 1]
  [(Part.morning, booking.morning), (Part.afternoon, booking.afternoon)].count(((half, kind)) => {
    is_holiday = own.any(holiday => holiday.part == :whole or holiday.part == half)
    kind == :vacation and (hours == :whole or hours == half) and not is_holiday
  })
}

// A busy plan that runs for up to eight years, from any day of the century.
fn random_plan(seed: u64) -> Plan {
  var rng = random.new(seed)
  start = day("2000-02-01") + rng.below(90 * 365)
  length = 1 + rng.below(8 * 365)
  period = Period.all[rng.below(2)]
  rate = Rate.units(rng.below(4000) / period.times_a_year)
  allowance = Allowance {
    start,
    from_last_year: rng.below(20),
    from_this_year: rng.below(20),
    earning: Earning { rate, period, timing: Timing.all[rng.below(3)] },
    carryover_limit: Amount.of(rng.below(80) - 20),
    carryover_month: time.Month.of(rng.below(24)),
  }

  var plan = Plan { allowance, holidays: Holidays { region: Region.all.get(rng.below(8)) } }
  if rng.below(2) == 0 { plan.holidays.worked = ["New Year's Day", "Easter Monday"] }
  for _ in 0..rng.below(5) { plan.week[rng.below(7)] = Part.all[rng.below(4)] }
  for _ in 0..rng.below(20) {
    (on, part, is_yearly) = (start + rng.below(length), Part.all[rng.below(4)], rng.below(2) == 0)
    plan.holidays.own.push(OwnHoliday { name: "Fair", day: on, part, is_yearly })
  }

  for _ in 0..rng.below(6) {
    from = start - 30 + rng.below(length)
    (amount, use_by) = (rng.below(12), from + rng.below(500))
    plan.extras.push(Extra { name: "In lieu", amount, from, use_by })
  }

  // This lands on free days too, as leave does if her week or her holidays change afterward.
  for _ in 0..rng.below(20) {
    first = start - 30 + rng.below(length)
    kinds = List.filled_by(2, _ => Kind.all.get(max(rng.below(12) - 7, 0)))
    for on in first..=first + rng.below(30) {
      plan.bookings[on] = Booking { morning: kinds[0], afternoon: kinds[1] }
    }
  }

  plan
}

test "a whole plan agrees with a payroll office, whichever year is on show" (seed: u64) {
  set_time_limit(120s)
  plan = random_plan(seed)
  last = year_span(plan.first_year() + 9).last
  expected = payroll.books(plan.allowance, plan.extras, last, on => plain_cost(plan, on))
  for year in [plan.first_year(), plan.first_year() + 4] {
    end = max(year_span(year + 1).last, plan.bookings.keys().max() else day("2000-01-01"))
    payroll.expect_same(plan.outlook(year).entries, expected.filter(entry => entry.day <= end))
  }
}
