// Plans and dates that several files' tests share.
import random
import time { Date }
import ./allowance { Allowance, Amount, Earning, Extra, Period, Rate, Timing }
import ./bridges { Search }
import ./calendar { Booking, Brush, Kind, Part }
import ./dates { Day, Span, calendar_year_span, day_of }
import ./holidays { Holidays, OwnHoliday }
import ./leave_years { LeaveYears }
import ./plan { Plan }
import ./regions { Region }

// Small numbers, for generated tests.
pub type UpTo12 = Int where 0 <= it <= 12
pub type UpTo40 = Int where 0 <= it <= 40
pub type UpTo60 = Int where 0 <= it <= 60
pub type UpTo500 = Int where 0 <= it <= 500

pub fn day(date: Str) -> Day { (Date.parse(date) else panic("not a date")).day_number() }
pub fn days(first: Str, last: Str) -> Span { Span { first: day(first), last: day(last) } }

// March 1, 2027 is a Monday.
pub fn march(day_of_month: Int) -> Day { day_of(2027, 3, day_of_month) }

// A search of 2027.
pub fn up_to(days_spent: Int) -> Search {
  Search { within: calendar_year_span(2027), max_cost: 2 * days_spent }
}

// Two days on the first of each month, with no holidays, nothing to start with and no expiry.
pub fn plain() -> Plan {
  Plan { allowance: Allowance { start: day("2027-01-01"), earning: Earning { rate: 2 } } }
}

// Three days from last year, and two more on the first of each month. Five can be kept until March.
pub fn berlin() -> Plan {
  allowance = Allowance {
    start: day("2027-01-01"),
    from_last_year: 6,
    earning: Earning { rate: 2 },
    carryover_limit: 10,
    carryover_month: 3,
  }

  Plan { allowance, holidays: Holidays { region: :germany } }
}

// The plain plan, with a leave year of its own.
pub fn starting_in(first_month: time.Month, count_from: Str) -> Plan {
  var plan = plain()
  (plan.allowance.years, plan.allowance.start) = (LeaveYears { first_month }, day(count_from))
  plan
}

// 25 days each April 1, from 2026. Five can be kept until June.
pub fn london() -> Plan {
  var plan = starting_in(4, "2026-04-01")
  plan.allowance.earning = Earning { rate: 25, period: :year, timing: :year_start }
  (plan.allowance.carryover_limit, plan.allowance.carryover_month) = (10, 6)
  plan.holidays.region = :england
  plan
}

// This many days at the start of each leave year, with no limit.
pub fn yearly(rate: Rate, region: Region) -> Plan {
  var plan = plain()
  plan.allowance.earning = Earning { rate, period: :year, timing: :year_start }
  plan.holidays.region = region
  plan
}

pub fn lieu(halves: Amount, from: Str, use_by: Str) -> Extra {
  Extra { name: "Lieu", amount: halves, from: day(from), use_by: day(use_by) }
}

// She has used two of her three days in lieu.
pub fn with_lieu() -> Plan {
  var plan = Plan { ..plain(), extras: [lieu(6, "2027-01-15", "2027-06-30")] }
  plan.paint(days("2027-02-01", "2027-02-02"), Brush {})
  plan
}

// A busy plan that runs for up to eight years, from any day of the century.
pub fn random_plan(seed: u64) -> Plan {
  var rng = random.new(seed)
  start = day("2000-02-01") + rng.below(90 * 365)
  length = 1 + rng.below(8 * 365)
  period = Period.all[rng.below(2)]
  rate = Rate.units(rng.below(4000) / period.times_a_year)
  allowance = Allowance {
    start,
    from_last_year: rng.below(20),
    from_this_year: rng.below(20),
    earning: Earning { rate, period, timing: Timing.all[rng.below(3)] },
    carryover_limit: Amount.of(rng.below(80) - 20),
    carryover_month: time.Month.of(rng.below(24)),
    years: LeaveYears { first_month: 1 + rng.below(12) },
  }

  var plan = Plan { allowance, holidays: Holidays { region: Region.all.get(rng.below(8)) } }
  if rng.below(2) == 0 { plan.holidays.worked = ["New Year's Day", "Easter Monday"] }
  for _ in 0..rng.below(5) { plan.week[rng.below(7)] = Part.all[rng.below(4)] }
  for _ in 0..rng.below(20) {
    (on, part, is_yearly) = (start + rng.below(length), Part.all[rng.below(4)], rng.below(2) == 0)
    plan.holidays.own.push(OwnHoliday { name: "Fair", day: on, part, is_yearly })
  }

  for _ in 0..rng.below(6) {
    from = start - 30 + rng.below(length)
    (amount, use_by) = (rng.below(12), from + rng.below(500))
    plan.extras.push(Extra { name: "In lieu", amount, from, use_by })
  }

  // This lands on free days too, as leave does if her week or her holidays change afterward.
  for _ in 0..rng.below(20) {
    first = start - 30 + rng.below(length)
    kinds = List.filled_by(2, _ => Kind.all.get(max(rng.below(12) - 7, 0)))
    for on in first..=first + rng.below(30) {
      plan.bookings[on] = Booking { morning: kinds[0], afternoon: kinds[1] }
    }
  }

  plan
}
