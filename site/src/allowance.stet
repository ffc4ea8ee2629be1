// How leave is earned, and when each half day of it expires.
import json { Json }
import time
import ./calendar { Halves }
import ./dates { Day, PlanDay, month_span, year_of, year_span }
import ./ledger { Grants }

// An amount that she enters, in half days. It can be as much as a whole year.
pub type Amount = Int where 0 <= it <= 2 * 366

pub type Rate = Decimal(2)

pub table Period | label: Str | times_a_year: Int {
  month          | "a month"  | 12
  year           | "a year"   | 1
}

pub table Timing | label: Str {
  month_start    | "On the first of each month"
  month_end      | "On the last day of each month"
  year_start     | "All at once, on January 1"
}

pub data Earning { rate: Rate, period: Period = :month, timing: Timing = :month_start }
  where is_possible(@rate, @period)

// Nobody earns more leave than a year has days.
pub fn is_possible(rate: Rate, period: Period) -> Bool {
  0 <= rate.units <= 36_600 / period.times_a_year
}

// Days given apart from the monthly ones, such as time off in lieu. They have their own expiry
// date, and don't count toward the carryover limit.
pub data Extra { name: Text, amount: Amount, from: PlanDay, use_by: PlanDay }

pub data Allowance {
  // The balance is counted from this day, when she had these amounts from last year and this one.
  start: PlanDay,
  from_last_year: Amount = 0,
  from_this_year: Amount = 0,
  earning: Earning,
  carryover_limit: Amount? = none,
  // Days that are carried over expire at the end of this month.
  carryover_month: time.Month? = none,
}

pub Period is Json
pub Timing is Json
pub Earning is Json
pub Extra is Json
pub Allowance is Json

// The expiry date of leave that doesn't expire.
const no_expiry = Int.max_value()

// A rate such as 1.67 isn't a whole number of half days, so what's left over waits for later
// months.
pub fn Earning.after_months(self, months: Size) -> Halves {
  // In twelve-hundredths of a day, of which a half day has 600.
  spec exact = months * @rate.units * @period.times_a_year

  // She's never credited with more than she has earned, nor kept waiting for a whole half day.
  claim result * 600 <= exact < (result + 1) * 600

  months * @rate.units * @period.times_a_year / 600
}

fn Earning.payday(self, year: Int, month: Int) -> Day {
  match @timing {
    :month_start => month_span(year, month).first
    :month_end => month_span(year, month).last
    :year_start => year_span(year).first
  }
}

// A half day that becomes hers on `day`, and belongs to the allowance for `year`.
data Earned { day: Day, year: Int }

// Every half day of her allowance, oldest first.
fn Allowance.earned(self, last_year: Int) -> List<Earned> {
  first_year = year_of(@start)
  var earned = List.filled(@from_last_year, Earned { day: @start, year: first_year - 1 })
  earned.grow_by(@from_this_year, Earned { day: @start, year: first_year })

  var months = 0
  for year in first_year..=last_year {
    for month in 1..=12 {
      day = @earning.payday(year, month)
      if day < @start { continue }
      halves = @earning.after_months(months + 1) - @earning.after_months(months)
      earned.grow_by(halves, Earned { day, year })
      months += 1
    }
  }

  earned
}

// The oldest days are spent first, so the ones that survive a year's end are always the newest.
// That gives each half day a fixed expiry date, whatever she paints: it's over the carryover limit
// at the end of the year in which a limit's worth of newer ones has been earned.
fn Allowance.expiry(self, earned: [Earned], index: Int) -> Day {
  var expiry = no_expiry
  if @carryover_month is some(month) { expiry = month_span(earned[index].year + 1, month).last }
  if @carryover_limit is some(limit) and earned.get(index + limit) is some(newer) {
    expiry = min(expiry, year_span(year_of(newer.day)).last)
  }

  expiry
}

// All the leave that arrives from the start through `last_year`.
pub fn Allowance.grants(self, extras: [Extra], last_year: Int) -> Grants {
  var grants = Grants()
  earned = @earned(last_year)
  for index, half in earned { grant(edit grants, half.day, 1, @expiry(earned, index)) }
  for extra in extras {
    grant(edit grants, max(extra.from, @start), extra.amount, extra.use_by)
  }

  grants
}

// Leave that expired before the start was never part of the balance.
fn grant(edit grants: Grants, day: Day, halves: Size, expiry: Day) {
  if day <= expiry { grants.get_or_insert(day, []).grow_by(halves, expiry) }
}
