// Reads what she enters in the forms, which is in days and dates, and may be blank.
import time { Date }
import ./allowance { Allowance, Amount, Earning, Extra, Period, Rate, Timing, is_possible }
import ./dates { PlanDay, date_of }
import ./leave_years { LeaveYears }
import ./words

pub type Days = Decimal(2)

pub data Mistake { message: Text }

fn in_days(halves: Amount) -> Days { Days.units(halves * 50) }

// A number in a field, which is refused there if it would have to be rounded.
pub type Typed = F64 where is_exact(it), "Enter a number of days, with at most two decimals."

fn is_exact(number: F64) -> Bool {
  Days.from_float(number, :half_up) is some(days) and F64(days) == number
}

pub fn exactly<D: Decimal>(number: Typed) -> D {
  D.from_float(number, :half_up) else panic("a typed number is too large")
}

pub fn in_halves(days: Days) -> Amount {
  // What she enters is taken exactly, or else refused. It's never rounded.
  claim succeeds == (days.units % 50 == 0 and 0 <= days.units <= 36_600)
  claim if succeeds { result * 50 == days.units }

  if days.units % 50 == 0 and Amount.of(days.units / 50) is some(halves) { return halves }
  typed = days.text().without_trailing_zeros()
  fail Mistake { message: "In place of {typed}, enter whole or half days, from 0 to 366." }
}

pub fn plan_day(date: Date?) -> PlanDay {
  given = date else fail Mistake { message: "Enter the date." }
  PlanDay.of(given.day_number()) else fail Mistake {
    message: "Enter a date from {dates.first_calendar_year} to {dates.final_calendar_year}.",
  }
}

pub fn name_or(typed: Str, fallback: Str) -> Text {
  if typed.is_blank() { fallback } else { typed.trim() }
}

pub fn extra(name: Str, days: Days?, from: Date?, use_by: Date?) -> Extra {
  amount = in_halves(days else 0)
  if amount == 0 { fail Mistake { message: "Enter how many days." } }
  (first, last) = (plan_day(from), plan_day(use_by))
  if last < first {
    fail Mistake { message: "These days would expire before they're yours." }
  }

  Extra { name: name_or(name, "Extra"), amount, from: first, use_by: last }
}

pub data Terms {
  start: Date?,
  from_last_year: Days?,
  from_this_year: Days?,
  rate: Rate?,
  period: Period,
  timing: Timing,
  carryover_limit: Days?,
  carryover_month: time.Month?,
  years: LeaveYears,
}

pub fn Terms.new(allowance: Allowance) -> Terms {
  Terms {
    start: date_of(allowance.start),
    from_last_year: in_days(allowance.from_last_year),
    from_this_year: in_days(allowance.from_this_year),
    rate: allowance.earning.rate,
    period: allowance.earning.period,
    timing: allowance.earning.timing,
    carryover_limit: allowance.carryover_limit.map(in_days),
    carryover_month: allowance.carryover_month,
    years: allowance.years,
  }
}

pub fn Terms.earning(self) -> Earning? {
  rate = try @rate
  if is_possible(rate, @period) { Earning { rate, period: @period, timing: @timing } } else { none }
}

pub fn Terms.allowance(self) -> Allowance fails Mistake {
  // Each field of the form lands in its own place, exactly. A blank amount is none at all, but a
  // blank limit is no limit.
  claim if succeeds {
    @start == date_of(result.start)
      and result.from_last_year * 50 == (@from_last_year?.units else 0)
      and result.from_this_year * 50 == (@from_this_year?.units else 0)
      and @rate == result.earning.rate
      and @period == result.earning.period
      and @timing == result.earning.timing
      and result.carryover_limit.map(limit => limit * 50) == @carryover_limit?.units
      and result.carryover_month == @carryover_month
      and result.years == @years
  }

  start = plan_day(@start)
  from_last_year = in_halves(@from_last_year else 0)
  if from_last_year > 0
      and @carryover_month is some(month)
      and @years.place(month) < @years.place_of(start) {
    fail Mistake {
      message: "Last year's days expire in {words.month_name(month)}, so none can be left on {words.short_date(start)}.",
    }
  }

  carryover_limit = @carryover_limit.map(in_halves)
  if carryover_limit is some(limit) and from_last_year > limit {
    fail Mistake {
      message: "You can keep only {words.amount(limit)} from last year. If you were allowed more, list the rest under Extra days.",
    }
  }

  Allowance {
    start,
    from_last_year,
    from_this_year: in_halves(@from_this_year else 0),
    earning: @earning()
      else fail Mistake { message: "Enter the days that you earn, up to 366 a year." },
    carryover_limit,
    carryover_month: @carryover_month,
    years: @years,
  }
}
