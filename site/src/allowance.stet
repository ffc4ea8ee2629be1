// How leave is earned, and when each half day of it expires. Every year here is a leave year.
import json { Json }
import time
import ./calendar { Halves }
import ./dates { Day, PlanDay, date_of, dates_are_in_order, is_dated }
import ./leave_years { LeaveYears, Place }
import ./ledger { Grants, granted, granted_adds_up }

// An amount that she enters, in half days. It can be as much as a whole year.
pub type Amount = Int where 0 <= it <= 2 * 366

pub type Rate = Decimal(2)

pub table Period | label: Str | times_a_year: Int {
  month          | "a month"  | 12
  year           | "a year"   | 1
}

pub type Timing = month_start | month_end | year_start

pub data Earning { rate: Rate, period: Period = :month, timing: Timing = :month_start }
  where is_possible(@rate, @period)

// Nobody earns more leave than a year has days.
pub fn is_possible(rate: Rate, period: Period) -> Bool {
  0 <= rate.units <= 36_600 / period.times_a_year
}

// Days given apart from the monthly ones, such as time off in lieu. They have their own expiry
// date, and don't count toward the carryover limit.
pub data Extra { name: Text, amount: Amount, from: PlanDay, use_by: PlanDay }

pub data Allowance {
  // The balance is counted from this day, when she had these amounts from last year and this one.
  start: PlanDay,
  from_last_year: Amount = 0,
  from_this_year: Amount = 0,
  earning: Earning,
  carryover_limit: Amount? = none,
  // Days that are carried over expire at the end of this month, in the year that they're carried
  // into.
  carryover_month: time.Month? = none,
  years: LeaveYears = LeaveYears {},
}

pub Period is Json
pub Timing is Json
pub Earning is Json
pub Extra is Json
pub Allowance is Json

// The expiry date of leave that doesn't expire.
const no_expiry = Int.max_value()

// A rate such as 1.67 isn't a whole number of half days, so what's left over waits for later
// months.
pub fn Earning.after_months(self, months: Size) -> Halves {
  // In twelve-hundredths of a day, of which a half day has 600.
  spec exact = months * @rate.units * if @period == :month { 12 } else { 1 }

  // She's never credited with more than she has earned, nor kept waiting for a whole half day.
  claim result * 600 <= exact < (result + 1) * 600

  months * @rate.units * @period.times_a_year / 600
}

fn Allowance.payday(self, leave_year: Int, place: Place) -> Day {
  claim is_dated(result) and @years.leave_year_of(result) == leave_year
  claim every day: time.DayNumber {
    (result < day) == (12 * leave_year + place <= @months_before(day))
      and (result <= day) == (12 * leave_year + place <= @months_through(day))
  }

  match @earning.timing {
    :month_start => @years.month_at(leave_year, place).first
    :month_end => @years.month_at(leave_year, place).last
    :year_start => @years.span(leave_year).first
  }
}

// A half day that becomes hers on `day`, and belongs to the allowance for `leave_year`.
data Earned { day: Day, leave_year: Int }

// Every half day of her allowance, oldest first.
fn Allowance.earned(self, final_leave_year: Int) -> List<Earned> {
  claim @is_credited(result, 12 * (final_leave_year + 1))
  claim @is_oldest_first(result)

  first_leave_year = @years.leave_year_of(@start)
  var earned =
    List.filled(@from_last_year, Earned { day: @start, leave_year: first_leave_year - 1 })
  earned.grow_by(@from_this_year, Earned { day: @start, leave_year: first_leave_year })

  prove every day: time.DayNumber {
    if day >= @start { @months_before(day) >= @months_before(@start) }
  } by {
    dates_are_in_order(day, @start)
  }

  var months = 0
  for leave_year in first_leave_year..=final_leave_year {
    invariant months == max(12 * leave_year - @months_before(@start), 0)
    invariant @is_credited(earned, 12 * leave_year)
    invariant @is_oldest_first(earned)
    invariant every half in earned { @years.leave_year_of(half.day) <= leave_year }

    for place in 1..=12 {
      invariant months == max(12 * leave_year + place - 1 - @months_before(@start), 0)
      invariant @is_credited(earned, 12 * leave_year + place - 1)
      invariant @is_oldest_first(earned)
      invariant every half in earned { @years.leave_year_of(half.day) <= leave_year }

      day = @payday(leave_year, place)
      if day < @start { continue }
      halves = @earning.after_months(months + 1) - @earning.after_months(months)
      prove halves == @earned_by(12 * leave_year + place) - @earned_by(12 * leave_year + place - 1)
      earned.grow_by(halves, Earned { day, leave_year })
      months += 1
    }
  }

  earned
}

// The oldest days are spent first, so the ones that survive a year's end are always the newest.
// That gives each half day a fixed expiry date, whatever she paints: it's over the carryover limit
// at the end of the year in which a limit's worth of newer ones has been earned.
fn Allowance.expiry(self, earned: [Earned], index: Int) -> Day {
  proved require 0 <= index < earned.size and @is_oldest_first(earned)

  // Only last year's days can have expired by the time that they're counted.
  claim (result < earned[index].day) == (index < @from_last_year and @starts_after_deadline())

  // It's never lost on a night that isn't the deadline or, with a limit, the end of a year.
  claim result == no_expiry or @may_lose_on(result)

  // It doesn't outlast the year in which a limit's worth of newer ones has arrived.
  claim if @carryover_limit is some(limit) and earned.get(index + limit) is some(newer) {
    is_dated(result) and @years.leave_year_of(result) <= @years.leave_year_of(newer.day)
  }

  var expiry = no_expiry
  if @carryover_month is some(month) {
    expiry = @years.month_at(earned[index].leave_year + 1, @years.place(month)).last
  }

  proof if @carryover_month is not none { dates_are_in_order(expiry, earned[index].day) }
  if @carryover_limit is some(limit) and earned.get(index + limit) is some(newer) {
    expiry = min(expiry, @years.span(@years.leave_year_of(newer.day)).last)
  }

  expiry
}

// All the leave that arrives from the start through `final_leave_year`.
pub fn Allowance.grants(self, extras: [Extra], final_leave_year: Int) -> Grants {
  claim every day: time.DayNumber {
    if day >= @start and @years.leave_year_of(day) <= final_leave_year {
      (result.get(day)?.size else 0) == @due_on(extras, day)
    }
  }

  claim @has_her_deadlines(result, extras)

  // Apart from extra days, no more than the limit outlasts a year.
  claim every night: time.DayNumber {
    if @carryover_limit is some(limit) and @years.is_last_day(night) {
      granted(result, @start, night, night) <= limit + extras_after(extras, night)
    }
  }

  var grants = Grants()
  earned = @earned(final_leave_year)
  spec lapsed = if @starts_after_deadline() { @from_last_year } else { 0 }
  for index, half in earned {
    invariant @has_her_deadlines(grants, extras)
    invariant every day: Day {
      (grants.get(day)?.size else 0)
        == earned[..index].count(other => other.day == day)
          - if day == @start { min(index, lapsed) } else { 0 }
    }

    // Once one outlasts a year, fewer than a limit's worth come after it in that year.
    invariant every night: time.DayNumber {
      if @carryover_limit is some(limit) and @years.is_last_day(night) {
        kept = granted(grants, @start, night, night)
        kept <= min(index, limit)
          and (kept == 0 or every later in index - kept + limit..earned.size {
            @years.leave_year_of(earned[later].day) > @years.leave_year_of(night)
          })
      }
    }

    grant(edit grants, half.day, 1, @expiry(earned, index))
  }

  spec regular = grants
  for at, extra in extras {
    invariant @has_her_deadlines(grants, extras)
    invariant every day: Day {
      (grants.get(day)?.size else 0)
        == (regular.get(day)?.size else 0) + @extra_on(extras[..at], day)
    }

    invariant every night: time.DayNumber {
      granted(grants, @start, night, night)
        <= granted(regular, @start, night, night) + extras_after(extras[..at], night)
    }

    grant(edit grants, max(extra.from, @start), extra.amount, extra.use_by)
  }

  grants
}

// Leave that expired before the start was never part of the balance.
fn grant(edit grants: Grants, day: Day, halves: Size, expiry: Day) {
  claim every start: PlanDay {
    every night: time.DayNumber {
      granted(grants, start, night, night)
        == granted(old grants, start, night, night)
          + if start <= day <= night < expiry { halves } else { 0 }
    }
  } by {
    granted_adds_up(old grants, grants, day, start, night, night)
  }

  if day <= expiry { grants.get_or_insert(day, []).grow_by(halves, expiry) }
}

// The rest is for the claims, which go by the date where the code steps from month to month.

// All that becomes hers on `day`: what she starts with, what she earns, and any extra days.
pub spec fn Allowance.due_on(self, extras: [Extra], day: time.DayNumber) -> Halves {
  opening = @from_this_year + if @starts_after_deadline() { 0 } else { @from_last_year }
  (if day == @start { opening } else { 0 })
    + @earned_by(@months_through(day))
    - @earned_by(@months_before(day))
    + @extra_on(extras, day)
}

spec fn Allowance.extra_on(self, extras: [Extra], day: Day) -> Halves {
  extras.sum(extra => if day == max(extra.from, @start) <= extra.use_by { extra.amount } else { 0 })
}

// The extra days that are hers by `night`, and can still be used after it.
pub spec fn extras_after(extras: [Extra], night: Day) -> Halves {
  extras.sum(extra => if extra.from <= night < extra.use_by { extra.amount } else { 0 })
}

// How many months, counting from the year 0, have been credited before `day`.
spec fn Allowance.months_before(self, day: time.DayNumber) -> Int {
  (date, place) = (date_of(day), @years.place_of(day))
  12 * @years.leave_year_of(day) + match @earning.timing {
    :month_start => if date.day == 1 { place - 1 } else { place }
    :month_end => place - 1
    :year_start => if place == 1 and date.day == 1 { 0 } else { 12 }
  }
}

// The same, once any that are due on `day` have been.
spec fn Allowance.months_through(self, day: time.DayNumber) -> Int {
  (date, place) = (date_of(day), @years.place_of(day))
  12 * @years.leave_year_of(day) + match @earning.timing {
    :month_start => place
    :month_end => if date.day == time.days_in_month(date.year, date.month) {
      place
    } else {
      place - 1
    }
    :year_start => 12
  }
}

// What she has earned since the start, when that many months have been credited.
spec fn Allowance.earned_by(self, months: Int) -> Halves {
  opaque

  (months - @months_before(@start)) * @earning.rate.units * @earning.period.times_a_year / 600
}

// Whether `day` is the last of her deadline's month, or of a leave year that has a limit.
pub spec fn Allowance.may_lose_on(self, day: Day) -> Bool {
  is_dated(day)
    and date_of(day).day == time.days_in_month(date_of(day).year, date_of(day).month)
    and (@carryover_month == date_of(day).month
      or (@carryover_limit is not none and @years.is_last_day(day)))
}

spec fn Allowance.starts_after_deadline(self) -> Bool {
  @carryover_month is some(month) and @years.place(month) < @years.place_of(@start)
}

// Whether `earned` has her opening amounts and the first `months` credits, each on its own day.
spec fn Allowance.is_credited(self, earned: [Earned], months: Int) -> Bool {
  every day: time.DayNumber {
    if day >= @start {
      earned.count(half => half.day == day)
        == (if day == @start { @from_last_year + @from_this_year } else { 0 })
          + @earned_by(max(min(months, @months_through(day)), @months_before(day)))
          - @earned_by(@months_before(day))
    }
  }
}

// Last year's half days come first, and each of the rest belongs to the year in which it arrives.
spec fn Allowance.is_oldest_first(self, earned: [Earned]) -> Bool {
  earned.size >= @from_last_year and every i, half in earned {
    is_dated(half.day)
      and (if i < @from_last_year {
        half.day == @start and half.leave_year == @years.leave_year_of(@start) - 1
      } else {
        half.leave_year == @years.leave_year_of(half.day)
      })
      and every older in 0..i {
        is_dated(earned[older].day)
          and @years.leave_year_of(earned[older].day) <= @years.leave_year_of(half.day)
      }
  }
}

spec fn Allowance.has_her_deadlines(self, grants: Grants, extras: [Extra]) -> Bool {
  every arrival, expiries in grants {
    every expiry in expiries {
      arrival <= expiry
        and (expiry == no_expiry
          or @may_lose_on(expiry)
          or extras.any(extra => extra.use_by == expiry))
    }
  }
}
