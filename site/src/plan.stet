// All that she has entered. It's the one value that's saved, and that Undo goes back through.
import json { Json }
import time
import ./allowance { Allowance, Earning, Extra, extras_after }
import ./calendar {
  Agenda, Booking, Brush, Calendar, Half, Halves, Kind, Use, Week, covers, five_day_week, is_free,
}
import ./dates {
  Day, PlanDay, Span, calendar_year_of, dates_are_in_order, is_dated, plan_days, weekday_of,
}
import ./holidays { Holidays }
import ./ledger
import ./outlook { Outlook }

pub data Plan {
  week: Week = five_day_week,
  holidays: Holidays = Holidays {},
  allowance: Allowance,
  extras: List<Extra> = [],
  bookings: Map<PlanDay, Booking> = Map(),
  is_example: Bool = false,
}

pub Plan is Json

pub fn Plan.leave_year_of(self, day: Day) -> Int { @allowance.years.leave_year_of(day) }

pub fn Plan.first_leave_year(self) -> Int { @leave_year_of(@allowance.start) }

// A break can run over New Year, so the calendar has a spare calendar year of holidays at each end.
fn Plan.calendar(self, span: Span) -> Calendar {
  claim @is_shown_by(result, span)
  claim every day: time.DayNumber {
    if span.has(day) {
      calendar_year_of(span.first) <= calendar_year_of(day) <= calendar_year_of(span.last)
    }
  } by {
    dates_are_in_order(day, span.first)
    dates_are_in_order(span.last, day)
  }

  claim every day: PlanDay {
    if span.has(day) { result.agenda(day) == @agenda(day) }
  }

  holidays =
    @holidays.by_day(@week, calendar_year_of(span.first) - 1, calendar_year_of(span.last) + 1)
  Calendar { week: @week, holidays, bookings: @bookings }
}

// The balances from the start until at least a year after `leave_year`.
pub fn Plan.outlook(self, leave_year: Int) -> Outlook {
  // No leave is so far ahead that it's overlooked.
  claim every day, _ in @bookings { day <= result.span.last }
  claim result.span.first == @allowance.start and identical(result.calendar.bookings, @bookings)

  // It ends with the leave year after `leave_year`, unless she has leave that's later still.
  claim @allowance.years.ends_on(result.span.last, leave_year + 1)
    or (@leave_year_of(result.span.last) > leave_year + 1
      and any day, _ in @bookings { day == result.span.last })

  // It has her week, her holidays and her grants, right through to its last day.
  claim @is_shown_by(result.calendar, result.span)
  claim identical(result.grants, @allowance.grants(@extras, @leave_year_of(result.span.last)))
  claim every day: PlanDay {
    if result.span.has(day) { result.calendar.agenda(day) == @agenda(day) }
  }

  // She's credited with just what's due to her, on every day.
  claim every entry in result.entries { entry.earned == @allowance.due_on(@extras, entry.day) }

  // She loses days only at a deadline, or to the limit on the last night of a leave year.
  claim every entry in result.entries {
    entry.expired == 0
      or @allowance.may_lose_on(entry.day)
      or @extras.any(extra => extra.use_by == entry.day)
  }

  // Apart from extra days, she never carries more than her limit into a new leave year.
  claim every entry in result.entries {
    if @allowance.carryover_limit is some(limit) and @allowance.years.is_last_day(entry.day) {
      entry.balance <= limit + extras_after(@extras, entry.day)
    }
  } by {
    ledger.left_was_granted(result.calendar, result.grants, result.span.first, entry.day, entry.day)
  }

  // She never pays for time that's outside her week, or that a holiday frees.
  claim every entry in result.entries {
    entry.spent <= Int(@works(entry.day, :morning)) + Int(@works(entry.day, :afternoon))
  }

  var span = Span { first: @allowance.start, last: @allowance.years.span(leave_year + 1).last }
  for day, _ in @bookings { span.last = max(span.last, day) }

  Outlook(@calendar(span), @allowance.grants(@extras, @leave_year_of(span.last)), span)
}

// The working time in `span` that has no leave on it.
pub fn Plan.work_in(self, span: Span) -> Halves {
  claim if span.first > span.last { result == 0 }
  claim if plan_days.first <= span.first <= span.last <= plan_days.last {
    result == @time_for(:work, span.first, span.last)
  }

  calendar = @calendar(span)
  var work = 0
  for day in span.first..=span.last {
    invariant if plan_days.first <= span.first <= span.last <= plan_days.last {
      work == @time_for(:work, span.first, day - 1)
    }

    work += calendar.agenda(day).count(:work)
  }

  work
}

pub fn Plan.paint(edit self, span: Span, brush: Brush) {
  claim @is_painted(old self, span, brush)

  @bookings = @calendar(span).painted(span, brush).bookings
}

pub fn Plan.fill(edit self, span: Span) {
  claim @is_filled(old self, span)

  @bookings = @calendar(span).filled(span).bookings
}

pub fn Plan.sweep(edit self, span: Span, brush: Brush) {
  claim @is_painted(old self, span, brush)
    or @is_painted(old self, span, Brush { ..brush, kind: none })

  @bookings = @calendar(span).swept(span, brush).bookings
}

// The rest is for the claims.

// Whether `calendar` has her week and her leave, and just her holidays for each calendar year that
// `span` touches or is next to.
pub spec fn Plan.is_shown_by(self, calendar: Calendar, span: Span) -> Bool {
  calendar.week == @week
    and identical(calendar.bookings, @bookings)
    and is_dated(span.first)
    and is_dated(span.last)
    and every day: time.DayNumber {
      if calendar_year_of(span.first) - 1
          <= calendar_year_of(day)
          <= calendar_year_of(span.last) + 1 {
        every half: Half {
          is_free(calendar.holidays, day, half) == @holidays.frees(@week, day, half)
        }
      }
    }
}

spec fn Plan.works(self, day: time.DayNumber, half: Half) -> Bool {
  covers(@week[weekday_of(day)], half) and not @holidays.frees(@week, day, half)
}

// What a day is given to, read straight from what she entered.
pub spec fn Plan.agenda(self, day: PlanDay) -> Agenda {
  booking = @bookings.get(day) else Booking {}
  Agenda {
    morning: @use_of(day, :morning, booking.morning),
    afternoon: @use_of(day, :afternoon, booking.afternoon),
  }
}

spec fn Plan.use_of(self, day: PlanDay, half: Half, booked: Kind?) -> Use {
  if not covers(@week[weekday_of(day)], half) { return :rest }
  if @holidays.frees(@week, day, half) { return :holiday }
  if booked is some(kind) { :leave(kind) } else { :work }
}

// Whether this is `before`, apart from the leave in `span`.
pub spec fn Plan.differs_only_in(self, span: Span, before: Plan) -> Bool {
  identical(self, Plan { ..before, bookings: @bookings }) and every day: PlanDay {
    span.has(day) or @bookings.get(day) == before.bookings.get(day)
  }
}

spec fn Plan.is_painted(self, before: Plan, span: Span, brush: Brush) -> Bool {
  @differs_only_in(span, before) and every day: PlanDay {
    if span.has(day) { @agenda(day) == before.agenda(day).under(brush) }
  }
}

pub spec fn Plan.is_filled(self, before: Plan, span: Span) -> Bool {
  @differs_only_in(span, before) and every day: PlanDay {
    if span.has(day) { @agenda(day) == before.agenda(day).taken_off() }
  }
}

// How many half days from `first` through `last` are given to `use`.
spec fn Plan.time_for(self, use: Use, first: Day, last: Day) -> Halves {
  require plan_days.first <= first and last <= plan_days.last
  decreases last - first + 1

  if last < first { 0 } else { @time_for(use, first, last - 1) + @agenda(last).count(use) }
}

// All the vacation on her calendar, in every year.
pub spec fn Plan.vacation(self) -> Halves {
  @time_for(:leave(:vacation), plan_days.first, plan_days.last)
}

// Up to any day, filling a span adds as much vacation as there was work in it.
pub proof fn filling_adds_vacation(before: Plan, after: Plan, span: Span, last: Day) {
  require after.is_filled(before, span) and span.first >= plan_days.first
  require last <= plan_days.last
  decreases last - plan_days.first + 1
  claim after.time_for(:leave(:vacation), plan_days.first, last)
    == before.time_for(:leave(:vacation), plan_days.first, last)
      + before.time_for(:work, span.first, min(span.last, last))

  if last >= plan_days.first {
    filling_adds_vacation(before, after, span, last - 1)
    prove after.agenda(last).count(:leave(:vacation))
      == before.agenda(last).count(:leave(:vacation))
        + if span.has(last) { before.agenda(last).count(:work) } else { 0 }
  }
}
