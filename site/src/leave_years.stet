// How time is cut into leave years. Each is numbered by the calendar year in which it starts.
import json { Json }
import time
import ./dates { Day, Span, date_of, dates_are_in_order, day_of, is_dated, is_on }

pub data LeaveYears { first_month: time.Month = 1 }

pub LeaveYears is Json

// Where a month comes in the leave year.
pub type Place = Int where 1 <= it <= 12

pub fn LeaveYears.place(self, month: time.Month) -> Place {
  month - @first_month + if month < @first_month { 13 } else { 1 }
}

pub fn LeaveYears.place_of(self, day: Day) -> Place { @place(date_of(day).month) }

pub fn LeaveYears.leave_year_of(self, day: Day) -> Int {
  date = date_of(day)
  if date.month < @first_month { date.year - 1 } else { date.year }
}

pub fn LeaveYears.month_at(self, leave_year: Int, place: Place) -> Span {
  month = @first_month + place - 1
  if month <= 12 {
    dates.month_span(leave_year, month)
  } else {
    dates.month_span(leave_year + 1, month - 12)
  }
}

pub fn LeaveYears.span(self, leave_year: Int) -> Span {
  claim is_on(result.first, leave_year, @first_month, 1) and @ends_on(result.last, leave_year)

  // Every date is in just one leave year, and the years come in order.
  claim every day: time.DayNumber {
    (day < result.first) == (@leave_year_of(day) < leave_year)
      and (day > result.last) == (@leave_year_of(day) > leave_year)
  }

  Span { first: @month_at(leave_year, 1).first, last: @month_at(leave_year, 12).last }
}

// Whether `day` is the last of `leave_year`.
pub spec fn LeaveYears.ends_on(self, day: Day, leave_year: Int) -> Bool {
  @is_last_day(day) and @leave_year_of(day) == leave_year
}

pub spec fn LeaveYears.is_last_day(self, day: Day) -> Bool {
  is_dated(day)
    and date_of(day).month % 12 + 1 == @first_month
    and date_of(day).day == time.days_in_month(date_of(day).year, date_of(day).month)
}

pub proof fn ends_the_year(years: LeaveYears, last: Day, day: Day) {
  require is_dated(last) and is_dated(day)
  claim if years.is_last_day(last) {
    (day > last) == (years.leave_year_of(day) > years.leave_year_of(last))
  }
}

expect LeaveYears {}.span(2027) == dates.calendar_year_span(2027)

expect LeaveYears { first_month: 3 }.span(2027)
  == Span { first: day_of(2027, 3, 1), last: day_of(2028, 2, 29) }

test "a date's leave year has it, and is twelve whole months that lead into the next" (
  years: LeaveYears,
  day: dates.PlanDay,
) {
  leave_year = years.leave_year_of(day)
  expect years.month_at(leave_year, years.place_of(day)).has(day)
  months = List.filled_by(12, i => years.month_at(leave_year, i + 1))
  expect months.flat_map(month => month.days()) == years.span(leave_year).days()
  expect years.span(leave_year).last + 1 == years.span(leave_year + 1).first
}
