// How time is cut into leave years. Each is numbered by the calendar year in which it starts.
import json { Json }
import time
import ./dates { Day, Span, date_of, dates_are_in_order, day_of, is_dated, is_on }

pub data LeaveYears { first_month: time.Month = 1 }

pub LeaveYears is Json

// Where a month comes in the leave year.
pub type Place = Int where 1 <= it <= 12

pub fn LeaveYears.place(self, month: time.Month) -> Place {
  month - @first_month + if month < @first_month { 13 } else { 1 }
}

pub fn LeaveYears.place_of(self, day: Day) -> Place { @place(date_of(day).month) }

pub fn LeaveYears.year_of(self, day: Day) -> Int {
  date = date_of(day)
  if date.month < @first_month { date.year - 1 } else { date.year }
}

pub fn LeaveYears.month_at(self, year: Int, place: Place) -> Span {
  month = @first_month + place - 1
  if month <= 12 { dates.month_span(year, month) } else { dates.month_span(year + 1, month - 12) }
}

pub fn LeaveYears.span(self, year: Int) -> Span {
  claim is_on(result.first, year, @first_month, 1) and @ends_on(result.last, year)

  // Every date is in just one leave year, and the years come in order.
  claim every day: time.DayNumber {
    (day < result.first) == (@year_of(day) < year) and (day > result.last) == (@year_of(day) > year)
  }

  Span { first: @month_at(year, 1).first, last: @month_at(year, 12).last }
}

// Whether `day` is the last of the leave year `year`.
pub spec fn LeaveYears.ends_on(self, day: Day, year: Int) -> Bool {
  @is_last_day(day) and @year_of(day) == year
}

pub spec fn LeaveYears.is_last_day(self, day: Day) -> Bool {
  is_dated(day)
    and date_of(day).month % 12 + 1 == @first_month
    and date_of(day).day == time.days_in_month(date_of(day).year, date_of(day).month)
}

pub proof fn ends_the_year(years: LeaveYears, last: Day, day: Day) {
  require is_dated(last) and is_dated(day)
  claim if years.is_last_day(last) { (day > last) == (years.year_of(day) > years.year_of(last)) }
}

expect LeaveYears {}.span(2027) == dates.year_span(2027)

expect LeaveYears { first_month: 3 }.span(2027)
  == Span { first: day_of(2027, 3, 1), last: day_of(2028, 2, 29) }

test "a date's leave year has it, and is twelve whole months that lead into the next" (
  years: LeaveYears,
  day: dates.PlanDay,
) {
  year = years.year_of(day)
  expect years.month_at(year, years.place_of(day)).has(day)
  months = List.filled_by(12, i => years.month_at(year, i + 1))
  expect months.flat_map(month => month.days()) == years.span(year).days()
  expect years.span(year).last + 1 == years.span(year + 1).first
}
