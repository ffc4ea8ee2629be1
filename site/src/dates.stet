// The rules count in day numbers, which are easier to step through and compare than dates. Every
// year here is a calendar year. For leave years, see leave_years.stet.
import time { Date }

// The number of days since January 1, 1970.
pub type Day = Int

pub const first_calendar_year = 2000
pub const final_calendar_year = 2099

// A day that a plan may mention, which is one in those years or between them.
pub type PlanDay = Int where 10_957 <= it <= 47_481, "must be in the years 2000 to 2099"

pub const last_plan_day: PlanDay = 47_481

// The days from `first` through `last`.
pub data Span { first: Day, last: Day }

pub const plan_days = Span { first: 10_957, last: last_plan_day }

pub fn Span.between(a: Day, b: Day) -> Span { Span { first: min(a, b), last: max(a, b) } }
pub fn Span.length(self) -> Int { @last - @first + 1 }
pub fn Span.days(self) -> List<Day> { List.filled_by(max(@length(), 0), i => @first + i) }
pub fn Span.has(self, day: Day) -> Bool { @first <= day <= @last }
pub fn Span.nearest(self, day: Day) -> Day { day.clamp(@first, @last) }

pub fn Span.overlaps(self, other: Span) -> Bool {
  // If they share any day, they share the later of their first days.
  claim if @first <= @last and other.first <= other.last {
    result == (@has(other.first) or other.has(@first))
  }

  @first <= other.last and other.first <= @last
}

// Whether `day` is in the years 0 to 9999, which are the ones that have dates.
pub spec fn is_dated(day: Day) -> Bool { -719_528 <= day <= 2_932_896 }

pub spec fn is_on(day: Day, year: Int, month: Int, day_of_month: Int) -> Bool {
  is_dated(day)
    and calendar_year_of(day) == year
    and date_of(day).month == month
    and date_of(day).day == day_of_month
}

pub fn day_of(year: Int, month: Int, day_of_month: Int) -> Day {
  claim is_on(result, year, month, day_of_month)

  date = Date.of(year, month, day_of_month) else panic("there's no such date")
  date.day_number()
}

pub fn date_of(day: Day) -> Date { Date.from_day_number(day) }
pub fn calendar_year_of(day: Day) -> Int { date_of(day).year }

pub proof fn dates_are_in_order(a: Day, b: Day) {
  require is_dated(a) and is_dated(b)
  claim (a < b)
    == (calendar_year_of(a) < calendar_year_of(b)
      or (calendar_year_of(a) == calendar_year_of(b)
        and (date_of(a).month < date_of(b).month
          or (date_of(a).month == date_of(b).month and date_of(a).day < date_of(b).day))))
}

pub fn calendar_year_span(year: Int) -> Span {
  claim is_on(result.first, year, 1, 1) and is_on(result.last, year, 12, 31)
  claim every day: time.DayNumber {
    (day < result.first) == (calendar_year_of(day) < year)
      and (day > result.last) == (calendar_year_of(day) > year)
  }

  Span { first: day_of(year, 1, 1), last: day_of(year, 12, 31) }
}

pub fn month_span(year: Int, month: Int) -> Span {
  claim is_on(result.first, year, month, 1)
  claim 1 <= month <= 12 and is_on(result.last, year, month, time.days_in_month(year, month))

  first = day_of(year, month, 1)
  proof if Date.of(year, month, time.days_in_month(year, month)) is some(last) {
    time.epoch_day_round_trip(last)
  }

  Span { first, last: first + time.days_in_month(year, month) - 1 }
}

// From 0 for Monday to 6 for Sunday.
pub type Weekday = Int where 0 <= it <= 6

// Day 0 was a Thursday.
pub fn weekday_of(day: Day) -> Weekday {
  claim if is_dated(day) { result + 1 == date_of(day).weekday() }

  (day.floor_mod(7) + 3) % 7
}

expect PlanDay.of(day_of(first_calendar_year, 1, 1)) is not none
  and PlanDay.of(day_of(1999, 12, 31)) is none

expect PlanDay.of(day_of(final_calendar_year, 12, 31)) is not none
  and PlanDay.of(day_of(2100, 1, 1)) is none

expect last_plan_day == day_of(final_calendar_year, 12, 31)
expect plan_days.first == day_of(first_calendar_year, 1, 1)
expect month_span(2028, 2).length() == 29 and calendar_year_span(2027).length() == 365

test "weekdays agree with the standard library's" (day: PlanDay) {
  expect weekday_of(day) + 1 == date_of(day).weekday()
}
