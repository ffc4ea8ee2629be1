// The public holidays of a few countries, worked out for any calendar year from today's rules.
import json { Json }
import ./calendar { Week }
import ./dates { Day, day_of, weekday_of }

// What a country does about a holiday that falls on a Saturday or a Sunday.
type Shift = stays | nearest_weekday | next_free_weekday

pub table Region | label: Str                | shift: Shift {
  austria        | "Austria"                 | :stays
  canada         | "Canada (federal)"        | :next_free_weekday
  england        | "England and Wales"       | :next_free_weekday
  france         | "France"                  | :stays
  germany        | "Germany (nationwide)"    | :stays
  spain          | "Spain (nationwide)"      | :stays
  united_states  | "United States (federal)" | :nearest_weekday
}

pub Region is Json

// `monday_from(1, 15)` is the first Monday on or after January 15, which is the month's third.
type Rule = fixed(Int, Int) | monday_from(Int, Int) | thursday_from(Int, Int) | easter_plus(Int)

fn Region.rules(self) -> List<(Str, Rule)> {
  match self {
    :austria => [
      ("New Year's Day", :fixed(1, 1)),
      ("Epiphany", :fixed(1, 6)),
      ("Easter Monday", :easter_plus(1)),
      ("Labor Day", :fixed(5, 1)),
      ("Ascension Day", :easter_plus(39)),
      ("Whit Monday", :easter_plus(50)),
      ("Corpus Christi", :easter_plus(60)),
      ("Assumption", :fixed(8, 15)),
      ("National Day", :fixed(10, 26)),
      ("All Saints' Day", :fixed(11, 1)),
      ("Immaculate Conception", :fixed(12, 8)),
      ("Christmas Day", :fixed(12, 25)),
      ("St. Stephen's Day", :fixed(12, 26)),
    ]
    :canada => [
      ("New Year's Day", :fixed(1, 1)),
      ("Good Friday", :easter_plus(-2)),
      ("Victoria Day", :monday_from(5, 18)),
      ("Canada Day", :fixed(7, 1)),
      ("Labour Day", :monday_from(9, 1)),
      ("Truth and Reconciliation Day", :fixed(9, 30)),
      ("Thanksgiving", :monday_from(10, 8)),
      ("Remembrance Day", :fixed(11, 11)),
      ("Christmas Day", :fixed(12, 25)),
      ("Boxing Day", :fixed(12, 26)),
    ]
    :england => [
      ("New Year's Day", :fixed(1, 1)),
      ("Good Friday", :easter_plus(-2)),
      ("Easter Monday", :easter_plus(1)),
      ("Early May bank holiday", :monday_from(5, 1)),
      ("Spring bank holiday", :monday_from(5, 25)),
      ("Summer bank holiday", :monday_from(8, 25)),
      ("Christmas Day", :fixed(12, 25)),
      ("Boxing Day", :fixed(12, 26)),
    ]
    :france => [
      ("New Year's Day", :fixed(1, 1)),
      ("Easter Monday", :easter_plus(1)),
      ("Labor Day", :fixed(5, 1)),
      ("Victory Day", :fixed(5, 8)),
      ("Ascension Day", :easter_plus(39)),
      ("Whit Monday", :easter_plus(50)),
      ("Bastille Day", :fixed(7, 14)),
      ("Assumption", :fixed(8, 15)),
      ("All Saints' Day", :fixed(11, 1)),
      ("Armistice Day", :fixed(11, 11)),
      ("Christmas Day", :fixed(12, 25)),
    ]
    :germany => [
      ("New Year's Day", :fixed(1, 1)),
      ("Good Friday", :easter_plus(-2)),
      ("Easter Monday", :easter_plus(1)),
      ("Labor Day", :fixed(5, 1)),
      ("Ascension Day", :easter_plus(39)),
      ("Whit Monday", :easter_plus(50)),
      ("German Unity Day", :fixed(10, 3)),
      ("Christmas Day", :fixed(12, 25)),
      ("Second Day of Christmas", :fixed(12, 26)),
    ]
    :spain => [
      ("New Year's Day", :fixed(1, 1)),
      ("Epiphany", :fixed(1, 6)),
      ("Good Friday", :easter_plus(-2)),
      ("Labor Day", :fixed(5, 1)),
      ("Assumption", :fixed(8, 15)),
      ("National Day", :fixed(10, 12)),
      ("All Saints' Day", :fixed(11, 1)),
      ("Constitution Day", :fixed(12, 6)),
      ("Immaculate Conception", :fixed(12, 8)),
      ("Christmas Day", :fixed(12, 25)),
    ]
    :united_states => [
      ("New Year's Day", :fixed(1, 1)),
      ("Martin Luther King Jr. Day", :monday_from(1, 15)),
      ("Presidents' Day", :monday_from(2, 15)),
      ("Memorial Day", :monday_from(5, 25)),
      ("Juneteenth", :fixed(6, 19)),
      ("Independence Day", :fixed(7, 4)),
      ("Labor Day", :monday_from(9, 1)),
      ("Columbus Day", :monday_from(10, 8)),
      ("Veterans Day", :fixed(11, 11)),
      ("Thanksgiving", :thursday_from(11, 22)),
      ("Christmas Day", :fixed(12, 25)),
    ]
  }
}

// This is Lichtenberg's form of Gauss's rule. The full moon is counted as a day of March.
fn easter_sunday(year: Int) -> Day {
  skipped_leap_days = (3 * (year / 100) + 3) / 4
  moon_shift = 15 + skipped_leap_days - (8 * (year / 100) + 13) / 25
  moon_age = (19 * (year % 19) + moon_shift) % 30
  full_moon = 21 + moon_age - (moon_age + year % 19 / 11) / 29
  next_weekday(day_of(year, 3, 1) + full_moon, sunday)
}

const monday = 0
const thursday = 3
const saturday = 5
const sunday = 6

fn next_weekday(from: Day, weekday: Int) -> Day { from + (weekday - weekday_of(from)).floor_mod(7) }

fn Rule.day_in(self, year: Int) -> Day {
  match self {
    :fixed(month, day) => day_of(year, month, day)
    :monday_from(month, day) => next_weekday(day_of(year, month, day), monday)
    :thursday_from(month, day) => next_weekday(day_of(year, month, day), thursday)
    :easter_plus(days) => easter_sunday(year) + days
  }
}

// `day` is the day that's given off, which may be in the year before the holiday's own `date`.
pub data PublicHoliday { name: Text, date: Day, day: Day }

pub fn PublicHoliday.label(self) -> Text {
  if @day == @date { @name } else { "{@name} (observed)" }
}

// A holiday is moved from a day that she works only to one on which she works more.
pub fn PublicHoliday.in_week(self, week: Week) -> PublicHoliday {
  (on_date, on_observed) = (week[weekday_of(@date)].halves(), week[weekday_of(@day)].halves())
  stays = on_date > 0 and on_date >= on_observed
  PublicHoliday { ..self, day: if stays { @date } else { @day } }
}

pub fn Region.holidays(self, year: Int) -> List<PublicHoliday> {
  var holidays = @rules().map(((name, rule)) => {
    date = rule.day_in(year)
    PublicHoliday { name, date, day: date }
  })

  for i in 0..holidays.size { holidays[i].day = @shift.apply(holidays[i].date, holidays) }

  holidays
}

fn Shift.apply(self, day: Day, others: [PublicHoliday]) -> Day {
  if weekday_of(day) < saturday { return day }
  match self {
    :stays => day
    :nearest_weekday => if weekday_of(day) == saturday { day - 1 } else { day + 1 }
    :next_free_weekday => {
      var free = next_weekday(day, monday)
      while others.any(other => other.day == free) { free += 1 }
      free
    }
  }
}
