// The holidays that she gets: her country's, less those that she has to work, and her own.
import json { Json }
import time { Date }
import ./calendar { Half, Holiday, Part, Week, covers, is_free }
import ./dates { Day, PlanDay, Span, calendar_year_of, calendar_year_span, date_of, is_dated }
import ./regions { PublicHoliday, Region }

pub data OwnHoliday { name: Text, day: PlanDay, part: Part = :whole, is_yearly: Bool = false }

// `worked` has the names of the public holidays that her employer doesn't give.
pub data Holidays { region: Region? = none, worked: List<Text> = [], own: List<OwnHoliday> = [] }

pub OwnHoliday is Json
pub Holidays is Json

pub spec fn OwnHoliday.falls_on(self, day: time.DayNumber) -> Bool {
  (first, date) = (date_of(@day), date_of(day))
  first.month == date.month and first.day == date.day and (@is_yearly or first.year == date.year)
}

fn OwnHoliday.day_in(self, calendar_year: Int) -> Day? {
  claim every day: time.DayNumber {
    (result == day) == (calendar_year_of(day) == calendar_year and @falls_on(day))
  }

  date = date_of(@day)
  if date.year != calendar_year and not @is_yearly { return none }
  (try Date.of(calendar_year, date.month, date.day)).day_number()
}

// Her country's holidays that are taken in `calendar_year`, in order, whether or not she gets them.
pub fn Holidays.public(self, week: Week, calendar_year: Int) -> List<PublicHoliday> {
  claim every holiday in result {
    is_dated(holiday.day) and calendar_year_of(holiday.day) == calendar_year
  }

  region = @region else return []
  listed = region.holidays(calendar_year) + region.holidays(calendar_year + 1)
  near = listed.map(holiday => holiday.in_week(week))
  days = calendar_year_span(calendar_year)
  near.filter(holiday => days.has(holiday.day)).sorted_by(holiday => holiday.day)
}

// A leave year can have two Easters, or none.
pub fn Holidays.public_during(self, week: Week, span: Span) -> List<PublicHoliday> {
  var near = List<PublicHoliday>()
  for calendar_year in calendar_year_of(span.first)..=calendar_year_of(span.last) {
    near += @public(week, calendar_year)
  }

  near.filter(holiday => span.has(holiday.day))
}

// Whether any holiday that she gets frees this half of `day`.
pub spec fn Holidays.frees(self, week: Week, day: time.DayNumber, half: Half) -> Bool {
  listed = @public(week, calendar_year_of(day))
  listed.any(public => public.day == day and not @worked.has(public.name))
    or @own.any(own => own.falls_on(day) and covers(own.part, half))
}

pub fn Holidays.by_day(
  self,
  week: Week,
  first_calendar_year: Int,
  final_calendar_year: Int,
) -> Map<Day, Holiday> {
  // It frees just the time that her holidays do, in each of those years.
  claim every day: time.DayNumber {
    every half: Half {
      is_free(result, day, half)
        == (first_calendar_year <= calendar_year_of(day) <= final_calendar_year
          and @frees(week, day, half))
    }
  }

  var days = Map<Day, Holiday>()
  for calendar_year in first_calendar_year..=final_calendar_year {
    invariant every day: time.DayNumber {
      every half: Half {
        is_free(days, day, half)
          == (first_calendar_year <= calendar_year_of(day) < calendar_year
            and @frees(week, day, half))
      }
    }

    spec earlier = days
    listed = @public(week, calendar_year)
    for at, public in listed {
      invariant every day: time.DayNumber {
        every half: Half {
          is_free(days, day, half)
            == (is_free(earlier, day, half)
              or listed[..at].any(given => given.day == day and not @worked.has(given.name)))
        }
      }

      if not @worked.has(public.name) {
        add(edit days, public.day, Holiday { name: public.label() })
      }
    }

    spec with_public = days
    for at, own in @own {
      invariant every day: time.DayNumber {
        every half: Half {
          is_free(days, day, half)
            == (is_free(with_public, day, half)
              or (calendar_year_of(day) == calendar_year
                and @own[..at].any(given => given.falls_on(day) and covers(given.part, half))))
        }
      }

      if own.day_in(calendar_year) is some(day) {
        add(edit days, day, Holiday { name: own.name, part: own.part })
      }
    }
  }

  days
}

// When two holidays share a day, she gets the time that either gives.
fn add(edit days: Map<Day, Holiday>, day: Day, take holiday: Holiday) {
  claim every other: Day {
    every half: Half {
      is_free(days, other, half)
        == (is_free(old days, other, half) or (other == day and covers((old holiday).part, half)))
    }
  }

  if days.get(day) is some(other) {
    holiday.name = "{other.name} / {holiday.name}"
    holiday.part = either(other.part, holiday.part)
  }

  days[day] = holiday
}

fn either(a: Part, b: Part) -> Part {
  if a == :neither { b } else if b == :neither or b == a { a } else { :whole }
}
