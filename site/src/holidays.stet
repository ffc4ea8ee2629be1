// The holidays that she gets: her country's, less those that she has to work, and her own.
import json { Json }
import time { Date }
import ./calendar { Holiday, Part }
import ./dates { Day, PlanDay, date_of, year_span }
import ./regions { PublicHoliday, Region }

pub data OwnHoliday { name: Text, day: PlanDay, part: Part = :whole, is_yearly: Bool = false }

// `worked` has the names of the public holidays that her employer doesn't give.
pub data Holidays { region: Region? = none, worked: List<Text> = [], own: List<OwnHoliday> = [] }

pub OwnHoliday is Json
pub Holidays is Json

fn OwnHoliday.day_in(self, year: Int) -> Day? {
  date = date_of(@day)
  if date.year != year and not @is_yearly { return none }
  (try Date.of(year, date.month, date.day)).day_number()
}

// Her country's holidays that are taken in `year`, in order, whether or not she gets them.
pub fn Holidays.public(self, year: Int) -> List<PublicHoliday> {
  region = @region else return []
  near = region.holidays(year) + region.holidays(year + 1)
  near.filter(holiday => year_span(year).has(holiday.day)).sorted_by(holiday => holiday.day)
}

pub fn Holidays.by_day(self, first_year: Int, last_year: Int) -> Map<Day, Holiday> {
  var days = Map<Day, Holiday>()
  for year in first_year..=last_year {
    for public in @public(year) {
      if not @worked.has(public.name) {
        add(edit days, public.day, Holiday { name: public.label() })
      }
    }

    for own in @own {
      if own.day_in(year) is some(day) {
        add(edit days, day, Holiday { name: own.name, part: own.part })
      }
    }
  }

  days
}

// When two holidays share a day, she gets the time that either gives.
fn add(edit days: Map<Day, Holiday>, day: Day, take holiday: Holiday) {
  if days.get(day) is some(other) {
    holiday.name = "{other.name} / {holiday.name}"
    if other.part != holiday.part { holiday.part = :whole }
  }

  days[day] = holiday
}
