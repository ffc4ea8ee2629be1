import ./calendar { Calendar, Week }
import ./holidays { Holidays }
import ./plan { Plan }
import ./samples { berlin }

fn Region.dates(self, year: Int) -> Text {
  @holidays(year).map(holiday => "{dates.date_of(holiday.day)}".replace("{year}-", "")).join(" ")
}

expect Region.united_states.dates(2027)
  == "01-01 01-18 02-15 05-31 06-18 07-05 09-06 10-11 11-11 11-25 12-24"

expect Region.united_states.dates(2028).starts_with("2027-12-31 01-17")
expect Region.england.dates(2027) == "01-01 03-26 03-29 05-03 05-31 08-30 12-27 12-28"
expect Region.england.dates(2033).ends_with("12-27 12-26")
expect Region.canada.dates(2026) == "01-01 04-03 05-18 07-01 09-07 09-30 10-12 11-11 12-25 12-28"
expect Region.germany.dates(2027) == "01-01 03-26 03-29 05-01 05-06 05-17 10-03 12-25 12-26"

expect Region.france.dates(2025)
  == "01-01 04-21 05-01 05-08 05-29 06-09 07-14 08-15 11-01 11-11 12-25"

expect Region.spain.dates(2025) == "01-01 01-06 04-18 05-01 08-15 10-12 11-01 12-06 12-08 12-25"

expect Region.austria.dates(2025)
  == "01-01 01-06 04-21 05-01 05-29 06-09 06-19 08-15 10-26 11-01 12-08 12-25 12-26"

test "Easter is right in early, late and exceptional years" {
  (year, month, day) =
    each((2000, 4, 23), (2008, 3, 23), (2024, 3, 31), (2038, 4, 25), (2049, 4, 18), (2076, 4, 19))
  expect easter_sunday(year) == day_of(year, month, day)
}

type Year = Int where 2000 <= it <= 2099

test "a holiday frees the longer workday of its date and its observed day, or its date in a tie" (
  region: Region,
  week: Week,
  year: Year,
) {
  set_time_limit(120s)
  names: List<Text> = region.rules().map(((name, _)) => name)
  for i, observed in region.holidays(year) {
    holidays = Holidays { region, worked: names.filter(name => name != observed.name) }
    var plan = Plan { ..berlin(), week, holidays }
    plan.allowance.start = day_of(year, 12, 31)
    calendar = plan.outlook(year).calendar

    date = region.rules()[i].1.day_in(year)
    near = dates.Span { first: date - 7, last: date + 7 }
    ordinary = Calendar { week }
    longest = [date, observed.day]
      .filter(day => not ordinary.agenda(day).is_off())
      .max_by(day => (ordinary.agenda(day).count(:work), day == date))
    for day in near.days() {
      expect (calendar.agenda(day).count(:holiday) > 0) == (day == longest)
    }
  }
}
