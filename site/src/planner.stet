// The saved plan, and the year that's on show.
import locale
import storage
import ./dates { Day, year_of, year_span }
import ./example { example_plan }

fn local_today() -> Day {
  (locale.local_date(Clock.now()) else panic("the clock has no date")).day_number()
}

pub var today = local_today()

// The page may be left open overnight.
task follow_the_date {
  loop {
    await sleep(1m)
    @today = local_today()
  }
}

var example = example_plan(year_of(local_today()), locale.zone_name() else "")
live saved = storage.slot("year-of-days-off", @example)
pub live plan = @saved.value

var chosen_year = year_of(local_today())
pub live year = max(@chosen_year, @plan.first_year())
pub live days = year_span(@year)
pub live outlook = @plan.outlook(@year)

pub fn show_year(year: Int) { @chosen_year = year }
