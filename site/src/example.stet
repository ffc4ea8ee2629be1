// The made-up year that a first visit shows.
import ./allowance { Allowance, Earning }
import ./calendar { Brush }
import ./dates { Span, calendar_year_span, day_of, weekday_of }
import ./holidays { Holidays }
import ./plan { Plan }
import ./regions { Region }

table likely_region(time_zone: Str) -> Region {
  "Europe/Vienna" => :austria
  "America/Toronto" or "America/Vancouver" or "America/Edmonton" => :canada
  "Europe/London" => :england
  "Europe/Paris"  => :france
  "Europe/Berlin" => :germany
  "Europe/Madrid" => :spain
  else            => :united_states
}

pub fn example_plan(calendar_year: Int, time_zone: Str) -> Plan {
  allowance = Allowance {
    start: calendar_year_span(calendar_year).first,
    from_last_year: 8,
    earning: Earning { rate: 2 },
    carryover_limit: 10,
    carryover_month: 3,
  }

  var plan = Plan {
    allowance,
    holidays: Holidays { region: likely_region(time_zone) },
    is_example: true,
  }

  plan.paint(week_days(day_of(calendar_year, 3, 10), 3, 3), Brush { part: :afternoon })
  plan.paint(week_days(day_of(calendar_year, 3, 10), 4, 4), Brush {})
  plan.paint(week_days(day_of(calendar_year, 4, 21), 0, 1), Brush { kind: :family })
  plan.paint(week_days(day_of(calendar_year, 8, 8), 0, 11), Brush {})
  plan
}

// `first` and `last` count from the Monday of the week that has `day`.
fn week_days(day: Int, first: Int, last: Int) -> Span {
  monday = day - weekday_of(day)
  Span { first: monday + first, last: monday + last }
}
