// Plans and dates that several files' tests share.
import time { Date }
import ./allowance { Allowance, Earning }
import ./dates { Day, Span }
import ./holidays { Holidays }
import ./plan { Plan }

pub fn day(date: Str) -> Day { (Date.parse(date) else panic("not a date")).day_number() }
pub fn days(first: Str, last: Str) -> Span { Span { first: day(first), last: day(last) } }

// Three days from last year, and two more on the first of each month. Five can be kept until March.
pub fn berlin() -> Plan {
  allowance = Allowance {
    start: day("2027-01-01"),
    from_last_year: 6,
    earning: Earning { rate: 2 },
    carryover_limit: 10,
    carryover_month: 3,
  }

  Plan { allowance, holidays: Holidays { region: :germany } }
}
