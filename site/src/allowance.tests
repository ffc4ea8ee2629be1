import ./calendar { Brush, Calendar }
import ./dates { Span, date_of, day_of }
import ./ledger { Entry }

fn two_a_month() -> Allowance {
  Allowance { start: day_of(2027, 1, 1), earning: Earning { rate: 2 } }
}

fn through_2029(
  allowance: Allowance,
  calendar: Calendar = Calendar {},
  extras: [Extra] = [],
) -> List<Entry> {
  span = Span { first: allowance.start, last: day_of(2029, 12, 31) }
  ledger.entries(calendar, allowance.grants(extras, 2029), span)
}

fn nonzero(entries: [Entry], amount: fn(Entry) -> Int) -> List<Text> {
  entries.filter(entry => amount(entry) > 0).map(entry => "{date_of(entry.day)} {amount(entry)}")
}

test "a day and a quarter a month comes as a day, and then a day and a half" {
  allowance = Allowance { ..two_a_month(), earning: Earning { rate: 1.25, timing: :month_end } }
  earnings = nonzero(through_2029(allowance), entry => entry.earned)
  expect earnings[..3] == ["2027-01-31 2", "2027-02-28 3", "2027-03-31 2"]
}

expect Earning { rate: 25, period: :year }.after_months(12) == 50
expect Earning { rate: 2.08 }.after_months(12) == 49

test "the limit is applied on December 31, and the rest expires at the deadline" {
  allowance = Allowance {
    ..two_a_month(),
    from_last_year: 3,
    carryover_limit: 10,
    carryover_month: 2,
  }

  losses = nonzero(through_2029(allowance), entry => entry.expired)
  expect losses[..3] == ["2027-02-28 3", "2027-12-31 38", "2028-02-29 10"]
}

test "a start in the summer leaves out what was earned or expired before it" {
  allowance = Allowance {
    ..two_a_month(),
    start: day_of(2027, 7, 15),
    from_last_year: 6,
    from_this_year: 9,
    carryover_month: 3,
  }

  extras = [
    Extra { name: "Lapsed", amount: 2, from: day_of(2027, 1, 1), use_by: day_of(2027, 7, 14) },
    Extra { name: "Still good", amount: 1, from: day_of(2027, 1, 1), use_by: day_of(2027, 7, 15) },
  ]
  earnings = nonzero(through_2029(allowance, extras: extras), entry => entry.earned)
  expect earnings[..2] == ["2027-07-15 10", "2027-08-01 4"]
}

test "an extra day that expires in January is spent before days that will carry over to March" {
  allowance = Allowance {
    ..two_a_month(),
    start: day_of(2027, 12, 1),
    carryover_limit: 10,
    carryover_month: 3,
  }

  extra = Extra {
    name: "In lieu",
    amount: 2,
    from: day_of(2027, 12, 1),
    use_by: day_of(2028, 1, 15),
  }

  day_off = day_of(2027, 12, 6)
  entries = through_2029(
    allowance,
    calendar: Calendar {}.painted(Span.between(day_off, day_off), Brush {}),
    extras: [extra],
  )
  expect nonzero(entries, entry => entry.expired)[0] == "2028-03-31 4"
}

// This works as a payroll office would, with one pot for last year's days and one for this year's,
// and with no expiry dates on single days.
fn payroll_balances(allowance: Allowance, calendar: Calendar) -> List<Int> {
  var carried: Int = allowance.from_last_year, current: Int = allowance.from_this_year
  var hundredths = 0, balances = List<Int>()
  for day in allowance.start..=day_of(2029, 12, 31) {
    (date, is_month_end) = (date_of(day), date_of(day + 1).day == 1)
    hundredths += allowance.earning.rate.units * match allowance.earning.timing {
      :month_start if date.day == 1 => 1
      :month_end if is_month_end => 1
      :year_start if date.day_of_year() == 1 => 12
      else => 0
    }

    current += hundredths / 50
    hundredths %= 50

    from_carried = min(carried, calendar.cost(day))
    carried -= from_carried
    current -= calendar.cost(day) - from_carried
    if is_month_end and allowance.carryover_month == date.month { carried = 0 }
    if is_month_end and date.month == 12 and current >= 0 {
      carried += current
      if allowance.carryover_limit is some(limit) { carried = min(carried, limit) }
      current = 0
    }

    balances.push(carried + current)
  }

  balances
}

type Few = Int where 0 <= it <= 40
type Fortnight = Int where 0 <= it <= 77

test "balances agree with a payroll office's" (
  terms: (Few, Timing, Few?, time.Month?),
  opening: (Few, Few, Few),
  vacations: List<(Fortnight, Few)>,
) {
  (rate, timing, limit, carryover_month) = terms
  (delay, from_last_year, from_this_year) = opening
  start = day_of(2027, 1, 1) + delay % 31
  allowance = Allowance {
    start,
    from_last_year,
    from_this_year,
    carryover_month,
    earning: Earning { rate: Rate.units(rate * 13), timing },
    carryover_limit: limit.map(halves => Amount(halves)),
  }

  var calendar = Calendar {}
  for (fortnight, length) in vacations {
    calendar.paint(Span.between(start + 14 * fortnight, start + 14 * fortnight + length), Brush {})
  }

  balances = through_2029(allowance, calendar: calendar).map(entry => entry.balance)
  expect balances == payroll_balances(allowance, calendar)
}
