import ./calendar { Brush, Calendar }
import ./dates { Span, date_of, day_of }
import ./ledger { Entry }
import ./payroll
import ./samples { UpTo40 }

fn two_a_month() -> Allowance {
  Allowance { start: day_of(2027, 1, 1), earning: Earning { rate: 2 } }
}

fn through_2029(
  allowance: Allowance,
  calendar: Calendar = Calendar {},
  extras: [Extra] = [],
) -> List<Entry> {
  span = Span { first: allowance.start, last: day_of(2029, 12, 31) }
  ledger.entries(calendar, allowance.grants(extras, 2029), span)
}

fn nonzero(entries: [Entry], amount: fn(Entry) -> Int) -> List<Text> {
  entries.filter(entry => amount(entry) > 0).map(entry => "{date_of(entry.day)} {amount(entry)}")
}

test "a day and a quarter a month comes as a day, and then a day and a half" {
  allowance = Allowance { ..two_a_month(), earning: Earning { rate: 1.25, timing: :month_end } }
  earnings = nonzero(through_2029(allowance), entry => entry.earned)
  expect earnings[..3] == ["2027-01-31 2", "2027-02-28 3", "2027-03-31 2"]
}

expect Earning { rate: 25, period: :year }.after_months(12) == 50
expect Earning { rate: 2.08 }.after_months(12) == 49

test "the limit is applied on December 31, and the rest expires at the deadline" {
  allowance = Allowance {
    ..two_a_month(),
    from_last_year: 3,
    carryover_limit: 10,
    carryover_month: 2,
  }

  losses = nonzero(through_2029(allowance), entry => entry.expired)
  expect losses[..3] == ["2027-02-28 3", "2027-12-31 38", "2028-02-29 10"]
}

test "an April year is credited on April 1, limited on March 31, and has its deadline in between" {
  (month, deadline) = each((4, "2028-04-30 10"), (12, "2028-12-31 10"), (1, "2029-01-31 10"))
  entries = through_2029(Allowance {
    start: day_of(2027, 1, 1),
    earning: Earning { rate: 25, period: :year, timing: :year_start },
    carryover_limit: 10,
    carryover_month: month,
    years: LeaveYears { first_month: 4 },
  })

  expect nonzero(entries, entry => entry.earned)
    == ["2027-04-01 50", "2028-04-01 50", "2029-04-01 50"]
  expect nonzero(entries, entry => entry.expired)[..3]
    == ["2028-03-31 40", deadline, "2029-03-31 40"]
}

test "a start in the summer leaves out what was earned or expired before it" {
  allowance = Allowance {
    ..two_a_month(),
    start: day_of(2027, 7, 15),
    from_last_year: 6,
    from_this_year: 9,
    carryover_month: 3,
  }

  extras = [
    Extra { name: "Lapsed", amount: 2, from: day_of(2027, 1, 1), use_by: day_of(2027, 7, 14) },
    Extra { name: "Still good", amount: 1, from: day_of(2027, 1, 1), use_by: day_of(2027, 7, 15) },
  ]
  earnings = nonzero(through_2029(allowance, extras: extras), entry => entry.earned)
  expect earnings[..2] == ["2027-07-15 10", "2027-08-01 4"]
}

test "an extra day that expires in January is spent before days that will carry over to March" {
  allowance = Allowance {
    ..two_a_month(),
    start: day_of(2027, 12, 1),
    carryover_limit: 10,
    carryover_month: 3,
  }

  extra = Extra {
    name: "In lieu",
    amount: 2,
    from: day_of(2027, 12, 1),
    use_by: day_of(2028, 1, 15),
  }

  day_off = day_of(2027, 12, 6)
  entries = through_2029(
    allowance,
    calendar: Calendar {}.painted(Span.between(day_off, day_off), Brush {}),
    extras: [extra],
  )
  expect nonzero(entries, entry => entry.expired)[0] == "2028-03-31 4"
}

test "a day that's over the carryover limit is spent before an older extra day that outlasts it" {
  allowance = Allowance { ..two_a_month(), start: day_of(2027, 11, 2), carryover_limit: 2 }
  extra = Extra { name: "Bonus", amount: 2, from: allowance.start, use_by: day_of(2028, 1, 15) }
  day_off = day_of(2027, 12, 6)
  calendar = Calendar {}.painted(Span.between(day_off, day_off), Brush {})
  entries = through_2029(allowance, calendar: calendar, extras: [extra])
  expect nonzero(entries, entry => entry.expired)[0] == "2028-01-15 2"
}

test "25 days a year, counted from a payday in August, make an odd half day every six months" {
  earning = Earning { rate: 25, period: :year, timing: :month_end }
  entries = through_2029(Allowance { start: day_of(2027, 8, 31), earning })
  expect nonzero(entries, entry => entry.earned)[..2] == ["2027-08-31 4", "2027-09-30 4"]
  expect nonzero(entries, entry => entry.earned - 4)[..2] == ["2028-01-31 1", "2028-07-31 1"]
}

type Fortnight = Int where 0 <= it <= 77

test "balances agree with a payroll office's" (
  terms: (UpTo40, Period, Timing, UpTo40?, time.Month?, LeaveYears),
  opening: (time.Month, UpTo40, UpTo40, UpTo40),
  given: [(UpTo40, Fortnight, Fortnight); 2],
  vacations: List<(Fortnight, UpTo40)>,
) {
  set_time_limit(120s)
  (rate, period, timing, limit, carryover_month, years) = terms
  (month, delay, from_last_year, from_this_year) = opening
  start = day_of(2027, month, 1) + delay % 31
  allowance = Allowance {
    start,
    from_last_year,
    from_this_year,
    carryover_month,
    years,
    earning: Earning {
      rate: Rate.units(rate * if period == :month { 13 } else { 97 }),
      period,
      timing,
    },
    carryover_limit: limit.map(halves => Amount(halves)),
  }

  extras = given.map(((amount, from, use_by)) => Extra {
    name: "In lieu",
    amount,
    from: day_of(2027, 1, 1) + 14 * from,
    use_by: day_of(2027, 1, 1) + 14 * use_by,
  })

  var calendar = Calendar {}
  for (fortnight, length) in vacations {
    calendar.paint(Span.between(start + 14 * fortnight, start + 14 * fortnight + length), Brush {})
  }

  payroll.expect_same(
    through_2029(allowance, calendar: calendar, extras: extras),
    payroll.books(allowance, extras, day_of(2029, 12, 31), day => calendar.cost(day)),
  )
}
