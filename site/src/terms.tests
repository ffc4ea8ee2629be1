import ./dates { day_of }
import ./payroll

// Whether a payroll office that had kept her books since last year would still have all of last
// year's days on the date that she starts.
fn could_have_kept(allowance: Allowance) -> Bool {
  // 2028 has every date, since it's a leap year.
  (start, first_month) = (date_of(allowance.start), allowance.years.first_month)
  new_year = day_of(if first_month <= start.month { 2028 } else { 2027 }, first_month, 1)
  earlier = Allowance {
    ..allowance,
    start: new_year - 1,
    from_last_year: 0,
    from_this_year: allowance.from_last_year,
    earning: Earning { rate: 0 },
  }

  eve = day_of(2028, start.month, start.day) - 1
  payroll.books(earlier, [], eve, _ => 0).all(entry => entry.expired == 0)
}

test "the form gives back an allowance unchanged, unless it starts with days that were lost" (
  allowance: Allowance,
) {
  if could_have_kept(allowance) {
    expect Terms(allowance).allowance() == allowance
  } else {
    expect Terms(allowance).allowance() fails Mistake { .. }
  }
}

test "every amount that the form allows comes back exactly from its field's float" {
  for units in 0..=36_600 {
    days = Days.units(units)
    expect exactly<Days>(Typed(F64(days))) == days and days.text().to_float() == F64(days)
  }
}
