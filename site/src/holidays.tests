import ./calendar { five_day_week }
import ./dates { day_of }

test "next New Year's Day can be taken this year, and a holiday that's worked isn't taken" {
  holidays =
    Holidays { region: :united_states, worked: ["Columbus Day"] }.by_day(five_day_week, 2027, 2027)
  expect holidays.get(day_of(2027, 12, 31)) == Holiday { name: "New Year's Day (observed)" }
  expect holidays.size == 11 and not holidays.has(day_of(2027, 10, 11))
}

test "her own holidays repeat only if she says so, and only on dates that exist" {
  leap_day = OwnHoliday { name: "Leap Day", day: day_of(2028, 2, 29), is_yearly: true }
  move = OwnHoliday { name: "Office move", day: day_of(2029, 5, 4) }
  expect Holidays { own: [leap_day, move] }.by_day(five_day_week, 2027, 2032).keys()
    == [leap_day.day, move.day, day_of(2032, 2, 29)]
}

test "a half holiday doesn't shorten a whole one on the same day" {
  eve = OwnHoliday {
    name: "Christmas Eve",
    day: day_of(2027, 12, 24),
    part: :afternoon,
    is_yearly: true,
  }

  holidays = Holidays { region: :united_states, own: [eve] }.by_day(five_day_week, 2026, 2027)
  expect holidays.get(day_of(2026, 12, 24))?.part == :afternoon
  expect holidays.get(eve.day) == Holiday { name: "Christmas Day (observed) / Christmas Eve" }
}

// The form doesn't offer such a holiday, but a backup can have one.
test "a holiday that gives no time off doesn't lengthen a half one" {
  fair = OwnHoliday { name: "Fair", day: day_of(2027, 5, 4), part: :afternoon }
  party = OwnHoliday { ..fair, name: "Party", part: :neither }
  holidays = Holidays { own: each([fair, party], [party, fair]) }.by_day(five_day_week, 2027, 2027)
  expect holidays.get(fair.day)?.part == :afternoon
}
