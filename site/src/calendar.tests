import ./samples { march }

fn first_week() -> Span { Span { first: march(1), last: march(7) } }
fn costs(calendar: Calendar) -> List<Int> { List.filled_by(7, i => calendar.cost(march(1 + i))) }

test "a sweep skips weekends and holidays" {
  var calendar = Calendar {}
  calendar.holidays[march(3)] = Holiday { name: "Founders' Day" }
  calendar.paint(first_week(), Brush {})
  expect costs(calendar) == [2, 2, 0, 2, 2, 0, 0]
  expect calendar.bookings.size == 4
}

test "short days and half holidays cost only the half that's worked" {
  var calendar = Calendar {
    week: [:whole, :morning, :afternoon, :morning, :neither, :whole, :neither],
  }

  for day in [1, 3, 4] {
    calendar.holidays[march(day)] = Holiday { name: "Fair", part: :afternoon }
  }

  expect costs(calendar.painted(first_week(), Brush {})) == [1, 1, 0, 1, 0, 2, 0]
  expect costs(calendar.painted(first_week(), Brush { part: :afternoon })) == [0, 0, 0, 0, 0, 1, 0]
}

test "leave is given back when its day stops being a working day" {
  var calendar = Calendar {}.painted(first_week(), Brush {})
  calendar.holidays[march(2)] = Holiday { name: "Election Day" }
  calendar.week[4] = :neither
  expect costs(calendar) == [2, 0, 2, 2, 0, 0, 0]
  expect calendar.painted(first_week(), Brush { kind: none }).bookings.is_empty()
}

test "two kinds can share a day, and only vacation costs anything" {
  var calendar = Calendar {}.painted(first_week(), Brush {})
  calendar.paint(Span.between(march(2), march(1)), Brush { kind: :sick, part: :morning })
  expect calendar.agenda(march(1))
    == Agenda { morning: :leave(:sick), afternoon: :leave(:vacation) }
  expect costs(calendar) == [1, 1, 2, 2, 2, 0, 0]
  expect calendar.total(first_week(), agenda => agenda.leave()) == 10
}

test "a second sweep erases, unless it has something new to paint" {
  monday = Span.between(march(1), march(1))
  once = Calendar {}.swept(monday, Brush {})
  expect once.swept(monday, Brush {}).bookings.is_empty()
  expect costs(once.swept(monday, Brush { part: :morning })) == [1, 0, 0, 0, 0, 0, 0]
  expect costs(once.swept(first_week(), Brush {})) == [2, 2, 2, 2, 2, 0, 0]
}

test "a sweep over another kind, or over half days, paints them and doesn't erase" {
  earlier = Calendar {}.painted(first_week(), each(Brush { kind: :sick }, Brush { part: :morning }))
  expect costs(earlier.swept(first_week(), Brush {})) == [2, 2, 2, 2, 2, 0, 0]
}

test "pressing a holiday doesn't erase the leave that it covers" {
  var calendar = Calendar {}.painted(first_week(), Brush { kind: :family })
  calendar.holidays[march(3)] = Holiday { name: "Fair" }
  expect calendar.swept(Span.between(march(3), march(3)), Brush {}).bookings.size == 5
}
