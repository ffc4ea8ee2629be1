import ./samples { random_plan }

// Goes through every half day in turn, where the code goes through the bookings.
fn plain_requests(calendar: Calendar, span: Span) -> List<Request> {
  var found = List<Request>(), previous = Use.work
  for day in span.days() {
    agenda = calendar.agenda(day)
    for (half, use) in [(Half.morning, agenda.morning), (Half.afternoon, agenda.afternoon)] {
      slot = Slot { day, half }
      match use {
        :rest | :holiday => continue
        :work => for edit request in found { request.back = request.back else slot }
        :leave(kind) => {
          if use != previous {
            found.push(Request { kind, first: slot, last: slot, amount: 0 })
          }

          edit open = found[found.size - 1]
          open.last = slot
          open.amount += 1
        }
      }

      previous = use
    }
  }

  found
}

test "a year's requests ask for each half day of its leave, and for no free time" (seed: u64) {
  set_time_limit(120s)
  plan = random_plan(seed)
  outlook = plan.outlook(plan.first_leave_year() + 9)
  expected =
    plain_requests(outlook.calendar, Span { ..outlook.span, first: outlook.span.first - 30 })
  for leave_year in plan.first_leave_year()..plan.first_leave_year() + 9 {
    span = plan.allowance.years.span(leave_year)
    expect during(outlook.calendar, span) == expected.filter(
      request => request.first.day <= span.last and request.last.day >= span.first
    )
  }
}
