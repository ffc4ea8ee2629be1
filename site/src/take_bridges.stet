// Books one bridge, a whole list of them, or those that her expiring days would pay for.
import ./bridges { Bridge, Search, best_free_bridge, is_no_worse, owes_no_more }
import ./calendar { Halves }
import ./dates { Day, PlanDay, Span, dates_are_in_order, last_plan_day }
import ./leave_years { ends_the_year }
import ./outlook { balances_fall }
import ./plan { Plan, filling_adds_vacation }

// The plan may have changed since the bridge was suggested, so this returns false if she can no
// longer afford it. That's judged by the outlook for the leave year in which `leave` ends, or for
// that of a later `horizon`.
pub fn book(edit plan: Plan, leave: Span, horizon: Day? = none) -> Bool {
  spec judged_year = (old plan).leave_year_of(horizon else leave.last)
  claim if result {
    plan.outlook(judged_year) returns _
      and (old plan).outlook(judged_year) returns _
      and owes_no_more(plan.outlook(judged_year), (old plan).outlook(judged_year))
  } else {
    identical(plan, old plan)
  }

  // None of its days escapes that check, by being too early to count or too late to paint.
  claim if result {
    plan.allowance.start <= leave.first and leave.last <= last_plan_day
  }

  // It takes off just the bridge's working time.
  claim if result { plan.is_filled(old plan, leave) }

  if leave.first < plan.allowance.start or leave.last > last_plan_day { return false }
  leave_year = plan.leave_year_of(horizon else leave.last)
  var booked = plan
  booked.fill(leave)
  if booked.outlook(leave_year).adds_debt_to(plan.outlook(leave_year)) { return false }
  plan = booked
  true
}

// The leave of each bridge that was booked, and the vacation that they added between them.
pub data Taken { leaves: List<Span> = [], cost: Halves = 0 }

// Goes down a list of suggestions. She could afford each by itself, so this passes over any that
// she can't after those above it.
pub fn book_all(edit plan: Plan, listed: [Bridge]) -> Taken {
  // Together they never put her in debt, or deeper in debt, and none of their days escapes that.
  spec end = listed.map(bridge => bridge.leave.last).max() else 0
  claim if result.leaves.is_empty() {
    identical(plan, old plan)
  } else {
    owes_no_more(
      plan.outlook((old plan).leave_year_of(end)),
      (old plan).outlook((old plan).leave_year_of(end)),
    )
  }

  claim every leave in result.leaves {
    plan.allowance.start <= leave.first and leave.last <= last_plan_day
  }

  // It takes off all the working time in the bridges that it reports, and changes nothing else.
  claim every leave in result.leaves { listed.any(bridge => bridge.leave == leave) }
  claim has_taken_off(plan, old plan, result.leaves)

  // The cost that it reports is the vacation that her calendar gained.
  claim result.cost == plan.vacation() - (old plan).vacation()

  var taken = Taken {}
  horizon = listed.map(bridge => bridge.leave.last).max() else return taken
  spec leave_year = plan.leave_year_of(horizon)
  for bridge in listed {
    invariant if taken.leaves.is_empty() {
      identical(plan, old plan)
    } else {
      plan.outlook(leave_year) returns _
        and (old plan).outlook(leave_year) returns _
        and owes_no_more(plan.outlook(leave_year), (old plan).outlook(leave_year))
    }

    invariant has_taken_off(plan, old plan, taken.leaves)
    invariant taken.cost == plan.vacation() - (old plan).vacation()

    // Another tab may have painted some of it since it was priced, or all of it.
    cost = plan.work_in(bridge.leave)
    spec before = plan
    if cost > 0 and book(edit plan, bridge.leave, horizon: horizon) {
      proof filling_adds_vacation(before, plan, bridge.leave, last_plan_day)
      taken.leaves.push(bridge.leave)
      taken.cost += cost
    }
  }

  taken
}

// Whether `after` is `before` with the working time in `leaves` as vacation, and no other change.
spec fn has_taken_off(after: Plan, before: Plan, leaves: [Span]) -> Bool {
  identical(after, Plan { ..before, bookings: after.bookings }) and every day: PlanDay {
    if leaves.any(leave => leave.has(day)) {
      after.agenda(day) == before.agenda(day).taken_off()
    } else {
      after.bookings.get(day) == before.bookings.get(day)
    }
  }
}

// Books the best bridge that only uses days which would expire by the end of the search, and goes
// on until there's none.
pub fn rescue(edit plan: Plan, search: Search) -> Taken {
  spec leave_year = (old plan).leave_year_of(search.within.last)

  // It leaves what she carries over as it was, and adds to no debt.
  claim is_no_worse(plan.outlook(leave_year), (old plan).outlook(leave_year), search.within.last)

  // It only adds vacation, and only on working time within the search.
  claim plan.differs_only_in(search.within, old plan)
  claim every day: PlanDay {
    plan.agenda(day) == (old plan).agenda(day)
      or plan.agenda(day) == (old plan).agenda(day).taken_off()
  }

  var taken = Taken {}, outlook = plan.outlook(plan.leave_year_of(search.within.last))
  spec at_first = outlook
  while best_free_bridge(outlook, search) is some(bridge) {
    invariant plan.outlook(leave_year) returns _ and identical(plan.outlook(leave_year), outlook)
    invariant is_no_worse(outlook, at_first, search.within.last)
    invariant plan.differs_only_in(search.within, old plan)
    invariant every day: PlanDay {
      plan.agenda(day) == (old plan).agenda(day)
        or plan.agenda(day) == (old plan).agenda(day).taken_off()
    }

    spec preview = outlook.with_vacation(bridge.leave)
    if not book(edit plan, bridge.leave) { panic("a bridge that was just checked was refused") }
    outlook = plan.outlook(plan.leave_year_of(search.within.last))

    // The booked plan has the same days, grants and costs as the preview that was checked.
    prove outlook.span == preview.span by {
      ends_the_year(plan.allowance.years, outlook.span.last, preview.span.last)
      ends_the_year(plan.allowance.years, preview.span.last, outlook.span.last)
      prove search.within.last < preview.span.last by {
        dates_are_in_order(search.within.last, preview.span.last)
      }
    }

    prove every day: PlanDay {
      if outlook.span.has(day) { outlook.calendar.agenda(day) == preview.calendar.agenda(day) }
    }

    proof balances_fall(outlook, preview)
    proof balances_fall(preview, outlook)
    taken.leaves.push(bridge.leave)
    taken.cost += bridge.cost
  }

  taken
}
