// Finds the few days off that join weekends and holidays into a long break.
import ./calendar { Halves }
import ./dates { Day, PlanDay, Span, dates_are_in_order, last_plan_day }
import ./leave_years { ends_the_year }
import ./outlook { Outlook, balances_fall }
import ./plan { Plan, filling_adds_vacation }

// Taking off the working time in `leave`, for `cost`, frees all of `whole`. `booked` is the leave
// that's in that break already, and `holidays` are the days in it that a holiday frees.
pub data Bridge { leave: Span, whole: Span, cost: Halves, booked: Halves, holidays: List<Day> }

pub table Order | label: Str {
  value         | "Best value"
  length        | "Longest"
}

// A bridge's leave has to begin `within` these days.
pub data Search { within: Span, max_cost: Halves, order: Order = :value }

// Whether it begins when she asked, and each of its days can be painted and counts against her
// balance.
spec fn Bridge.fits(self, outlook: Outlook, search: Search) -> Bool {
  search.within.has(@leave.first)
    and outlook.span.first <= @leave.first <= @leave.last <= min(outlook.span.last, last_plan_day)
}

// Every bridge that fits the search, whether or not she can afford it, best first.
fn candidates(outlook: Outlook, search: Search) -> List<Bridge> {
  claim every bridge in result { bridge.fits(outlook, search) }

  calendar = outlook.calendar
  var found = List<Bridge>()
  for first in max(search.within.first, outlook.span.first)..=search.within.last {
    if calendar.agenda(first).is_off() or not calendar.agenda(first - 1).is_off() { continue }
    var cost = 0
    for last in first..=min(outlook.span.last, last_plan_day) {
      work = calendar.agenda(last).count(:work)
      cost += work
      if cost > search.max_cost { break }
      if work > 0 and calendar.agenda(last + 1).is_off() {
        found.push(bridge_over(outlook, Span { first, last }))
      }
    }
  }

  found.retain(bridge => not bridge.holidays.is_empty())
  found.sort_with((a, b) => search.order.prefers(a, b))
  found
}

// Whether there would be anything to suggest, if she had days enough.
pub fn any_exists(outlook: Outlook, search: Search) -> Bool {
  not candidates(outlook, search).is_empty()
}

// Whether a debt that she has already is in the way of any bridge.
pub fn any_deepens_debt(outlook: Outlook, search: Search) -> Bool {
  debts = outlook.entries.filter(entry => entry.balance < 0)
  not debts.is_empty() and candidates(outlook, search).any(bridge => {
    after = outlook.with_vacation(bridge.leave)
    debts.any(debt => after.balance(debt.day) != debt.balance)
  })
}

fn bridge_over(outlook: Outlook, leave: Span) -> Bridge {
  (calendar, whole) = (outlook.calendar, outlook.break_around(leave))
  Bridge {
    leave,
    whole,
    cost: calendar.total(leave, agenda => agenda.count(:work)),
    booked: calendar.total(whole, agenda => agenda.leave()),
    holidays: whole.days().filter(day => calendar.agenda(day).count(:holiday) > 0),
  }
}

// Value is days off for each day of leave. It counts the leave that's booked already, or adding a
// week to a long vacation would always look like the best bargain.
fn Order.prefers(self, a: Bridge, b: Bridge) -> Bool {
  value_lead = a.whole.length() * (b.cost + b.booked) - b.whole.length() * (a.cost + a.booked)
  length_lead = a.whole.length() - b.whole.length()
  match self {
    :value => (value_lead, length_lead) > (0, 0)
    :length => (length_lead, value_lead) > (0, 0)
  }
}

// Whether each date that wasn't in debt `before` still isn't, and each that was is no deeper in it.
spec fn owes_no_more(after: Outlook, before: Outlook) -> Bool {
  after.span == before.span and every i, was in before.entries {
    after.entries[i].balance >= if was.balance < 0 { was.balance } else { 0 }
  }
}

// The best bridges that she can afford, leaving out any that overlaps a better one. Each is judged
// by itself, so the list has to be made again after she takes one.
pub fn suggest(outlook: Outlook, search: Search) -> List<Bridge> {
  // A suggested bridge never puts her in debt, or deeper in debt, on any date.
  claim every bridge in result {
    every i, entry in outlook.with_vacation(bridge.leave).entries {
      entry.balance >= 0 or entry.balance >= outlook.entries[i].balance
    }
  }

  // None of its days escapes that check.
  claim every bridge in result { bridge.fits(outlook, search) }

  // Suggestions don't overlap, and that's the only reason to leave out one that she can afford.
  claim every i, bridge in result {
    every better in result[..i] { not better.whole.overlaps(bridge.whole) }
  }

  claim every bridge in candidates(outlook, search) {
    if owes_no_more(outlook.with_vacation(bridge.leave), outlook) {
      result.any(offered => offered == bridge or offered.whole.overlaps(bridge.whole))
    }
  }

  var chosen = List<Bridge>()
  for bridge in candidates(outlook, search) {
    if chosen.any(better => better.whole.overlaps(bridge.whole)) { continue }
    if not outlook.with_vacation(bridge.leave).adds_debt_to(outlook) { chosen.push(bridge) }
  }

  chosen
}

// The plan may have changed since the bridge was suggested, so this returns false if she can no
// longer afford it.
pub fn book(edit plan: Plan, leave: Span) -> Bool {
  claim if result {
    owes_no_more(
      plan.outlook(plan.year_of(leave.last)),
      (old plan).outlook(plan.year_of(leave.last)),
    )
  } else {
    identical(plan, old plan)
  }

  // None of its days escapes that check, by being too early to count or too late to paint.
  claim if result {
    plan.allowance.start <= leave.first and leave.last <= last_plan_day
  }

  // It takes off just the bridge's working time.
  claim if result { plan.is_filled(old plan, leave) }

  book_as_of(edit plan, leave, plan.year_of(leave.last))
}

// Judges by the outlook for `year`, which has to reach the end of `leave`.
fn book_as_of(edit plan: Plan, leave: Span, year: Int) -> Bool {
  claim if result {
    plan.outlook(year) returns _
      and (old plan).outlook(year) returns _
      and owes_no_more(plan.outlook(year), (old plan).outlook(year))
      and plan.allowance.start <= leave.first
      and leave.last <= last_plan_day
      and plan.is_filled(old plan, leave)
  } else {
    identical(plan, old plan)
  }

  if leave.first < plan.allowance.start or leave.last > last_plan_day { return false }
  var booked = plan
  booked.fill(leave)
  if booked.outlook(year).adds_debt_to(plan.outlook(year)) { return false }
  plan = booked
  true
}

// The leave of each bridge that was booked, and the vacation that they added between them.
pub data Taken { leaves: List<Span> = [], cost: Halves = 0 }

// Goes down a list of suggestions. She could afford each by itself, so this passes over any that
// she can't after those above it.
pub fn book_all(edit plan: Plan, listed: [Bridge]) -> Taken {
  // Together they never put her in debt, or deeper in debt, and none of their days escapes that.
  spec end = listed.map(bridge => bridge.leave.last).max() else 0
  claim if result.leaves.is_empty() {
    identical(plan, old plan)
  } else {
    owes_no_more(plan.outlook((old plan).year_of(end)), (old plan).outlook((old plan).year_of(end)))
  }

  claim every leave in result.leaves {
    plan.allowance.start <= leave.first and leave.last <= last_plan_day
  }

  // It takes off all the working time in the bridges that it reports, and changes nothing else.
  claim every leave in result.leaves { listed.any(bridge => bridge.leave == leave) }
  claim has_taken_off(plan, old plan, result.leaves)

  // The cost that it reports is the vacation that her calendar gained.
  claim result.cost == plan.vacation() - (old plan).vacation()

  var taken = Taken {}
  last = listed.map(bridge => bridge.leave.last).max() else return taken
  year = plan.year_of(last)
  for bridge in listed {
    invariant if taken.leaves.is_empty() {
      identical(plan, old plan)
    } else {
      plan.outlook(year) returns _
        and (old plan).outlook(year) returns _
        and owes_no_more(plan.outlook(year), (old plan).outlook(year))
    }

    invariant has_taken_off(plan, old plan, taken.leaves)
    invariant taken.cost == plan.vacation() - (old plan).vacation()

    // Another tab may have painted some of it since it was priced, or all of it.
    cost = plan.work_in(bridge.leave)
    spec before = plan
    if cost > 0 and book_as_of(edit plan, bridge.leave, year) {
      proof filling_adds_vacation(before, plan, bridge.leave, last_plan_day)
      taken.leaves.push(bridge.leave)
      taken.cost += cost
    }
  }

  taken
}

// Whether `after` is `before` with the working time in `leaves` as vacation, and no other change.
spec fn has_taken_off(after: Plan, before: Plan, leaves: [Span]) -> Bool {
  identical(after, Plan { ..before, bookings: after.bookings }) and every day: PlanDay {
    if leaves.any(leave => leave.has(day)) {
      after.agenda(day) == before.agenda(day).taken_off()
    } else {
      after.bookings.get(day) == before.bookings.get(day)
    }
  }
}

// Whether she has as much on the night of `end` as she had `before`, and no new or deeper debt.
spec fn is_no_worse(after: Outlook, before: Outlook, end: Day) -> Bool {
  after.span == before.span and every i, entry in after.entries {
    if entry.day == end or entry.balance < 0 { entry.balance == before.entries[i].balance }
  }
}

// Books the best bridge that only uses days which would expire by the end of the search, and goes
// on until there's none. Returns those that it booked.
pub fn rescue(edit plan: Plan, search: Search) -> List<Bridge> {
  spec year = (old plan).year_of(search.within.last)

  // It leaves what she carries over as it was, and adds to no debt.
  claim is_no_worse(plan.outlook(year), (old plan).outlook(year), search.within.last)

  // It only adds vacation, and only on working time within the search.
  claim plan.differs_only_in(search.within, old plan)
  claim every day: PlanDay {
    plan.agenda(day) == (old plan).agenda(day)
      or plan.agenda(day) == (old plan).agenda(day).taken_off()
  }

  var booked = List<Bridge>(), outlook = plan.outlook(plan.year_of(search.within.last))
  spec at_first = outlook
  while best_free_bridge(outlook, search) is some(bridge) {
    invariant plan.outlook(year) returns _ and identical(plan.outlook(year), outlook)
    invariant is_no_worse(outlook, at_first, search.within.last)
    invariant plan.differs_only_in(search.within, old plan)
    invariant every day: PlanDay {
      plan.agenda(day) == (old plan).agenda(day)
        or plan.agenda(day) == (old plan).agenda(day).taken_off()
    }

    spec preview = outlook.with_vacation(bridge.leave)
    if not book(edit plan, bridge.leave) { panic("a bridge that was just checked was refused") }
    outlook = plan.outlook(plan.year_of(search.within.last))

    // The booked plan has the same days, grants and costs as the preview that was checked.
    prove outlook.span == preview.span by {
      ends_the_year(plan.allowance.years, outlook.span.last, preview.span.last)
      ends_the_year(plan.allowance.years, preview.span.last, outlook.span.last)
      prove search.within.last < preview.span.last by {
        dates_are_in_order(search.within.last, preview.span.last)
      }
    }

    prove every day: PlanDay {
      if outlook.span.has(day) { outlook.calendar.agenda(day) == preview.calendar.agenda(day) }
    }

    proof balances_fall(outlook, preview)
    proof balances_fall(preview, outlook)
    booked.push(bridge)
  }

  booked
}

fn best_free_bridge(outlook: Outlook, search: Search) -> Bridge? {
  claim if result is some(bridge) {
    bridge.fits(outlook, search)
      and bridge.leave.last <= search.within.last
      and outlook.with_vacation(bridge.leave) returns _
      and is_no_worse(outlook.with_vacation(bridge.leave), outlook, search.within.last)
  }

  end = search.within.last
  for bridge in candidates(outlook, search) {
    if bridge.leave.last > end { continue }
    after = outlook.with_vacation(bridge.leave)
    if after.balance(end) == outlook.balance(end) and not after.adds_debt_to(outlook) {
      proof balances_fall(outlook, after)
      return bridge
    }
  }

  none
}
