// Finds the few days off that join weekends and holidays into a long break.
import ./calendar { Halves }
import ./dates { Day, Span, last_plan_day }
import ./outlook { Outlook, balances_fall }

// Taking off the working time in `leave`, for `cost`, frees all of `whole`. `booked` is the leave
// that's in that break already, and `holidays` are the days in it that a holiday frees.
pub data Bridge { leave: Span, whole: Span, cost: Halves, booked: Halves, holidays: List<Day> }

pub table Order | label: Str {
  value         | "Best value"
  length        | "Longest"
}

// A bridge's leave has to begin `within` these days.
pub data Search { within: Span, max_cost: Halves, order: Order = :value }

// Whether it begins when she asked, and each of its days can be painted and counts against her
// balance.
spec fn Bridge.fits(self, outlook: Outlook, search: Search) -> Bool {
  search.within.has(@leave.first)
    and outlook.span.first <= @leave.first <= @leave.last <= min(outlook.span.last, last_plan_day)
}

// Every bridge that fits the search, whether or not she can afford it, best first.
fn candidates(outlook: Outlook, search: Search) -> List<Bridge> {
  claim every bridge in result { bridge.fits(outlook, search) }

  calendar = outlook.calendar
  var found = List<Bridge>()
  for first in max(search.within.first, outlook.span.first)..=search.within.last {
    if calendar.agenda(first).is_off() or not calendar.agenda(first - 1).is_off() { continue }
    var cost = 0
    for last in first..=min(outlook.span.last, last_plan_day) {
      work = calendar.agenda(last).count(:work)
      cost += work
      if cost > search.max_cost { break }
      if work > 0 and calendar.agenda(last + 1).is_off() {
        found.push(bridge_over(outlook, Span { first, last }))
      }
    }
  }

  found.retain(bridge => not bridge.holidays.is_empty())
  found.sort_with((a, b) => search.order.prefers(a, b))
  found
}

// Whether there would be anything to suggest, if she had days enough.
pub fn any_exists(outlook: Outlook, search: Search) -> Bool {
  not candidates(outlook, search).is_empty()
}

// Whether a debt that she has already is in the way of any bridge.
pub fn any_deepens_debt(outlook: Outlook, search: Search) -> Bool {
  debts = outlook.entries.filter(entry => entry.balance < 0)
  not debts.is_empty() and candidates(outlook, search).any(bridge => {
    after = outlook.with_vacation(bridge.leave)
    debts.any(debt => after.balance(debt.day) != debt.balance)
  })
}

fn bridge_over(outlook: Outlook, leave: Span) -> Bridge {
  (calendar, whole) = (outlook.calendar, outlook.break_around(leave))
  Bridge {
    leave,
    whole,
    cost: calendar.total(leave, agenda => agenda.count(:work)),
    booked: calendar.total(whole, agenda => agenda.leave()),
    holidays: whole.days().filter(day => calendar.agenda(day).count(:holiday) > 0),
  }
}

// Value is days off for each day of leave. It counts the leave that's booked already, or adding a
// week to a long vacation would always look like the best bargain.
fn Order.prefers(self, a: Bridge, b: Bridge) -> Bool {
  value_lead = a.whole.length() * (b.cost + b.booked) - b.whole.length() * (a.cost + a.booked)
  length_lead = a.whole.length() - b.whole.length()
  match self {
    :value => (value_lead, length_lead) > (0, 0)
    :length => (length_lead, value_lead) > (0, 0)
  }
}

// Whether each date that wasn't in debt `before` still isn't, and each that was is no deeper in it.
pub spec fn owes_no_more(after: Outlook, before: Outlook) -> Bool {
  after.span == before.span and every i, was in before.entries {
    after.entries[i].balance >= if was.balance < 0 { was.balance } else { 0 }
  }
}

// The best bridges that she can afford, leaving out any that overlaps a better one. Each is judged
// by itself, so the list has to be made again after she takes one.
pub fn suggest(outlook: Outlook, search: Search) -> List<Bridge> {
  // A suggested bridge never puts her in debt, or deeper in debt, on any date.
  claim every bridge in result { owes_no_more(outlook.with_vacation(bridge.leave), outlook) }

  // None of its days escapes that check.
  claim every bridge in result { bridge.fits(outlook, search) }

  // Suggestions don't overlap, and that's the only reason to leave out one that she can afford.
  claim every i, bridge in result {
    every better in result[..i] { not better.whole.overlaps(bridge.whole) }
  }

  claim every bridge in candidates(outlook, search) {
    if owes_no_more(outlook.with_vacation(bridge.leave), outlook) {
      result.any(offered => offered == bridge or offered.whole.overlaps(bridge.whole))
    }
  }

  var chosen = List<Bridge>()
  for bridge in candidates(outlook, search) {
    invariant every offered in chosen {
      outlook.with_vacation(offered.leave) returns _
        and owes_no_more(outlook.with_vacation(offered.leave), outlook)
    }

    if chosen.any(better => better.whole.overlaps(bridge.whole)) { continue }
    if not outlook.with_vacation(bridge.leave).adds_debt_to(outlook) { chosen.push(bridge) }
  }

  chosen
}

// Whether she has as much on the night of `end` as she had `before`, and no new or deeper debt.
pub spec fn is_no_worse(after: Outlook, before: Outlook, end: Day) -> Bool {
  after.span == before.span and every i, entry in after.entries {
    if entry.day == end or entry.balance < 0 { entry.balance == before.entries[i].balance }
  }
}

// The best bridge that only uses days which would expire by the end of the search.
pub fn best_free_bridge(outlook: Outlook, search: Search) -> Bridge? {
  claim if result is some(bridge) {
    bridge.fits(outlook, search)
      and bridge.leave.last <= search.within.last
      and outlook.with_vacation(bridge.leave) returns _
      and is_no_worse(outlook.with_vacation(bridge.leave), outlook, search.within.last)
  }

  end = search.within.last
  for bridge in candidates(outlook, search) {
    if bridge.leave.last > end { continue }
    after = outlook.with_vacation(bridge.leave)
    if after.balance(end) == outlook.balance(end) and not after.adds_debt_to(outlook) {
      proof balances_fall(outlook, after)
      return bridge
    }
  }

  none
}
