// A calendar together with the balances that follow from it, for asking "what if?"
import ./calendar { Brush, Calendar, Halves }
import ./dates { Day, PlanDay, Span }
import ./ledger { Entry, Grants }

pub type Outlook {
  pub readonly calendar: Calendar,
  pub readonly grants: Grants,
  pub readonly span: Span,
  pub readonly entries: List<Entry>,
}
  // No day is left out, and each is charged just what the calendar says that it costs.
  claim @entries.size == max(@span.last - @span.first + 1, 0)
  claim every i, entry in @entries {
    entry.day == @span.first + i and entry.spent == @calendar.cost(entry.day)
  }
  // The balances are those that follow from this calendar and these grants.
  claim every entry in @entries {
    entry.earned == (@grants.get(entry.day)?.size else 0)
      and entry.balance == ledger.left(@calendar, @grants, @span.first, entry.day, entry.day)
  }
  // What's shown as lost is all that's missing from that night's balance.
  claim every i, entry in @entries {
    entry.expired
      == (if i == 0 { 0 } else { @entries[i - 1].balance })
        + entry.earned
        - entry.spent
        - entry.balance
  }

pub fn Outlook.new(take calendar: Calendar, take grants: Grants, span: Span) -> Outlook {
  entries = ledger.entries(calendar, grants, span)
  Outlook { calendar, grants, span, entries }
}

pub fn Outlook.with_vacation(self, days: Span) -> Outlook {
  claim result.calendar.is_filled(@calendar, days)
  claim identical(result.grants, @grants) and result.span == @span

  // She's off on each of those days, and pays for all the work that she'd have done on it.
  claim every day: PlanDay {
    if days.has(day) {
      result.calendar.agenda(day).is_off()
        and result.calendar.cost(day) == @calendar.cost(day) + @calendar.agenda(day).count(:work)
    }
  }

  Outlook(@calendar.filled(days), @grants, @span)
}

pub fn Outlook.with_sweep(self, days: Span, brush: Brush) -> Outlook {
  Outlook(@calendar.swept(days, brush), @grants, @span)
}

// This is none before the balance is counted.
pub fn Outlook.entry(self, day: Day) -> Entry? { @entries.get(day - @span.first) }

pub fn Outlook.balance(self, day: Day) -> Halves? {
  claim (result is not none) == @span.has(day)
  claim if result is some(balance) {
    balance == ledger.left(@calendar, @grants, @span.first, day, day)
  }

  @entry(day)?.balance
}

// A balance depends only on the grants, and on what the days up to it cost.
pub proof fn same_balances(a: Outlook, b: Outlook, before: Day) {
  require a.span == b.span and identical(a.grants, b.grants)
  require every day: PlanDay {
    if a.span.has(day) and day < before { a.calendar.agenda(day) == b.calendar.agenda(day) }
  }

  claim every i, entry in a.entries {
    if entry.day < before { entry.balance == b.entries[i].balance }
  } by {
    ledger.spending_lowers(a.calendar, b.calendar, a.grants, a.span.first, entry.day, entry.day)
    ledger.spending_lowers(b.calendar, a.calendar, a.grants, a.span.first, entry.day, entry.day)
  }
}

pub fn Outlook.is_covered_from(self, day: Day) -> Bool {
  claim result == not any entry in @entries { entry.day >= day and entry.balance < 0 }

  @entries.all(entry => entry.day < day or entry.balance >= 0)
}

// A week with no work in it would make a break endless, so one is followed only this far each way.
const longest_reach = 3660

// The whole break that she'd have if `days` were off, with the free days on both sides.
pub fn Outlook.break_around(self, days: Span) -> Span {
  var first = days.first, last = days.last
  while days.first - first < longest_reach and @calendar.agenda(first - 1).is_off() { first -= 1 }
  while last - days.last < longest_reach and @calendar.agenda(last + 1).is_off() { last += 1 }

  Span { first, last }
}

// The breaks that have some vacation on one of `days`.
pub fn Outlook.breaks(self, days: Span) -> List<Span> {
  var breaks = List<Span>()
  for day in days.first..=days.last {
    if breaks.last() is some(latest) and latest.has(day) { continue }
    if @calendar.cost(day) > 0 and @calendar.agenda(day).is_off() {
      breaks.push(@break_around(Span.between(day, day)))
    }
  }

  breaks
}
