// A calendar together with the balances that follow from it, for asking "what if?"
import ./calendar { Brush, Calendar, Halves }
import ./dates { Day, PlanDay, Span }
import ./ledger { Entry, Grants }

pub type Outlook {
  pub readonly calendar: Calendar,
  pub readonly grants: Grants,
  pub readonly span: Span,
  pub readonly entries: List<Entry>,
}
  // No day is left out, and each is charged just what the calendar says that it costs.
  claim @entries.size == max(@span.last - @span.first + 1, 0)
  claim every i, entry in @entries {
    entry.day == @span.first + i and entry.spent == @calendar.cost(entry.day)
  }
  // The balances are those that follow from this calendar and these grants.
  claim every entry in @entries {
    entry.earned == (@grants.get(entry.day)?.size else 0)
      and entry.balance == ledger.left(@calendar, @grants, @span.first, entry.day, entry.day)
  }
  // What's shown as lost is all that's missing from that night's balance.
  claim every i, entry in @entries {
    entry.expired
      == (if i == 0 { 0 } else { @entries[i - 1].balance })
        + entry.earned
        - entry.spent
        - entry.balance
  }
  claim every entry in @entries { entry.expired == 0 or ledger.is_deadline(@grants, entry.day) }

pub fn Outlook.new(take calendar: Calendar, take grants: Grants, span: Span) -> Outlook {
  entries = ledger.entries(calendar, grants, span)
  Outlook { calendar, grants, span, entries }
}

pub fn Outlook.with_vacation(self, days: Span) -> Outlook {
  claim result.calendar.is_filled(@calendar, days)
  claim identical(result.grants, @grants) and result.span == @span

  // She's off on each of those days, and pays for all the work that she'd have done on it.
  claim every day: PlanDay {
    if days.has(day) {
      result.calendar.agenda(day).is_off()
        and result.calendar.cost(day) == @calendar.cost(day) + @calendar.agenda(day).count(:work)
    }
  }

  Outlook(@calendar.filled(days), @grants, @span)
}

pub fn Outlook.with_sweep(self, days: Span, brush: Brush) -> Outlook {
  Outlook(@calendar.swept(days, brush), @grants, @span)
}

// This is none before the balance is counted.
pub fn Outlook.entry(self, day: Day) -> Entry? { @entries.get(day - @span.first) }

pub fn Outlook.balance(self, day: Day) -> Halves? {
  claim (result is not none) == @span.has(day)
  claim if result is some(balance) {
    balance == ledger.left(@calendar, @grants, @span.first, day, day)
  }

  @entry(day)?.balance
}

// With the same grants, days that cost as much or more leave no balance higher.
pub proof fn balances_fall(less: Outlook, more: Outlook) {
  require less.span == more.span and identical(less.grants, more.grants)
  require every day: PlanDay {
    if less.span.has(day) { less.calendar.cost(day) <= more.calendar.cost(day) }
  }

  claim every i, entry in more.entries { entry.balance <= less.entries[i].balance } by {
    ledger.spending_lowers(
      less.calendar, more.calendar, less.grants, less.span.first, entry.day, entry.day,
    )
  }
}

// Whether any balance has gone below zero since `before`, or further below it.
pub fn Outlook.adds_debt_to(self, before: Outlook) -> Bool {
  require @span == before.span
  claim result == any i, entry in @entries {
    entry.balance < 0 and entry.balance < before.entries[i].balance
  }

  for i, entry in @entries {
    if entry.balance < min(before.entries[i].balance, 0) { return true }
  }

  false
}

// A week with no work in it would make a break endless, so one is followed only this far each way.
const longest_reach = 3660

// The whole break that she'd have if `days` were off, with the free days on both sides.
pub fn Outlook.break_around(self, days: Span) -> Span {
  var first = days.first, last = days.last
  while days.first - first < longest_reach and @calendar.agenda(first - 1).is_off() { first -= 1 }
  while last - days.last < longest_reach and @calendar.agenda(last + 1).is_off() { last += 1 }

  Span { first, last }
}

// The breaks that have some vacation on one of `days`.
pub fn Outlook.breaks(self, days: Span) -> List<Span> {
  var breaks = List<Span>()
  for day in days.first..=days.last {
    if breaks.last() is some(latest) and latest.has(day) { continue }
    if @calendar.cost(day) > 0 and @calendar.agenda(day).is_off() {
      breaks.push(@break_around(Span.between(day, day)))
    }
  }

  breaks
}
