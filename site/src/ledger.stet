// The running balance, with an entry for every day.
import ./calendar { Calendar, Halves }
import ./dates { Day, Span }
import ./wallet { Wallet, lasting }

// For each day on which leave arrives, the expiry date of each half day that does.
pub type Grants = Map<Day, List<Day>>

// A day's leave is earned first, then spent, and then expires. `balance` is what's left that night.
pub data Entry { key day: Day, earned: Halves, spent: Halves, expired: Halves, balance: Halves }

fn Entry.change(self) -> Halves { @earned - @spent - @expired }

// What she has once `day` is paid for, counting only the half days that last past `date`. It's
// below zero if she's in debt. Those that expire soonest are spent first, so she either still has
// all that last past `date`, or has nothing else.
pub spec fn left(calendar: Calendar, grants: Grants, start: Day, day: Day, date: Day) -> Halves {
  require Int.min_value() <= start and day <= Int.max_value()
  decreases day - start + 1

  if day < start { return 0 }
  arriving = grants.get(day) else []
  in_all = left(calendar, grants, start, day - 1, day - 1) + arriving.size - calendar.cost(day)
  untouched = max(left(calendar, grants, start, day - 1, date), 0) + lasting(arriving, date)
  min(in_all, untouched)
}

// Taking more vacation never leaves her with more.
pub proof fn spending_lowers(
  less: Calendar,
  more: Calendar,
  grants: Grants,
  start: Day,
  day: Day,
  date: Day,
) {
  require Int.min_value() <= start and day <= Int.max_value()
  require every earlier in start..=day { less.cost(earlier) <= more.cost(earlier) }
  decreases day - start + 1
  claim left(more, grants, start, day, date) <= left(less, grants, start, day, date)

  if day >= start {
    spending_lowers(less, more, grants, start, day - 1, day - 1)
    spending_lowers(less, more, grants, start, day - 1, date)
  }
}

// How many of the half days that arrive from `start` through `day` last past `date`.
pub spec fn granted(grants: Grants, start: Day, day: Day, date: Day) -> Halves {
  require Int.min_value() <= start and day <= Int.max_value()
  decreases day - start + 1
  claim result >= 0

  if day < start { return 0 }
  granted(grants, start, day - 1, date) + lasting(grants.get(day) else [], date)
}

pub proof fn left_was_granted(calendar: Calendar, grants: Grants, start: Day, day: Day, date: Day) {
  require Int.min_value() <= start and day <= Int.max_value()
  decreases day - start + 1
  claim left(calendar, grants, start, day, date) <= granted(grants, start, day, date)

  if day >= start { left_was_granted(calendar, grants, start, day - 1, date) }
}

// Changing what arrives on one day changes the count by just that much.
pub proof fn granted_adds_up(
  before: Grants,
  after: Grants,
  arrival: Day,
  start: Day,
  day: Day,
  date: Day,
) {
  require Int.min_value() <= start and day <= Int.max_value()
  require Int.min_value() <= arrival <= Int.max_value()
  require every other: Day { other == arrival or after.get(other) == before.get(other) }
  decreases day - start + 1
  claim granted(after, start, day, date) - granted(before, start, day, date)
    == if start <= arrival <= day {
      lasting(after.get(arrival) else [], date) - lasting(before.get(arrival) else [], date)
    } else {
      0
    }

  if day >= start {
    granted_adds_up(before, after, arrival, start, day - 1, date)
  }
}

pub spec fn is_deadline(grants: Grants, day: Day) -> Bool {
  any arrival, expiries in grants {
    any expiry in expiries { day == max(arrival, expiry) }
  }
}

pub fn entries(calendar: Calendar, grants: Grants, span: Span) -> List<Entry> {
  claim result.size == max(span.last - span.first + 1, 0)
  claim every i, entry in result { entry.day == span.first + i }
  claim every entry in result { entry.spent == calendar.cost(entry.day) }
  claim every entry in result { entry.earned == (grants.get(entry.day)?.size else 0) }

  // The balance is exact: each is the one before it, plus what's earned, less what's spent or lost.
  claim every i, entry in result {
    entry.balance
      == (if i == 0 { 0 } else { result[i - 1].balance })
        + entry.earned
        - entry.spent
        - entry.expired
  }

  // Each night she keeps just what's left of the half days that can be used on a later day.
  claim every entry in result {
    entry.balance == left(calendar, grants, span.first, entry.day, entry.day)
  }

  // She loses nothing except on a night that's the deadline of something that she was given.
  claim every entry in result { entry.expired == 0 or is_deadline(grants, entry.day) }

  // She never loses days to expiry while she's overdrawn.
  claim every entry in result {
    entry.expired == 0 or (entry.expired > 0 and entry.balance >= 0)
  }

  var wallet = Wallet(), written = List<Entry>()
  for day in span.first..=span.last {
    invariant wallet.balance() == (written.last()?.balance else 0)
    invariant wallet.balance() == left(calendar, grants, span.first, day - 1, day - 1)
    invariant every expiry in wallet.expiries { expiry >= day and is_deadline(grants, expiry) }
    invariant every entry in written { entry.expired == 0 or is_deadline(grants, entry.day) }
    invariant every date: Day {
      if date >= day {
        lasting(wallet.expiries, date) - wallet.owed
          == left(calendar, grants, span.first, day - 1, date)
      }
    }

    arriving = grants.get(day) else []
    spent = calendar.cost(day)
    _ = wallet.settle(arriving, spent)
    prove every expiry in arriving { is_deadline(grants, max(day, expiry)) }
    prove every expiry in wallet.expiries { is_deadline(grants, max(day, expiry)) }
    spec in_hand = wallet.expiries
    expired = wallet.expire(day)
    prove if expired > 0 { in_hand[0] <= day and is_deadline(grants, day) }
    written.push(Entry { day, earned: arriving.size, spent, expired, balance: wallet.balance() })
  }

  written
}

// The sum of the entries for a month or a year.
pub data Statement {
  opening: Halves,
  earned: Halves,
  spent: Halves,
  expired: Halves,
  closing: Halves,
}

pub fn within(ledger: [Entry], span: Span) -> List<Entry> {
  ledger.filter(entry => span.has(entry.day))
}

// Returns none for a time before the ledger starts.
pub fn statement(ledger: [Entry], span: Span) -> Statement? {
  days = within(ledger, span)
  first = try days.first()
  last = try days.last()
  Statement {
    opening: first.balance - first.change(),
    earned: days.sum(entry => entry.earned),
    spent: days.sum(entry => entry.spent),
    expired: days.sum(entry => entry.expired),
    closing: last.balance,
  }
}

// A run of days with a balance below zero. `depth` is the most that's owed during it.
pub data Overdraft { span: Span, depth: Halves }

pub fn overdrafts(ledger: [Entry]) -> List<Overdraft> {
  // She's warned of every day in debt, and the debt is never understated.
  claim every entry in ledger {
    entry.balance >= 0
      or any run in result { run.span.has(entry.day) and run.depth >= -entry.balance }
  }

  // Nor is it overstated.
  claim every run in result {
    run.depth > 0
      and any entry in ledger { run.span.has(entry.day) and run.depth == -entry.balance }
  }

  var found = List<Overdraft>()
  for entry in ledger {
    if entry.balance >= 0 { continue }
    if edit found.last() is some(open) and open.span.last == entry.day - 1 {
      open.span.last = entry.day
      open.depth = max(open.depth, -entry.balance)
    } else {
      found.push(Overdraft { span: Span.between(entry.day, entry.day), depth: -entry.balance })
    }
  }

  found
}
