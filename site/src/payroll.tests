// A slow model of the balance, which shares no rule with the code. It works as a payroll office
// would, with a pot for last year's days, one for this year's and one for each extra, and with no
// expiry dates on single days.
import ./allowance { Allowance, Extra }
import ./dates { Day, Span, date_of }
import ./ledger { Entry }
import ./outlook { Outlook }
import ./plan { Plan }

// `fraction` is what's earned but not yet credited, in twelve-hundredths of a day.
data Pots { carried: Int, current: Int, fraction: Int = 0 }

fn Pots.total(self) -> Int { @carried + @current }

fn is_month_end(day: Day) -> Bool { date_of(day + 1).day == 1 }

fn is_new_year(allowance: Allowance, day: Day) -> Bool {
  date_of(day).day == 1 and date_of(day).month == allowance.years.first_month
}

fn Pots.open(edit self, allowance: Allowance, day: Day) {
  earning = allowance.earning
  monthly = if earning.period == :month { 12 * earning.rate.units } else { earning.rate.units }
  @fraction += monthly * match earning.timing {
    :month_start if date_of(day).day == 1 => 1
    :month_end if is_month_end(day) => 1
    :year_start if is_new_year(allowance, day) => 12
    else => 0
  }

  @current += @fraction / 600
  @fraction %= 600
}

// Returns what's lost that night.
fn Pots.close(edit self, allowance: Allowance, day: Day) -> Int {
  if not is_month_end(day) { return 0 }
  before = @total()
  if allowance.carryover_month == date_of(day).month { @carried = 0 }
  if is_new_year(allowance, day + 1) {
    (@carried, @current) = (@total(), 0)
    if allowance.carryover_limit is some(limit) { @carried = min(@carried, limit) }
  }

  before - @total()
}

// Whether she'd lose any of these days before `deadline`, if she took no more vacation.
fn Pots.is_at_risk(self, allowance: Allowance, today: Day, deadline: Day) -> Bool {
  var idle = copy self
  for day in today..deadline {
    if idle.close(allowance, day) > 0 { return @total() > 0 }
    idle.open(allowance, day + 1)
  }

  false
}

// Spends a half day from the pot that would lose it soonest. Returns false if they're all empty.
fn spend(edit pots: Pots, edit extras: List<Extra>, allowance: Allowance, day: Day) -> Bool {
  if extras.find_where(extra => extra.from <= day and extra.amount > 0) is some(soonest)
      and not pots.is_at_risk(allowance, day, extras[soonest].use_by) {
    extras[soonest].amount -= 1
  } else if pots.carried > 0 {
    pots.carried -= 1
  } else if pots.current > 0 {
    pots.current -= 1
  } else {
    return false
  }

  true
}

// The books from the start through `last`.
pub fn books(allowance: Allowance, given: [Extra], last: Day, cost: fn(Day) -> Int) -> List<Entry> {
  var extras =
    given.filter(extra => extra.use_by >= allowance.start).sorted_by(extra => extra.use_by)
  var pots = Pots { carried: allowance.from_last_year, current: allowance.from_this_year }

  // Last year's days are gone if their deadline came between the new year and the start.
  var earlier: Day = allowance.start
  while not is_new_year(allowance, earlier) {
    earlier -= 1
    if is_month_end(earlier) and allowance.carryover_month == date_of(earlier).month {
      pots.carried = 0
    }
  }

  var owed = 0, balance = 0, entries = List<Entry>()
  for day in Int(allowance.start)..=last {
    pots.open(allowance, day)
    extra_days = extras.filter(extra => extra.from <= day).sum(extra => extra.amount)
    earned = pots.total() + extra_days - owed - balance

    spent = cost(day)
    owed += spent
    while owed > 0 and spend(edit pots, edit extras, allowance, day) { owed -= 1 }

    lapsed = extras.filter(extra => extra.from <= day == extra.use_by).sum(extra => extra.amount)
    extras.retain(extra => extra.use_by > day)
    expired = pots.close(allowance, day) + lapsed
    balance += earned - spent - expired
    entries.push(Entry { day, earned, spent, expired, balance })
  }

  entries
}

// A payroll office charges for all of a bridge's working time, whatever gets painted. It looks two
// years further ahead than the code does.
pub fn allows(plan: Plan, outlook: Outlook, leave: Span) -> Bool {
  (calendar, last) = (outlook.calendar, outlook.span.last + 2 * 365)
  before = books(plan.allowance, plan.extras, last, on => calendar.cost(on))
  after = books(plan.allowance, plan.extras, last, on => {
    calendar.cost(on) + if leave.has(on) { calendar.agenda(on).count(:work) } else { 0 }
  })

  for i, was in before {
    if was.balance >= 0 and after[i].balance < 0 { return false }
    if was.balance < 0 and after[i].balance < was.balance { return false }
  }

  true
}

// A failure shows just the first day that differs.
pub fn expect_same(entries: [Entry], expected: [Entry]) {
  expect entries.size == expected.size
  for i, entry in entries { expect entry == expected[i] }
}
