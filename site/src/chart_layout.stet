// Where the balance chart puts things. Both axes run from 0 to 100, and y runs downward.
import ./calendar { Halves }
import ./dates { Day, Span }
import ./ledger { Entry }

pub type Scale { days: Span, low: Halves, high: Halves, step: Halves }

// The scale always takes in zero, and ends on round numbers.
pub fn Scale.new(days: Span, entries: [Entry]) -> Scale {
  lowest = min(0, entries.map(entry => entry.balance).min() else 0)
  highest = max(2, entries.map(entry => entry.balance + entry.expired).max() else 0)
  var step = if highest - lowest <= 8 { 2 } else { 10 }
  while highest - lowest > 4 * step { step *= 2 }

  Scale { days, low: lowest.floor_div(step) * step, high: highest.ceil_div(step) * step, step }
}

// Where a day begins.
pub fn Scale.x(self, day: Day) -> F64 { 100.0 * F64(day - @days.first) / F64(@days.length()) }

pub fn Scale.y(self, balance: Halves) -> F64 { 100.0 * F64(@high - balance) / F64(@high - @low) }

pub fn Scale.day_at(self, fraction: F64) -> Day {
  @days.first + (fraction * F64(@days.length())).floor().to_int_clamped(0, @days.length() - 1)
}

pub fn Scale.ticks(self) -> List<Halves> {
  List.filled_by((@high - @low) / @step + 1, i => @low + i * @step)
}

// The balance as an SVG path of steps, from zero and back to it, so that it can be filled.
pub fn Scale.outline(self, entries: [Entry]) -> Text {
  [first, ..] = entries else return ""
  var path = "M{@x(first.day).to_fixed(2)} {@y(0).to_fixed(1)}", level = 0
  for entry in entries {
    // Leave that expires can still be used on its last day, so the line drops after that.
    during = entry.balance + entry.expired
    if during != level { path.add(@step_to(entry.day, during)) }
    if entry.expired > 0 { path.add(@step_to(entry.day + 1, entry.balance)) }
    level = entry.balance
  }

  path + @step_to(first.day + entries.size, 0)
}

fn Scale.step_to(self, day: Day, balance: Halves) -> Text {
  " H{@x(day).to_fixed(2)} V{@y(balance).to_fixed(1)}"
}
