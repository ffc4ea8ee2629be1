import ./calendar { Brush }
import ./samples { march }

fn in_march(first: Int, last: Int) -> Span { Span { first: march(first), last: march(last) } }

// Each grant is the day that it arrives, its size in half days, and the day that it expires.
fn week_with(vacation: Span, grants: [(Int, Size, Int)]) -> List<Entry> {
  arrivals =
    Map.of(grants, ((day, halves, expiry)) => (march(day), List.filled(halves, march(expiry))))
  entries(Calendar {}.painted(vacation, Brush {}), arrivals, in_march(1, 7))
}

fn balances(ledger: [Entry]) -> List<Int> { ledger.map(entry => entry.balance) }

test "leave can be used on the day that it arrives, and on the day that it expires" {
  expect balances(week_with(in_march(2, 3), [(2, 5, 3)])) == [0, 3, 0, 0, 0, 0, 0]
  expect balances(week_with(in_march(1, 1), [(2, 2, 3)])) == [-2, 0, 0, 0, 0, 0, 0]
  expect balances(week_with(in_march(4, 4), [(2, 2, 3)])) == [0, 2, 0, -2, -2, -2, -2]
}

test "nothing expires if vacation was taken in time to use it" {
  ledger = week_with(in_march(3, 3), [(1, 4, 31), (2, 2, 4)])
  expect balances(ledger) == [4, 6, 4, 4, 4, 4, 4]
}

test "a statement adds up its own days" {
  ledger = week_with(in_march(1, 3), [(1, 7, 4), (2, 3, 31), (6, 9, 31)])
  expect statement(ledger, in_march(2, 5))
    == Statement { opening: 5, earned: 3, spent: 4, expired: 1, closing: 3 }
  expect statement(ledger, in_march(8, 9)) is none
}

test "each overdraft is found, with its deepest point" {
  ledger = week_with(in_march(1, 5), [(3, 3, 31), (4, 5, 31)])
  expect balances(ledger) == [-2, -4, -3, 0, -2, -2, -2]
  expect overdrafts(ledger)
    == [Overdraft { span: in_march(1, 3), depth: 4 }, Overdraft { span: in_march(5, 7), depth: 2 }]
}
