// The leave that's in hand at one moment, and the order in which it's spent.
import ./calendar { Halves }
import ./dates { Day }

// `expiries` has an item for each half day in hand, which is the last day that it can be used on.
pub type Wallet { pub readonly expiries: List<Day>, pub readonly owed: Halves }
  claim every later in 0..@expiries.size {
    every earlier in 0..later { @expiries[earlier] <= @expiries[later] }
  }
  // She's never in debt while she has days in hand.
  claim @owed == 0 or (@owed > 0 and @expiries.is_empty())

pub fn Wallet.new() -> Wallet { Wallet { expiries: [], owed: 0 } }

pub fn Wallet.balance(self) -> Halves { @expiries.size - @owed }

// How many of these half days can still be used after `date`.
pub spec fn lasting(expiries: [Day], date: Day) -> Halves {
  expiries.count(expiry => expiry > date)
}

// Takes in the half days that arrive, and then pays `cost` and any debt. Returns those it spent.
pub fn Wallet.settle(edit self, arriving: [Day], cost: Halves) -> List<Day> {
  require cost >= 0
  claim @balance() == old @balance() + arriving.size - cost

  // Each half day is either spent or kept, and its date doesn't change.
  claim is_permutation(result + @expiries, old @expiries + arriving)

  // The days that expire soonest are spent first.
  claim every spent in result {
    every kept in @expiries { spent <= kept }
  }

  // So those that last past any date are touched only when there's nothing else left.
  claim every date: Day {
    lasting(@expiries, date)
      == min(@expiries.size, lasting(old @expiries, date) + lasting(arriving, date))
  }

  var pool = @expiries + arriving
  if not arriving.is_empty() { pool.sort() }
  due = @owed + cost
  paid = min(due, pool.size)
  @owed = due - paid
  @expiries = pool[paid..]
  pool[..paid]
}

// Drops the half days that can't be used after `day`, and returns how many there were.
pub fn Wallet.expire(edit self, day: Day) -> Halves {
  claim result >= 0 and @balance() == old @balance() - result
  claim @expiries == (old @expiries)[result..]

  // Nothing is lost before its time, and nothing outlasts it.
  claim every lost in (old @expiries)[..result] { lost <= day }
  claim every kept in @expiries { kept > day }
  claim every date: Day {
    lasting(@expiries, date) == lasting(old @expiries, max(date, day))
  }

  lost = @expiries.find_where(expiry => expiry > day) else @expiries.size
  @expiries.remove_range(0, lost)
  lost
}

test "days that arrive later but expire sooner are spent first" {
  var wallet = Wallet()
  expect wallet.settle([90, 90], 0) == []
  expect wallet.settle([30, 20], 3) == [20, 30, 90]
  expect wallet.expire(89) == 0 and wallet.expire(90) == 1
}

test "a debt is paid from the next days to arrive" {
  var wallet = Wallet()
  expect wallet.settle([50], 2) == [50] and wallet.balance() == -1
  expect wallet.settle([90, 70], 0) == [70] and wallet.expiries == [90]
}
