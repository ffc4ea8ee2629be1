// The bridges on offer, and the one that she's thinking about.
import widgets/toasts
import ./bridges { Bridge, Order, Search }
import ./dates { Span }
import ./ledger
import ./planner
import ./take_bridges { Taken }
import ./words

pub var max_days = 4
pub var order = Order.value

pub fn set_max_days(days: Int) { @max_days = days }
pub fn set_order(order: Order) { @order = order }

// It's too late to ask for today.
pub live search = Search {
  within: Span { first: max(planner.days.first, planner.today + 1), last: planner.days.last },
  max_cost: 2 * @max_days,
  order: @order,
}

pub live offered = bridges.suggest(planner.outlook, @search)

var pointed: Span? = none
pub live considered: Bridge? = @offered.first_where(bridge => bridge.leave == @pointed)

pub fn consider(leave: Span?) { @pointed = leave }

pub fn accept(bridge: Bridge) {
  var is_booked = false
  planner.update(plan => is_booked = take_bridges.book(edit plan, bridge.leave))
  @pointed = none
  if is_booked {
    toasts.show("You're off {words.range(bridge.whole)}.", kind: :success)
  } else {
    toasts.show(
      "Your plan has changed, and your balance no longer covers that bridge.",
      kind: :warning,
    )
  }
}

pub live may_accept_all = @offered.size >= 2

pub fn accept_all() {
  listed = @offered
  var taken = Taken {}
  planner.update(plan => taken = take_bridges.book_all(edit plan, listed))
  @pointed = none
  if taken.leaves.is_empty() {
    return toasts.show("Your plan has changed, so no bridge was taken.", kind: :warning)
  }

  (count, price) = describe(taken)
  toasts.show("Took {count} for {price}.", kind: :success)
}

live at_risk = ledger.within(planner.outlook.entries, @search.within).sum(entry => entry.expired)
pub live may_rescue = @at_risk > 0 and not @offered.is_empty()

pub fn rescue() {
  wanted = @search
  var taken = Taken {}
  planner.update(plan => taken = take_bridges.rescue(edit plan, wanted))
  if taken.leaves.is_empty() {
    return toasts.show("No bridge fits just the days that would expire. Paint those by hand.")
  }

  (count, price) = describe(taken)
  toasts.show("Rescued {price} with {count}.", kind: :success)
}

// As in "2 bridges" and "5 days".
fn describe(taken: Taken) -> (Text, Text) {
  (taken.leaves.size.with_noun("bridge", "bridges"), words.amount(taken.cost))
}
