// The bridges on offer, and the one that she's thinking about.
import widgets/toasts
import ./bridges { Bridge, Order, Search }
import ./dates { Span }
import ./planner
import ./words

pub var max_days = 4
pub var order = Order.value

pub fn set_max_days(days: Int) { @max_days = days }
pub fn set_order(order: Order) { @order = order }

// It's too late to ask for today.
pub live search = Search {
  within: Span { first: max(planner.days.first, planner.today + 1), last: planner.days.last },
  max_cost: 2 * @max_days,
  order: @order,
}

pub live offered = bridges.suggest(planner.outlook, @search)

var pointed: Span? = none
pub live considered: Bridge? = @offered.first_where(bridge => bridge.leave == @pointed)

pub fn consider(leave: Span?) { @pointed = leave }

pub fn accept(bridge: Bridge) {
  var is_booked = false
  planner.update(plan => is_booked = bridges.book(edit plan, bridge.leave))
  @pointed = none
  if is_booked {
    toasts.show("You're off {words.range(bridge.whole)}.", kind: :success)
  } else {
    toasts.show("Your plan has changed, and that bridge would now overdraw it.", kind: :warning)
  }
}
