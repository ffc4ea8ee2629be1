// The suggested bridges, as cards beside the calendar.
import icons { Icon }
import ./bridges { Bridge, Order }
import ./calendar { Agenda }
import ./planner
import ./suggestions
import ./words

pub view BridgeList() {
  <div class="search">
    <label>
      "Spend up to {words.amount(2 * suggestions.max_days)}"
      <input
        type="range"
        aria-label="Most days to spend on a bridge"
        min="1"
        max="10"
        value={suggestions.max_days}
        on.input={suggestions.set_max_days(value)}
      />
    </label>
    <div class="segmented" role="group" aria-label="Order">
      for order in Order.all {
        <button
          class="small"
          aria-pressed={suggestions.order == order}
          on.click={suggestions.set_order(order)}
        >
          {order.label}
        </button>
      }
    </div>
  </div>
  if suggestions.may_rescue {
    <button class="primary" data-single-press="" on.click={suggestions.rescue()}>
      <Icon name={icons.wand_sparkles}/>"Spend my expiring days on bridges"
    </button>
  }
  if suggestions.may_accept_all { <TakeAll/> }
  <ul id="bridges" class="bridges" tabindex="-1">
    for bridge in suggestions.offered key bridge.leave.first { <Card bridge={bridge}/> }
  </ul>
  if suggestions.offered.is_empty() { <p class="empty">{why_none()}</p> }
}

view TakeAll() {
  fn press(event: PointerEvent) {
    // This button may be about to go. The focus isn't put on a card, which would preview a bridge.
    if event.click_count == 0 { Window.focus("bridges") }
    suggestions.accept_all()
  }

  <button data-single-press="" on.click={press(event)}>"Take all"</button>
}

fn why_none() -> Text {
  ahead = suggestions.search.within
  if ahead.length() <= 0 {
    return "This year is over. Look for bridges in the next one."
  }

  if bridges.any_exists(planner.outlook, suggestions.search) {
    if bridges.any_deepens_debt(planner.outlook, suggestions.search) {
      return "Your plan is overdrawn. Erase some vacation to make room for a bridge."
    }

    return "No bridge of this size fits your balance."
  }

  if planner.outlook.calendar.total(ahead, agenda => agenda.count(:holiday)) == 0 {
    return "A bridge needs a holiday on a working day, and the rest of this year has none."
  }

  "The rest of this year has no bridge for as little as {words.amount(suggestions.search.max_cost)}."
}

// Previews a bridge while it's pointed at, and books it when it's pressed.
pub view BridgeButton(bridge: Bridge, children: view(), ...button) {
  <button
    on.pointermove={suggestions.consider(bridge.leave)}
    on.pointerleave={suggestions.consider(none)}
    on.focus={suggestions.consider(bridge.leave)}
    on.blur={suggestions.consider(none)}
    data-single-press=""
    on.click={suggestions.accept(bridge)}
    ...
  >
    children()
  </button>
}

view Card(bridge: Bridge) {
  live calendar = planner.outlook.calendar
  live occasions = bridge.holidays.filter_map(day => @calendar.holidays.get(day)?.name)
  live more = if bridge.booked > 0 { " more" } else { "" }

  <li>
    <BridgeButton bridge={bridge} class="plain bridge">
      <strong>"{bridge.whole.length()} days off for {words.number(bridge.cost)}{@more}"</strong>
      <span class="accept">"Take it"</span>
      <small>"{words.range(bridge.whole)} · {@occasions.join(", ")}"</small>
      <span class="strip" aria-hidden="true">
        for day in bridge.whole.days() { <span class={strip_color(@calendar.agenda(day))}></span> }
      </span>
    </BridgeButton>
  </li>
}

fn strip_color(agenda: Agenda) -> Literal {
  if not agenda.is_off() { return "to-take" }
  if agenda.leave() > 0 { return "taken" }
  if agenda.count(:holiday) > 0 { "holiday" } else { "rest" }
}
