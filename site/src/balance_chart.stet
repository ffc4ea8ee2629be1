// The running balance through the year, with what expires and what's overdrawn.
import ./chart_layout { Scale }
import ./dates { date_of }
import ./ledger { Entry }
import ./loss_labels { Spot, headroom, narrow_chart, wide_chart }
import ./painter
import ./planner
import ./words

live entries = ledger.within(painter.preview.entries, planner.days)

// The saved balance stays on show beside a preview, so that she can compare them.
live saved_entries = ledger.within(planner.outlook.entries, planner.days)
live scale = Scale(planner.days, @entries + @saved_entries)

fn losses(shown: [Entry]) -> List<Entry> { shown.filter(entry => entry.expired > 0) }

live narrow_labels = loss_labels.place(losses(@entries), @scale, narrow_chart)
live wide_labels = loss_labels.place(losses(@entries), @scale, wide_chart)

// This leaves out any preview, which mustn't move the card that she's pointing at.
fn room_above(chart_width: F64) -> F64 {
  headroom(
    loss_labels.place(losses(@saved_entries), Scale(planner.days, @saved_entries), chart_width)
  )
}

live narrow_room = room_above(narrow_chart)
pub live wide_room = room_above(wide_chart)

pub view BalanceChart() {
  <div
    class="chart"
    style.--narrow-room="{@narrow_room}px"
    style.--wide-room="{@wide_room}px"
    role="img"
    aria-label="The vacation balance through {planner.title}"
    on.pointermove={painter.point_at(@scale.day_at(event.x / event.width))}
    on.pointerleave={painter.point_at(none)}
  >
    for tick in @scale.ticks() {
      <div class="tick" style.top="{@scale.y(tick)}%"><span>{words.number(tick)}</span></div>
    }
    for month in planner.months key month.first {
      <span class="month-label" style.left="{@scale.x(month.first)}%">
        {words.short_month(date_of(month.first).month)}
      </span>
    }
    <Areas/>
    for i, entry in losses(@entries) {
      <Loss entry={entry} narrow={@narrow_labels[i]} wide={@wide_labels[i]}/>
    }
    if painter.pointed is some(day) and planner.days.has(day) {
      <div class="crosshair" style.left="{@scale.x(day)}%"></div>
    }
  </div>
}

view Areas() {
  live outline = @scale.outline(@entries)

  <svg viewBox="0 0 100 100" preserveAspectRatio="none">
    <clipPath id="above-zero">
      <rect x="-1" y="-5" width="102" height={@scale.y(0) + 5.0}/>
    </clipPath>
    <clipPath id="below-zero"><rect x="-1" y={@scale.y(0)} width="102" height="105"/></clipPath>
    if @saved_entries != @entries { <path class="saved" d={@scale.outline(@saved_entries)}/> }
    <path class="credit" d={@outline} clip-path="url(#above-zero)"/>
    <path class="debt" d={@outline} clip-path="url(#below-zero)"/>
  </svg>
}

// The style sheet chooses between the label's two spots, so that it's right on paper too.
view Loss(entry: Entry, narrow: Spot, wide: Spot) {
  <div
    class="marker"
    style.left="{@scale.x(entry.day + 1)}%"
    style.top="{@scale.y(entry.balance + entry.expired)}%"
    style.bottom="{100.0 - @scale.y(entry.balance)}%"
  ></div>
  <span
    class="loss"
    style.left="{@scale.x(entry.day + 1)}%"
    style.--narrow-shift="{narrow.shift}px"
    style.--narrow-top="{narrow.top}px"
    style.--wide-shift="{wide.shift}px"
    style.--wide-top="{wide.top}px"
  >
    {loss_labels.text(entry)}
  </span>
}
