// The wall calendar, with a row for each month and the weekdays lined up in columns.
import ./bridge_list { BridgeButton }
import ./bridges { Bridge }
import ./calendar { Use }
import ./dates { Day, Span, calendar_year_of, date_of, weekday_of }
import ./painter
import ./planner
import ./suggestions
import ./sweep_area { SweepArea }
import ./words

// A month of 31 days that starts on a Sunday needs this many.
const columns = 37

live breaks = painter.preview.breaks(planner.counted)

pub view YearView() {
  <SweepArea class="year">
    <div class="month heading" id="weekdays" aria-hidden="true">
      <div class="days">
        for column in 0..columns {
          <span>{words.weekday_names[column % 7].first_bytes(1)}</span>
        }
      </div>
      <span class="left">"Left"</span>
    </div>
    for row, span in planner.months key row { <Month span={span}/> }
  </SweepArea>
}

// A leave year that spans two calendar years says where each begins.
fn shows_calendar_year(month: Span) -> Bool {
  calendar_year_of(planner.days.first) != calendar_year_of(planner.days.last)
    and (month.first == planner.days.first or date_of(month.first).month == 1)
}

view Month(span: Span) {
  month = date_of(span.first).month
  year = if shows_calendar_year(span) { " {calendar_year_of(span.first)}" } else { "" }

  <div class="month" role="group" aria-label="{words.month_name(month)}{year}">
    <h3>{words.short_month(month)}<small>{year}</small></h3>
    <div class="days" id="month-{month}">
      for name in words.weekday_names {
        <span class="weekday" aria-hidden="true">{name.first_bytes(1)}</span>
      }
      for _blank in 0..weekday_of(span.first) { <span></span> }
      for day in span.first..=span.last { <DayCell day={day}/> }
      for bridge in suggestions.offered key bridge.leave.first {
        if bridge.whole.overlaps(span) { <Arch bridge={bridge} month={span}/> }
      }
    </div>
    if painter.preview.balance(span.last) is some(balance) {
      <span class="left" class.overdrawn={balance < 0}>{words.number(balance)}</span>
    }
  </div>
}

// The part of a bridge's arch that's over one month.
view Arch(bridge: Bridge, month: Span) {
  live first_column = 1 + weekday_of(month.first)

  <div
    class="arch"
    on.pointerdown={event.stop_propagation()}
    class.continued={bridge.whole.first < month.first}
    class.continues={bridge.whole.last > month.last}
    style.grid-column-start="{@first_column + month.nearest(bridge.whole.first) - month.first}"
    style.grid-column-end="{@first_column + month.nearest(bridge.whole.last) - month.first + 1}"
  >
    if month.has(bridge.leave.first) {
      <BridgeButton
        bridge={bridge}
        class="plain keystone"
        tabindex="-1"
        aria-label="Take {words.range(bridge.whole)} off for {words.amount(bridge.cost)}"
      >
        "{bridge.whole.length()} for {words.number(bridge.cost)}"
      </BridgeButton>
    }
  </div>
}

fn color_name(use: Use) -> Literal {
  match use {
    :rest => "rest"
    :holiday => "holiday"
    :work => "work"
    :leave(kind) => kind.name
  }
}

view DayCell(day: Day) {
  live agenda = painter.preview.calendar.agenda(day)
  live entry = painter.preview.entry(day)

  <button
    id="day-{day}"
    class="plain day am-{color_name(@agenda.morning)} pm-{color_name(@agenda.afternoon)}"
    class.named={painter.preview.calendar.holidays.has(day)}
    class.overdrawn={@entry is some(entry) and entry.spent > 0 and entry.balance < 0}
    class.in-break={@breaks.any(span => span.has(day))}
    class.suggested={
      not planner.outlook.calendar.agenda(day).is_off()
        and suggestions.offered.any(bridge => bridge.leave.has(day))
    }
    class.expiry={(@entry?.expired else 0) > 0}
    aria-label={words.describe_day(painter.preview.calendar, day)}
    aria-current={if day == planner.today { "date" } else { "false" }}
    disabled={not planner.counted.has(day)}
    tabindex={if day == sweep_area.cursor { 0 } else { -1 }}
    on.click={if event.click_count == 0 { sweep_area.activate(day) }}
    on.focus={sweep_area.focus(day)}
    on.blur={sweep_area.blur(day)}
  >
    "{date_of(day).day}"
  </button>
}
