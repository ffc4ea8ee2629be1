// The brushes above the calendar, and the line below it that says what she's pointing at.
import icons { Icon }
import ./calendar { Kind, Part }
import ./dates { Day, Span }
import ./painter
import ./planner
import ./suggestions
import ./words

pub view Toolbar() {
  <div class="toolbar">
    <div class="segmented kinds" role="group" aria-label="Kind of leave">
      for kind in Kind.all {
        <button aria-pressed={painter.brush.kind == kind} on.click={painter.choose_kind(kind)}>
          <span class="swatch {kind.name}"></span>
          {kind.label}
        </button>
      }
      <button aria-pressed={painter.brush.kind is none} on.click={painter.choose_kind(none)}>
        <Icon name={icons.eraser}/>
        "Erase"
      </button>
    </div>
    <div class="segmented" role="group" aria-label="Part of the day">
      for part in [Part.whole, Part.morning, Part.afternoon] {
        <button aria-pressed={painter.brush.part == part} on.click={painter.choose_part(part)}>
          {part.label}
        </button>
      }
    </div>
    <div class="history">
      <button
        class="ghost icon"
        aria-label="Undo"
        data-tip="Undo"
        disabled={not planner.can_undo}
        on.click={planner.undo_change()}
      >
        <Icon name={icons.undo_2}/>
      </button>
      <button
        class="ghost icon"
        aria-label="Redo"
        data-tip="Redo"
        disabled={not planner.can_redo}
        on.click={planner.redo_change()}
      >
        <Icon name={icons.redo_2}/>
      </button>
    </div>
  </div>
}

pub view Readout() {
  <p id="readout">
    if painter.swept is some(span) {
      <strong>{describe_sweep(span)}</strong>
    } else if suggestions.considered is some(bridge) {
      <strong>
        "Preview: take {words.range(bridge.leave)}, and be off {words.range(bridge.whole)}"
      </strong>
    } else if painter.pointed is some(day) {
      {describe_balance(day)}
    } else {
      <span class="muted">"Drag across days to paint them. Drag over them again to erase."</span>
    }
  </p>
}

fn describe_sweep(span: Span) -> Text {
  (before, after) = (planner.outlook.calendar, painter.preview.calendar)
  cost = span.days().sum(day => after.cost(day) - before.cost(day))
  price = if cost < 0 { "gives back {words.amount(-cost)}" } else { "costs {words.amount(cost)}" }
  if span.days().any(day => not after.agenda(day).is_off()) { return "{words.range(span)} {price}" }
  "{words.range(span)} {price}, for {painter.preview.break_around(span).length()} off in a row"
}

fn describe_balance(day: Day) -> Text {
  described = words.describe_day(planner.outlook.calendar, day)
  entry = planner.outlook.entry(day) else return described
  loss = if entry.expired > 0 {
    " after losing {words.number(entry.expired)} to expiry"
  } else {
    ""
  }

  "{described} · {words.amount(entry.balance)} left{loss}"
}
