// The brush, and the sweep that's under way. Nothing is saved until a sweep is finished.
import ./calendar { Brush, Kind, Part }
import ./dates { Day, Span }
import ./planner
import ./suggestions

pub var brush = Brush {}

pub fn choose_kind(kind: Kind?) { @brush.kind = kind }
pub fn choose_part(part: Part) { @brush.part = part }

data Sweep { anchor: Day, tip: Day }

var sweep: Sweep? = none
pub live swept: Span? = @sweep.map(sweep => Span.between(sweep.anchor, sweep.tip))

// The plan as it would be if she let go now, or took the bridge that she's pointing at.
pub live preview = if @swept is some(span) {
  planner.outlook.with_sweep(span, @brush)
} else if suggestions.considered is some(bridge) {
  planner.outlook.with_vacation(bridge.leave)
} else {
  planner.outlook
}

// The day that the pointer or the keyboard's focus is on.
pub var pointed: Day? = none

pub fn point_at(day: Day?) { @pointed = day }

pub fn begin(day: Day) { @sweep = Sweep { anchor: day, tip: day } }

pub fn extend(day: Day) {
  if edit @sweep is some(sweep) { sweep.tip = planner.counted.nearest(day) }
}

pub fn cancel() { @sweep = none }

pub fn finish() {
  span = @swept else return
  used = @brush
  cancel()
  planner.update(plan => plan.sweep(span, used))
}

// A button that's let go in another window is never reported.
task cancel_on_leaving {
  loop {
    await Window.wait_for(["blur"])
    cancel()
  }
}

// Undo can change the year on show in the middle of a sweep.
task cancel_on_another_year {
  restart on planner.days

  cancel()
}
