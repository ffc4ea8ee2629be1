// The saved plan, and the leave year that's on show.
import locale
import storage
import extra/undo
import ./dates { Day, Span, calendar_year_of, plan_days }
import ./example { example_plan }
import ./plan { Plan }
import ./words

fn local_today() -> Day {
  (locale.local_date(Clock.now()) else panic("the clock has no date")).day_number()
}

// A clock can be far out, as when its battery has run down.
pub fn nearest_to_today() -> Day { plan_days.nearest(local_today()) }

pub var today = local_today()

// The page may be left open overnight.
task follow_the_date {
  loop {
    await sleep(1m)
    @today = local_today()
  }
}

var example = example_plan(calendar_year_of(nearest_to_today()), locale.zone_name() else "")
live saved = storage.slot("year-of-days-off", @example, on.outside_change: @history.clear())
pub live plan = @saved.value
pub live is_unreadable = @saved.is_unreadable

var history = undo.History<Plan>.new()
pub live can_undo = @history.can_undo()
pub live can_redo = @history.can_redo()

// Changes the plan, as one step that Undo can take back. If `change` fails, nothing is saved.
pub fn update<E>(change: fn(edit Plan) fails E) fails E {
  save(plan => @history.change(edit plan, change))
}

pub fn undo_change() {
  save(plan => { _ = @history.undo(edit plan) })
}

pub fn redo_change() {
  save(plan => { _ = @history.redo(edit plan) })
}

fn save<E>(change: fn(edit Plan) fails E) fails E {
  @saved.read_again()
  var changed = copy @plan
  change(edit changed)
  if changed != @plan { @saved.set(changed) }
}

live leave_years = @plan.allowance.years
var chosen_leave_year = @leave_years.leave_year_of(nearest_to_today())
pub live leave_year = max(@chosen_leave_year, @plan.first_leave_year())
pub live days = @leave_years.span(@leave_year)
pub live months = List.filled_by(12, i => @leave_years.month_at(@leave_year, i + 1))
pub live title = words.leave_year_title(@days)

// The days on show on which the balance is counted, which are the ones that she can paint.
pub live counted = Span {
  first: max(@days.first, @plan.allowance.start),
  last: min(@days.last, plan_days.last),
}

pub live outlook = @plan.outlook(@leave_year)

pub fn show_leave_year(chosen: Int) { @chosen_leave_year = chosen }

// The form, Undo, a backup and another tab can all change the starting month.
task return_to_today {
  restart on @leave_years

  show_leave_year(@leave_years.leave_year_of(nearest_to_today()))
}
