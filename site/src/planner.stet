// The saved plan, and the year that's on show.
import locale
import storage
import extra/undo
import ./dates { Day, Span, plan_days, year_of }
import ./example { example_plan }
import ./plan { Plan }
import ./words

fn local_today() -> Day {
  (locale.local_date(Clock.now()) else panic("the clock has no date")).day_number()
}

// A clock can be far out, as when its battery has run down.
pub fn nearest_to_today() -> Day { plan_days.nearest(local_today()) }

pub var today = local_today()

// The page may be left open overnight.
task follow_the_date {
  loop {
    await sleep(1m)
    @today = local_today()
  }
}

var example = example_plan(year_of(nearest_to_today()), locale.zone_name() else "")
live saved = storage.slot("year-of-days-off", @example, on.outside_change: @history.clear())
pub live plan = @saved.value
pub live is_unreadable = @saved.is_unreadable

var history = undo.History<Plan>.new()
pub live can_undo = @history.can_undo()
pub live can_redo = @history.can_redo()

// Changes the plan, as one step that Undo can take back. If `change` fails, nothing is saved.
pub fn update<E>(change: fn(edit Plan) fails E) fails E {
  save(plan => @history.change(edit plan, change))
}

pub fn undo_change() {
  save(plan => { _ = @history.undo(edit plan) })
}

pub fn redo_change() {
  save(plan => { _ = @history.redo(edit plan) })
}

fn save<E>(change: fn(edit Plan) fails E) fails E {
  @saved.read_again()
  var changed = copy @plan
  change(edit changed)
  if changed != @plan { @saved.set(changed) }
}

live years = @plan.allowance.years
var chosen_year = @years.year_of(nearest_to_today())
pub live year = max(@chosen_year, @plan.first_year())
pub live days = @years.span(@year)
pub live months = List.filled_by(12, i => @years.month_at(@year, i + 1))
pub live title = words.years(@days)

// The days of this year on which the balance is counted, which are the ones that she can paint.
pub live counted = Span {
  first: max(@days.first, @plan.allowance.start),
  last: min(@days.last, plan_days.last),
}

pub live outlook = @plan.outlook(@year)

pub fn show_year(year: Int) { @chosen_year = year }

// The form, Undo, a backup and another tab can all change the starting month.
task return_to_today {
  restart on @years

  show_year(@years.year_of(nearest_to_today()))
}
