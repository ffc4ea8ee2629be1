// The saved plan, and the year that's on show.
import locale
import storage
import extra/undo
import ./dates { Day, Span, year_of, year_span }
import ./example { example_plan }
import ./plan { Plan }

fn local_today() -> Day {
  (locale.local_date(Clock.now()) else panic("the clock has no date")).day_number()
}

// A clock can be far out, as when its battery has run down.
fn opening_year() -> Int {
  year_of(local_today()).clamp(dates.first_year, dates.last_year)
}

pub var today = local_today()

// The page may be left open overnight.
task follow_the_date {
  loop {
    await sleep(1m)
    @today = local_today()
  }
}

var example = example_plan(opening_year(), locale.zone_name() else "")
live saved = storage.slot("year-of-days-off", @example, on.outside_change: @history.clear())
pub live plan = @saved.value
pub live is_unreadable = @saved.is_unreadable

var history = undo.History<Plan>.new()
pub live can_undo = @history.can_undo()
pub live can_redo = @history.can_redo()

// Changes the plan, as one step that Undo can take back.
pub fn update(change: fn(edit Plan)) { save(plan => @history.change(edit plan, change)) }

pub fn undo_change() {
  save(plan => { _ = @history.undo(edit plan) })
}

pub fn redo_change() {
  save(plan => { _ = @history.redo(edit plan) })
}

fn save(change: fn(edit Plan)) {
  @saved.read_again()
  var changed = copy @plan
  change(edit changed)
  if changed != @plan { @saved.set(changed) }
}

var chosen_year = opening_year()
pub live year = max(@chosen_year, @plan.first_year())
pub live days = year_span(@year)

// The days of this year on which the balance is counted, which are the ones that she can paint.
pub live counted = Span { first: max(@days.first, @plan.allowance.start), last: @days.last }

pub live outlook = @plan.outlook(@year)

pub fn show_year(year: Int) { @chosen_year = year }
