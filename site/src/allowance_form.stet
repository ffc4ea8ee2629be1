// The dialog for her working week and her allowance. Nothing changes until she saves it.
import widgets/dialog
import ./allowance { Allowance }
import ./allowance_fields {
  CarryoverFields, EarningFields, LeaveYearFields, OpeningFields, RecountFields, WeekFields,
}
import ./calendar { Week }
import ./dates { date_of, plan_days }
import ./holiday_dialog { RegionField }
import ./plan { Plan }
import ./planner
import ./recount { Answers }
import ./regions { Region }
import ./terms { Mistake, Terms }

// The example's days from last year are made up, and she could easily keep them by mistake.
fn first_draft(plan: Plan) -> Terms {
  var draft = Terms(plan.allowance)
  if plan.is_example { draft.from_last_year = 0 }
  draft
}

// The choices that saving replaces. The form has her country only while the plan is the example.
fn choices(plan: Plan) -> (Week, Allowance, Region?) {
  (plan.week, plan.allowance, if plan.is_example { plan.holidays.region } else { none })
}

pub view AllowanceForm(on.close) {
  var week = planner.plan.week
  var region = planner.plan.holidays.region
  var draft = first_draft(planner.plan)
  var answers = Answers()
  var erases_leave = planner.plan.is_example
  var has_edited_start = false
  var mistake = ""

  // What she knows that saving will replace.
  var replaced = choices(planner.plan)

  // The form's figures are for the start that it opened with, which another tab may since have
  // moved.
  var opened = planner.plan
  live is_moved =
    recount.moves_start(@opened, @draft.start) or recount.moves_start(planner.plan, @draft.start)

  // The example's start is made up, so it follows her leave year until she enters her own.
  fn suggest_start() {
    if not planner.plan.is_example or @has_edited_start { return }
    year = @draft.years.year_of(planner.nearest_to_today())
    @draft.start = date_of(plan_days.nearest(@draft.years.span(year).first))
  }

  fn read_draft() -> Allowance {
    if @is_moved { recount.fresh_allowance(@draft) } else { @draft.allowance() }
  }

  fn save() {
    if @week.all(part => part == :neither) {
      @mistake = "Choose at least one working day."
      return
    }

    entered = read_draft() catch e {
      @mistake = e.message
      return
    }

    @mistake = ""
    planner.update(plan => apply(edit plan, entered) catch e { @mistake = e.message })
    if @mistake.is_empty() { on.close() }
  }

  fn apply(edit plan: Plan, entered: Allowance) {
    if choices(plan) != @replaced {
      @replaced = choices(plan)
      fail Mistake {
        message: "These have been changed in another tab. Save again to replace them, or cancel to keep them.",
      }
    }

    recount.set_allowance(edit plan, entered, @answers)
    if plan.is_example { plan.holidays.region = @region }
    if plan.is_example and @erases_leave { plan.bookings = Map() }
    plan.is_example = false
    plan.week = @week
  }

  <dialog.AlertDialog
    class="wide-dialog"
    aria-label="Your week and allowance"
    on.close={on.close()}
  >
    <form on.submit={save()} on.input={@mistake = ""}>
      <h2>"Your week and allowance"</h2>
      if planner.plan.is_example {
        <fieldset class="fields">
          <legend>"Your country"</legend>
          <RegionField region={@region} on.choose={@region = value}/>
        </fieldset>
      }
      <WeekFields week={edit @week}/>
      <LeaveYearFields years={edit @draft.years} on.choose={suggest_start()}/>
      <EarningFields draft={edit @draft}/>
      <CarryoverFields draft={edit @draft}/>
      <OpeningFields
        draft={edit @draft}
        is_moved={@is_moved}
        on.edit_start={@has_edited_start = true}
      />
      if @draft.start is some(start) {
        <RecountFields
          start={start.day_number()}
          answers={edit @answers}
          on.mistake={@mistake = value}
        />
      }
      if planner.plan.is_example {
        <label>
          <input type="checkbox" checked={edit @erases_leave}/>
          "Erase the leave that's painted on the example"
        </label>
      }
      if not @mistake.is_empty() { <p class="alert danger" role="alert">{@mistake}</p> }
      <footer>
        <button type="button" on.click={on.close()}>"Cancel"</button>
        <button class="primary">"Save"</button>
      </footer>
    </form>
  </dialog.AlertDialog>
}
