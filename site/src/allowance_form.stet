// The dialog for her working week and her allowance. Nothing changes until she saves it.
import widgets/dialog
import ./allowance_draft { Draft }
import ./allowance_fields {
  CarryoverFields, EarningFields, LeaveYearFields, OpeningFields, RecountFields, WeekFields,
}
import ./make_it_mine
import ./planner

pub view AllowanceForm(on.close) {
  var draft = Draft(planner.plan)
  var mistake = ""
  live is_moved = @draft.moves_start(planner.plan)

  task follow_start {
    restart on @is_moved

    @draft.refill_figures(@is_moved)
  }

  fn save() {
    allowance = @draft.read(planner.plan)
    planner.update(plan => @draft.write(edit plan, allowance))
    on.close()
  }

  <dialog.AlertDialog
    class="wide-dialog"
    aria-label="Your week and allowance"
    on.close={on.close()}
  >
    <form on.submit={save() catch e { @mistake = e.message }} on.input={@mistake = ""}>
      <h2>"Your week and allowance"</h2>
      <make_it_mine.CountryFields draft={edit @draft}/>
      <WeekFields week={edit @draft.week}/>
      <LeaveYearFields
        years={edit @draft.terms.years}
        on.choose={make_it_mine.follow_leave_year(edit @draft)}
      />
      <EarningFields entered={edit @draft.terms}/>
      <CarryoverFields entered={edit @draft.terms}/>
      <OpeningFields
        entered={edit @draft.terms}
        is_moved={@is_moved}
        on.edited={@draft.note_edit(value)}
      />
      if @draft.terms.start is some(start) {
        <RecountFields
          start={start.day_number()}
          answers={edit @draft.answers}
          on.mistake={@mistake = value}
        />
      }
      <make_it_mine.EraseField draft={edit @draft}/>
      if not @mistake.is_empty() { <p class="alert danger" role="alert">{@mistake}</p> }
      <footer>
        <button type="button" on.click={on.close()}>"Cancel"</button>
        <button class="primary">"Save"</button>
      </footer>
    </form>
  </dialog.AlertDialog>
}
