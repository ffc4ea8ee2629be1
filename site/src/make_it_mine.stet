// What the allowance form has besides, while the plan is the example. It isn't a form of its own,
// since another tab can make the plan hers, or undo that, while she's filling it in.
import ./allowance_draft { Draft }
import ./holiday_dialog { RegionField }
import ./planner

live is_asking = planner.plan.is_example

pub view CountryFields(edit draft: Draft) {
  if not @is_asking { return }
  <fieldset class="fields">
    <legend>"Your country"</legend>
    <RegionField region={@draft.region} on.choose={@draft.region = value}/>
  </fieldset>
}

// The example's Count from is made up, so it follows the leave year that she chooses.
pub fn follow_leave_year(edit draft: Draft) {
  if @is_asking { draft.suggest_start(planner.nearest_to_today()) }
}

pub view EraseField(edit draft: Draft) {
  if not @is_asking { return }
  <label>
    <input type="checkbox" checked={edit @draft.erases_leave}/>
    "Erase the leave that's painted on the example"
  </label>
}
