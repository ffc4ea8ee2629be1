// The dialog for extra days, such as time off in lieu. Each change is saved as it's made.
import icons { Icon }
import time { Date }
import widgets/dialog
import ./allowance { Extra }
import ./dates { date_of }
import ./planner
import ./terms { Days }
import ./words

pub view ExtrasDialog(on.close) {
  <dialog.Dialog class="wide-dialog" aria-label="Your extra days" on.close={on.close()}>
    <div class="stack">
      <h2>"Your extra days"</h2>
      <p class="muted">
        "Add time off in lieu, a floating holiday or a bonus. Each joins your vacation balance "
        "with a deadline of its own, and whatever expires soonest is spent first."
      </p>
      <ExtraForm/>
      <ul class="list extras" tabindex="-1">
        for index, extra in planner.plan.extras key index { <ExtraRow extra={extra}/> }
      </ul>
      <div class="row"><button class="end" on.click={on.close()}>"Close"</button></div>
    </div>
  </dialog.Dialog>
}

view ExtraRow(extra: Extra) {
  fn remove() {
    planner.update(plan => if plan.extras.find(extra) is some(index) {
      _ = plan.extras.remove(index)
    })
  }

  <li>
    <div>
      "{extra.name}: {words.amount(extra.amount)}"
      <small>
        "From {words.date_and_year(extra.from)}, use by {words.date_and_year(extra.use_by)}"
      </small>
    </div>
    <button
      class="ghost icon"
      aria-label="Remove {extra.name}"
      data-single-press=""
      on.click={remove()}
    >
      <Icon name={icons.x}/>
    </button>
  </li>
}

view ExtraForm() {
  var name = ""
  var days: Days? = none
  var from: Date? = date_of(planner.counted.nearest(planner.today))
  var use_by: Date? = date_of(planner.counted.last)
  var mistake = ""

  fn add() {
    extra = terms.extra(@name, @days, @from, @use_by) catch e {
      @mistake = e.message
      return
    }

    planner.update(plan => plan.extras.push(extra))
    (@name, @days) = ("", none)
  }

  <form on.submit={add()} on.input={@mistake = ""}>
    <div class="fields">
      <label>"What for" <input placeholder="Time in lieu" value={edit @name}/></label>
      <label>"Days" <input inputmode="decimal" value={edit @days}/></label>
      <label>"Yours from" <input type="date" value={edit @from}/></label>
      <label>"Use by" <input type="date" value={edit @use_by}/></label>
    </div>
    if not @mistake.is_empty() { <p class="alert danger" role="alert">{@mistake}</p> }
    <div class="row"><button class="primary">"Add days"</button></div>
  </form>
}
