// The dialog for public holidays and her own. Each change is saved as it's made.
import icons { Icon }
import time { Date }
import widgets/dialog
import ./calendar { Part }
import ./dates { calendar_year_of }
import ./holidays { OwnHoliday }
import ./planner
import ./regions { PublicHoliday, Region }
import ./terms
import ./words

live chosen = planner.plan.holidays
live public = @chosen.public_during(planner.plan.week, planner.days)

pub view HolidayDialog(on.close) {
  <dialog.Dialog class="wide-dialog" aria-label="Your holidays" on.close={on.close()}>
    <div class="stack">
      <h2>"Your holidays in {planner.title}"</h2>
      <div class="fields">
        <RegionField region={@chosen.region} on.choose={set_region(value)}/>
        if @chosen.region is not none {
          <small>"Untick any that you have to work. That holds for every year."</small>
        }
      </div>
      <div class="public">
        for holiday in @public key "{holiday.name} {holiday.day}" {
          <PublicRow holiday={holiday}/>
        }
      </div>
      <OwnHolidayForm/>
      <ul class="list own" tabindex="-1">
        for index, holiday in @chosen.own key index { <OwnRow holiday={holiday}/> }
      </ul>
      <div class="row"><button class="end" on.click={on.close()}>"Close"</button></div>
    </div>
  </dialog.Dialog>
}

fn set_region(region: Region?) { planner.update(plan => plan.holidays.region = region) }

pub view RegionField(region: Region?, on.choose: Region?) {
  <label>
    "Public holidays of"
    <select value={region} on.change={on.choose(value)}>
      <option value="">"Nowhere: I'll add my own"</option>
      for choice in Region.all { <option value={choice.name}>{choice.label}</option> }
    </select>
  </label>
}

view PublicRow(holiday: PublicHoliday) {
  fn set_given(is_given: Bool) {
    planner.update(plan => {
      plan.holidays.worked.retain(name => name != holiday.name)
      if not is_given { plan.holidays.worked.push(holiday.name) }
    })
  }

  <label>
    <input
      type="checkbox"
      checked={not @chosen.worked.has(holiday.name)}
      on.change={set_given(checked)}
    />
    <span>"{holiday.label()} " <small class="muted">{words.short_date(holiday.day)}</small></span>
  </label>
}

view OwnRow(holiday: OwnHoliday) {
  live years = if holiday.is_yearly { "every year" } else { "{calendar_year_of(holiday.day)}" }

  <li>
    <div>
      {holiday.name}
      <small>"{words.short_date(holiday.day)}, {@years} · {holiday.part.label}"</small>
    </div>
    <button
      class="ghost icon"
      aria-label="Remove {holiday.name}"
      data-single-press=""
      on.click={planner.update(plan => plan.holidays.own.retain(other => other != holiday))}
    >
      <Icon name={icons.x}/>
    </button>
  </li>
}

view OwnHolidayForm() {
  var name = ""
  var date: Date? = none
  var part = Part.whole
  var is_yearly = false
  var mistake = ""

  fn add() {
    day = terms.plan_day(@date) catch e {
      @mistake = e.message
      return
    }

    holiday = OwnHoliday {
      name: terms.name_or(@name, "Holiday"),
      day,
      part: @part,
      is_yearly: @is_yearly,
    }

    planner.update(plan => if not plan.holidays.own.has(holiday) {
      plan.holidays.own.push(holiday)
    })

    (@name, @date) = ("", none)
  }

  <form on.submit={add()} on.input={@mistake = ""}>
    <fieldset class="fields">
      <legend>"Local and company holidays"</legend>
      <label>"Name" <input placeholder="Christmas Eve" value={edit @name}/></label>
      <label>"Date" <input type="date" value={edit @date}/></label>
      <label>
        "Time off"
        <select value={edit @part}>
          for choice in [Part.whole, Part.morning, Part.afternoon] {
            <option value={choice.name}>{choice.label}</option>
          }
        </select>
      </label>
    </fieldset>
    if not @mistake.is_empty() { <p class="alert danger" role="alert">{@mistake}</p> }
    <div class="row">
      <button class="primary">"Add holiday"</button>
      <label><input type="checkbox" checked={edit @is_yearly}/>"Every year"</label>
    </div>
  </form>
}
