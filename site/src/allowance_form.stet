// The dialog for her working week and her allowance. Nothing changes until she saves it.
import widgets/dialog
import ./allowance { Allowance, Period, Timing }
import ./calendar { Part, Week }
import ./dates { Day, date_of, plan_days }
import ./holiday_dialog { RegionField }
import ./leave_years { LeaveYears }
import ./plan { Plan }
import ./planner
import ./recount { Answers, Question }
import ./regions { Region }
import ./terms { Days, Mistake, Terms, Typed }
import ./words

// The example's days from last year are made up, and she could easily keep them by mistake.
fn first_draft(plan: Plan) -> Terms {
  var draft = Terms(plan.allowance)
  if plan.is_example { draft.from_last_year = 0 }
  draft
}

// The choices that saving replaces. The form has her country only while the plan is the example.
fn choices(plan: Plan) -> (Week, Allowance, Region?) {
  (plan.week, plan.allowance, if plan.is_example { plan.holidays.region } else { none })
}

pub view AllowanceForm(on.close) {
  var week = planner.plan.week
  var region = planner.plan.holidays.region
  var draft = first_draft(planner.plan)
  var answers = Answers()
  var erases_leave = planner.plan.is_example
  var has_edited_start = false
  var mistake = ""

  // What she knows that saving will replace.
  var replaced = choices(planner.plan)

  // The form's figures are for the start that it opened with, which another tab may since have
  // moved.
  var opened = planner.plan
  live is_moved =
    recount.moves_start(@opened, @draft.start) or recount.moves_start(planner.plan, @draft.start)

  // The example's start is made up, so it follows her leave year until she enters her own.
  fn suggest_start() {
    if not planner.plan.is_example or @has_edited_start { return }
    year = @draft.years.year_of(planner.nearest_to_today())
    @draft.start = date_of(plan_days.nearest(@draft.years.span(year).first))
  }

  fn read_draft() -> Allowance {
    if @is_moved { recount.fresh_allowance(@draft) } else { @draft.allowance() }
  }

  fn save() {
    if @week.all(part => part == :neither) {
      @mistake = "Choose at least one working day."
      return
    }

    entered = read_draft() catch e {
      @mistake = e.message
      return
    }

    @mistake = ""
    planner.update(plan => apply(edit plan, entered) catch e { @mistake = e.message })
    if @mistake.is_empty() { on.close() }
  }

  fn apply(edit plan: Plan, entered: Allowance) {
    if choices(plan) != @replaced {
      @replaced = choices(plan)
      fail Mistake {
        message: "These have been changed in another tab. Save again to replace them, or cancel to keep them.",
      }
    }

    recount.set_allowance(edit plan, entered, @answers)
    if plan.is_example { plan.holidays.region = @region }
    if plan.is_example and @erases_leave { plan.bookings = Map() }
    plan.is_example = false
    plan.week = @week
  }

  <dialog.AlertDialog
    class="wide-dialog"
    aria-label="Your week and allowance"
    on.close={on.close()}
  >
    <form on.submit={save()} on.input={@mistake = ""}>
      <h2>"Your week and allowance"</h2>
      if planner.plan.is_example {
        <fieldset class="fields">
          <legend>"Your country"</legend>
          <RegionField region={@region} on.choose={@region = value}/>
        </fieldset>
      }
      <WeekFields week={edit @week}/>
      <LeaveYearFields years={edit @draft.years} on.choose={suggest_start()}/>
      <EarningFields draft={edit @draft}/>
      <CarryoverFields draft={edit @draft}/>
      <OpeningFields
        draft={edit @draft}
        is_moved={@is_moved}
        on.edit_start={@has_edited_start = true}
      />
      if @draft.start is some(start) {
        <RecountFields
          start={start.day_number()}
          answers={edit @answers}
          on.mistake={@mistake = value}
        />
      }
      if planner.plan.is_example {
        <label>
          <input type="checkbox" checked={edit @erases_leave}/>
          "Erase the leave that's painted on the example"
        </label>
      }
      if not @mistake.is_empty() { <p class="alert danger" role="alert">{@mistake}</p> }
      <footer>
        <button type="button" on.click={on.close()}>"Cancel"</button>
        <button class="primary">"Save"</button>
      </footer>
    </form>
  </dialog.AlertDialog>
}

view WeekFields(edit week: Week) {
  <fieldset class="fields week">
    <legend>"When you work"</legend>
    for weekday, name in words.weekday_names key weekday {
      <label>
        {name}
        <select class.off={@week[weekday] == :neither} value={edit @week[weekday]}>
          for part in Part.all { <option value={part.name}>{part.label}</option> }
        </select>
      </label>
    }
  </fieldset>
}

view LeaveYearFields(edit years: LeaveYears, on.choose) {
  <fieldset class="fields">
    <legend>"Your leave year"</legend>
    <label>
      "Leave year starts in"
      <select value={edit @years.first_month} on.change={on.choose()}>
        for month in 1..=12 { <option value="{month}">{words.month_name(month)}</option> }
      </select>
    </label>
  </fieldset>
}

fn describe_timing(timing: Timing, years: LeaveYears) -> Text {
  match timing {
    :month_start => "On the first of each month"
    :month_end => "On the last day of each month"
    :year_start => "All at once, on {words.month_name(years.first_month)} 1"
  }
}

view EarningFields(edit draft: Terms) {
  <fieldset class="fields">
    <legend>"What you earn"</legend>
    <label>"Days earned" <DaysInput days={edit @draft.rate}/></label>
    <label>
      "In"
      <select value={edit @draft.period}>
        for period in Period.all { <option value={period.name}>{period.label}</option> }
      </select>
    </label>
    <label class="double">
      "Credited"
      <select value={edit @draft.timing}>
        for timing in Timing.all {
          <option value={timing.name}>{describe_timing(timing, @draft.years)}</option>
        }
      </select>
    </label>
    <small>
      if @draft.earning() is some(earning) {
        <output>"That's {words.amount(earning.after_months(12))} in a year."</output>
      }
      " Anything less than a half day is saved up until it makes one."
    </small>
  </fieldset>
}

// This is true of every year, so it gives February's last day no number.
fn describe_last_day(years: LeaveYears) -> Text {
  last = date_of(years.span(dates.first_year).last)
  if last.month == 2 { "the end of February" } else { "{words.month_name(last.month)} {last.day}" }
}

view CarryoverFields(edit draft: Terms) {
  <fieldset class="fields">
    <legend>"What you can keep after {describe_last_day(@draft.years)}"</legend>
    <label>
      "Carryover limit, in days"
      <DaysInput placeholder="No limit" days={edit @draft.carryover_limit}/>
    </label>
    <label>
      "Use them by"
      <select value={edit @draft.carryover_month}>
        <option value="">"No deadline"</option>
        for month in 1..=12 {
          <option value="{month}">"The end of {words.month_name(month)}"</option>
        }
      </select>
    </label>
  </fieldset>
}

view OpeningFields(edit draft: Terms, is_moved: Bool, on.edit_start) {
  <fieldset class="fields">
    <legend>"What you start with"</legend>
    <label>
      "Count from" <input type="date" value={edit @draft.start} on.input={on.edit_start()}/>
    </label>
    <DaysLeftField
      label={recount.last_year_label}
      days={edit @draft.from_last_year}
      is_moved={is_moved}
    />
    <DaysLeftField
      label={recount.this_year_label}
      days={edit @draft.from_this_year}
      is_moved={is_moved}
    />
    <small>
      "These are leave years, as of the date that you count from. "
      "Leave out anything that's credited on that date, and any extra days that you list."
    </small>
  </fieldset>
}

// Until she edits it, this has its first figure, or is blank while the start is moved.
view DaysLeftField(label: Str, edit days: Days?, is_moved: Bool) {
  var first = @days
  var is_edited = false

  task follow_start {
    restart on is_moved

    if not @is_edited {
      @days = if is_moved { none } else { @first }
    }
  }

  <label on.input={@is_edited = true}>
    {label}
    <DaysInput placeholder={if is_moved { "" } else { "0" }} days={edit @days}/>
  </label>
}

view RecountFields(start: Day, edit answers: Answers, on.mistake: Text) {
  live questions = recount.questions(planner.plan, start)

  if @questions.is_empty() { return }
  <fieldset class="fields recount">
    <legend>"What's left of your extra days on {words.short_date(start)}"</legend>
    for question in @questions key question {
      <AnswerField
        question={question}
        answers={edit @answers}
        on.invalid={on.mistake(recount.refusal(question.extra))}
      />
    }
  </fieldset>
}

view AnswerField(question: Question, edit answers: Answers, on.invalid) {
  var days: Days? = @answers.get(question) else none

  extra = question.extra

  <label on.input={@answers[question] = @days}>
    "Days left of {extra.name}"
    <DaysInput days={edit @days} on.invalid={on.invalid()}/>
  </label>
  <small>
    "It was {words.amount(extra.amount)} from {words.date_and_year(extra.from)}, "
    "to use by {words.date_and_year(extra.use_by)}."
  </small>
}

// A field that's tied to a Decimal would show 5 as "5.00", so this one is tied to a float.
view DaysInput<D: Decimal>(edit days: D?, ...input) {
  var typed: Typed? = none

  task follow_days {
    restart on @days

    @typed = @days.map(amount => Typed(F64(amount)))
  }

  <input
    inputmode="decimal"
    value={edit @typed}
    on.input={@days = @typed.map(number => terms.exactly<D>(number))}
    ...
  />
}
