// The groups of fields in the allowance form.
import ./allowance { Period, Timing }
import ./allowance_draft { Field }
import ./calendar { Part, Week }
import ./dates { Day, date_of }
import ./leave_years { LeaveYears }
import ./planner
import ./recount { Answers, Question }
import ./terms { Days, Terms, Typed }
import ./words

pub view WeekFields(edit week: Week) {
  <fieldset class="fields week">
    <legend>"When you work"</legend>
    for weekday, name in words.weekday_names key weekday {
      <label>
        {name}
        <select class.off={@week[weekday] == :neither} value={edit @week[weekday]}>
          for part in Part.all { <option value={part.name}>{part.label}</option> }
        </select>
      </label>
    }
  </fieldset>
}

pub view LeaveYearFields(edit years: LeaveYears, on.choose) {
  <fieldset class="fields">
    <legend>"Your leave year"</legend>
    <label>
      "Leave year starts in"
      <select value={edit @years.first_month} on.change={on.choose()}>
        for month in 1..=12 { <option value="{month}">{words.month_name(month)}</option> }
      </select>
    </label>
  </fieldset>
}

fn describe_timing(timing: Timing, years: LeaveYears) -> Text {
  match timing {
    :month_start => "On the first of each month"
    :month_end => "On the last day of each month"
    :year_start => "All at once, on {words.month_name(years.first_month)} 1"
  }
}

pub view EarningFields(edit entered: Terms) {
  <fieldset class="fields">
    <legend>"What you earn"</legend>
    <label>"Days earned" <DaysInput days={edit @entered.rate}/></label>
    <label>
      "In"
      <select value={edit @entered.period}>
        for period in Period.all { <option value={period.name}>{period.label}</option> }
      </select>
    </label>
    <label class="double">
      "Credited"
      <select value={edit @entered.timing}>
        for timing in Timing.all {
          <option value={timing.name}>{describe_timing(timing, @entered.years)}</option>
        }
      </select>
    </label>
    <small>
      if @entered.earning() is some(earning) {
        <output>"That's {words.amount(earning.after_months(12))} in a year."</output>
      }
      " Anything less than a half day is saved up until it makes one."
    </small>
  </fieldset>
}

// This is true of every year, so it gives February's last day no number.
fn describe_last_day(years: LeaveYears) -> Text {
  last = date_of(years.span(dates.first_calendar_year).last)
  if last.month == 2 { "the end of February" } else { "{words.month_name(last.month)} {last.day}" }
}

pub view CarryoverFields(edit entered: Terms) {
  <fieldset class="fields">
    <legend>"What you can keep after {describe_last_day(@entered.years)}"</legend>
    <label>
      "Carryover limit, in days"
      <DaysInput placeholder="No limit" days={edit @entered.carryover_limit}/>
    </label>
    <label>
      "Use them by"
      <select value={edit @entered.carryover_month}>
        <option value="">"No deadline"</option>
        for month in 1..=12 {
          <option value="{month}">"The end of {words.month_name(month)}"</option>
        }
      </select>
    </label>
  </fieldset>
}

pub view OpeningFields(edit entered: Terms, is_moved: Bool, on.edited: Field) {
  // Once Count from has moved, a blank figure doesn't stand for 0.
  live placeholder = if is_moved { "" } else { "0" }

  <fieldset class="fields">
    <legend>"What you start with"</legend>
    <label on.input={on.edited(:start)}>
      "Count from" <input type="date" value={edit @entered.start}/>
    </label>
    <label on.input={on.edited(:from_last_year)}>
      {recount.last_year_label}
      <DaysInput placeholder={@placeholder} days={edit @entered.from_last_year}/>
    </label>
    <label on.input={on.edited(:from_this_year)}>
      {recount.this_year_label}
      <DaysInput placeholder={@placeholder} days={edit @entered.from_this_year}/>
    </label>
    <small>
      "These are leave years, as of the date that you count from. "
      "Leave out anything that's credited on that date, and any extra days that you list."
    </small>
  </fieldset>
}

pub view RecountFields(start: Day, edit answers: Answers, on.mistake: Text) {
  live questions = recount.questions(planner.plan, start)

  if @questions.is_empty() { return }
  <fieldset class="fields recount">
    <legend>"What's left of your extra days on {words.short_date(start)}"</legend>
    for question in @questions key question {
      <AnswerField
        question={question}
        answers={edit @answers}
        on.invalid={on.mistake(recount.refusal(question.extra))}
      />
    }
  </fieldset>
}

view AnswerField(question: Question, edit answers: Answers, on.invalid) {
  var days: Days? = @answers.get(question) else none

  extra = question.extra

  <label on.input={@answers[question] = @days}>
    "Days left of {extra.name}"
    <DaysInput days={edit @days} on.invalid={on.invalid()}/>
  </label>
  <small>
    "It was {words.amount(extra.amount)} from {words.date_and_year(extra.from)}, "
    "to use by {words.date_and_year(extra.use_by)}."
  </small>
}

// A field that's tied to a Decimal would show 5 as "5.00", so this one is tied to a float.
view DaysInput<D: Decimal>(edit days: D?, ...input) {
  var typed: Typed? = none

  task follow_days {
    restart on @days

    @typed = @days.map(amount => Typed(F64(amount)))
  }

  <input
    inputmode="decimal"
    value={edit @typed}
    on.input={@days = @typed.map(number => terms.exactly<D>(number))}
    ...
  />
}
