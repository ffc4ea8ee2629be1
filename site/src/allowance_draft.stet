// What she has entered in the allowance form, and what Save does with it.
import time { Date }
import ./allowance { Allowance }
import ./calendar { Week }
import ./dates { Day, date_of, plan_days }
import ./plan { Plan }
import ./recount { Answers }
import ./regions { Region }
import ./terms { Days, Mistake, Terms }

// The fields that the form fills in for her, until she edits them.
pub type Field = start | from_last_year | from_this_year

// The two "Days left" figures, and the date that they were saved for.
data Figures { as_of: Date?, from_last_year: Days?, from_this_year: Days? }

// The choices that saving replaces. The form has her country only while the plan is the example.
data Choices { week: Week, allowance: Allowance, region: Region? }

fn Choices.new(plan: Plan) -> Choices {
  region = if plan.is_example { plan.holidays.region } else { none }
  Choices { week: plan.week, allowance: plan.allowance, region }
}

pub type Draft {
  pub week: Week,
  pub terms: Terms,
  pub answers: Answers = Answers(),
  // Only Make it mine asks for these two.
  pub region: Region?,
  pub erases_leave: Bool = false,
  edited: Set<Field> = Set(),
  first_figures: Figures,
  // What she knows that saving will replace. If the plan has anything else, another tab changed it.
  replaces: Choices,
}

pub fn Draft.new(plan: Plan) -> Draft {
  terms = Terms(plan.allowance)
  var draft = Draft {
    week: plan.week,
    terms,
    region: plan.holidays.region,
    first_figures: Figures {
      as_of: recount.saved_start(plan),
      from_last_year: terms.from_last_year,
      from_this_year: terms.from_this_year,
    },
    replaces: Choices(plan),
  }

  // She could easily keep the example's leave and its days from last year, which are made up.
  if plan.is_example {
    draft.erases_leave = true
    (draft.terms.from_last_year, draft.first_figures.from_last_year) = (0, 0)
  }

  draft
}

pub fn Draft.note_edit(edit self, field: Field) { @edited.add(field) }

// Until she enters her own Count from, it's the first day of the leave year that has `today`.
pub fn Draft.suggest_start(edit self, today: Day) {
  if @edited.has(:start) { return }
  years = @terms.years
  @terms.start = date_of(plan_days.nearest(years.span(years.leave_year_of(today)).first))
}

// Whether Count from differs from the date of the form's first figures, or from the one in `plan`,
// which another tab may have moved since.
pub fn Draft.moves_start(self, plan: Plan) -> Bool {
  [@first_figures.as_of, recount.saved_start(plan)].any(
    saved => saved is not none and saved != @terms.start
  )
}

// A figure that she hasn't edited is blank while Count from is moved, and otherwise as it was.
pub fn Draft.refill_figures(edit self, is_moved: Bool) {
  if not @edited.has(:from_last_year) {
    @terms.from_last_year = if is_moved { none } else { @first_figures.from_last_year }
  }

  if not @edited.has(:from_this_year) {
    @terms.from_this_year = if is_moved { none } else { @first_figures.from_this_year }
  }
}

// Save begins by reading the form, which was filled in beside the plan `on_show`.
pub fn Draft.read(self, on_show: Plan) -> Allowance fails Mistake {
  if @week.all(part => part == :neither) {
    fail Mistake { message: "Choose at least one working day." }
  }

  if @moves_start(on_show) { recount.fresh_allowance(@terms) } else { @terms.allowance() }
}

// Then it writes to the newest saved plan. It refuses once for each change from another tab, and
// for as long as an extra has no answer that will do.
pub fn Draft.write(edit self, edit plan: Plan, allowance: Allowance) fails Mistake {
  if Choices(plan) != @replaces {
    @replaces = Choices(plan)
    fail Mistake {
      message: "These have been changed in another tab. Save again to replace them, or cancel to keep them.",
    }
  }

  recount.set_allowance(edit plan, allowance, @answers)
  plan.week = @week
  if plan.is_example {
    (plan.holidays.region, plan.is_example) = (@region, false)
    if @erases_leave { plan.bookings = Map() }
  }
}
