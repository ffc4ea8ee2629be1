// Vacation from before the start isn't charged, so when she moves the start, she has to say how
// many days she has then, and if it's later, what's left of her extra days. Otherwise those that
// she has used would come back.
import time { Date }
import ./allowance { Allowance, Extra }
import ./dates { Day, PlanDay, date_of }
import ./plan { Plan }
import ./terms { Days, Mistake, Terms, in_halves, plan_day }
import ./words

pub const last_year_label = "Days left from last year"
pub const this_year_label = "Days left from this year"

// The date that her saved figures are for. The example's are made up, so they have none.
pub fn saved_start(plan: Plan) -> Date? {
  if plan.is_example { none } else { date_of(plan.allowance.start) }
}

// Reads a form whose start has moved, where a blank figure doesn't stand for 0.
pub fn fresh_allowance(entered: Terms) -> Allowance {
  claim if succeeds {
    entered.start == date_of(result.start)
      and entered.from_last_year?.units == result.from_last_year * 50
      and entered.from_this_year?.units == result.from_this_year * 50
  }

  start = plan_day(entered.start)
  if entered.from_last_year is none { fail missing_figure(last_year_label, start) }
  if entered.from_this_year is none { fail missing_figure(this_year_label, start) }
  entered.allowance()
}

fn missing_figure(label: Str, start: Day) -> Mistake {
  Mistake { message: "Enter “{label}” as of {words.date_and_year(start)}, even if it's 0." }
}

// Two extras can be alike, so a question has its extra's position in the plan. It has the extra
// too, so that no answer passes to one that another tab has put in that position.
pub data Question { position: Int, extra: Extra }

pub type Answers = Map<Question, Days?>

fn is_asked(extra: Extra, old_start: Day, start: Day) -> Bool {
  old_start < start and extra.from < start <= extra.use_by
}

pub fn questions(plan: Plan, start: Day) -> List<Question> {
  var asked = List<Question>()
  for position, extra in plan.extras {
    if is_asked(extra, plan.allowance.start, start) { asked.push(Question { position, extra }) }
  }

  asked
}

pub fn refusal(extra: Extra) -> Text {
  "Enter what's left of “{extra.name}” in whole or half days, from 0 to {words.number(extra.amount)}."
}

fn remainder(question: Question, start: PlanDay, answers: Answers) -> Extra {
  extra = question.extra
  some(some(days)) = answers.get(question) else fail Mistake { message: refusal(extra) }
  amount = in_halves(days) catch _ { fail Mistake { message: refusal(extra) } }
  if amount > extra.amount { fail Mistake { message: refusal(extra) } }
  Extra { ..extra, amount, from: start }
}

pub fn set_allowance(edit plan: Plan, allowance: Allowance, answers: Answers) {
  spec before = old plan
  spec start = allowance.start
  spec is_later = start > before.allowance.start

  // It's refused just if an answer won't do, and then nothing changes.
  claim succeeds
    == (not is_later or every position, extra in before.extras {
      if extra.from < start <= extra.use_by {
        answers.get(Question { position, extra }) is some(some(days))
          and days.units % 50 == 0
          and 0 <= days.units <= 50 * extra.amount
      }
    })

  claim identical(
    plan,
    if fails { before } else { Plan { ..before, allowance, extras: plan.extras } },
  )
  claim is_later or plan.extras == before.extras
  claim if succeeds and is_later {
    plan.extras == range_list(0, before.extras.size)
      .flat_map(position => kept(before.extras, position, start, answers))
  }

  // Each extra that she can still use either hadn't begun, or has just what she said was left.
  claim if succeeds and is_later {
    every extra in plan.extras {
      extra.use_by < start
        or (extra.from >= start and before.extras.has(extra))
        or any position, earlier in before.extras {
          earlier.name == extra.name
            and answers.get(Question { position, extra: earlier }) is some(some(days))
            and days.units == 50 * extra.amount
        }
    }
  }

  var extras = List<Extra>()
  for position, extra in plan.extras {
    if is_asked(extra, plan.allowance.start, allowance.start) {
      left = remainder(Question { position, extra }, allowance.start, answers)
      if left.amount > 0 { extras.push(left) }
    } else {
      extras.push(extra)
    }
  }

  (plan.allowance, plan.extras) = (allowance, extras)
}

// What a later start leaves of one extra.
spec fn kept(extras: [Extra], position: Int, start: PlanDay, answers: Answers) -> [Extra] {
  extra = extras.get(position) else return []
  if extra.use_by < start or extra.from >= start { return [extra] }
  some(some(days)) = answers.get(Question { position, extra }) else return []
  if 50 <= days.units <= 50 * extra.amount {
    [Extra { name: extra.name, amount: days.units / 50, from: start, use_by: extra.use_by }]
  } else {
    []
  }
}
