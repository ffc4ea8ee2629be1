// The year in a few figures, and warnings of overdrafts and of days that would expire.
import icons { Icon }
import ./dates { Day }
import ./ledger { Overdraft }
import ./planner
import ./words

live entries = planner.outlook.entries

pub view Summary() {
  live longest = planner.outlook.breaks(planner.counted).max_by(span => span.length())

  totals = ledger.statement(@entries, planner.days) else return

  <dl class="figures">
    <div><dt>"Days to spend"</dt><dd>{words.number(totals.opening + totals.earned)}</dd></div>
    <div><dt>"Planned"</dt><dd>{words.number(totals.spent)}</dd></div>
    <div>
      <dt>"Would expire"</dt>
      <dd class.expiring={totals.expired > 0}>{words.number(totals.expired)}</dd>
    </div>
    <div>
      <dt>"Carried over"</dt>
      <dd class.overdrawn={totals.closing < 0}>{words.number(totals.closing)}</dd>
    </div>
  </dl>
  <ul class="notices" aria-live="polite">
    // A change to this year can overdraw the next, so later years' overdrafts are shown too.
    for overdraft in ledger.overdrafts(@entries) key overdraft.span.first {
      if overdraft.span.last < planner.days.first { continue }
      <li class="overdrawn"><Icon name={icons.triangle_alert}/>{describe_overdraft(overdraft)}</li>
    }
    for entry in @entries.filter(entry => entry.expired > 0 and planner.days.has(entry.day)) {
      verb = if entry.day < planner.today { "expired" } else { "would expire" }
      <li class="expiring">
        <Icon name={icons.hourglass}/>
        "{words.amount(entry.expired)} {verb} unused after {words.short_date(entry.day)}."
      </li>
    }
    if @longest is some(span) {
      <li>
        <Icon name={icons.tree_palm}/>
        "Longest break: {span.length().with_noun("day", "days")}, {words.range(span)}."
      </li>
    }
  </ul>
}

// If either date is outside the year on show, both are given their years.
fn describe_overdraft(overdraft: Overdraft) -> Text {
  recovery = overdraft.span.last + 1
  var days: List<Day> = [overdraft.span.first]
  if planner.outlook.span.has(recovery) { days.push(recovery) }
  needs_years = days.any(day => not planner.days.has(day))
  written =
    days.map(day => if needs_years { words.date_and_year(day) } else { words.short_date(day) })
  "Overdrawn from {written.join(" until ")}, by up to {words.amount(overdraft.depth)}."
}
