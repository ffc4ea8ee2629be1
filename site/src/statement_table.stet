// The balance month by month, to check against a payslip.
import fields
import extra/data_table { column }
import ./calendar { Kind }
import ./dates { date_of }
import ./ledger
import ./planner
import ./words

data MonthRow { month: Text, earned: Text, spent: Text, expired: Text, left: Text }
MonthRow is fields.Fields

live rows = planner.months.filter_map(month => {
  totals = try ledger.statement(planner.outlook.entries, month)
  MonthRow {
    month: words.short_month(date_of(month.first).month),
    earned: figure(totals.earned),
    spent: figure(totals.spent),
    expired: figure(totals.expired),
    left: words.number(totals.closing),
  }
})

fn figure(halves: Int) -> Text {
  if halves == 0 { "–" } else { words.number(halves) }
}

pub view StatementTable() {
  live columns = [
    column("month", "Month", sortable: false),
    column("earned", "In", sortable: false, numeric: true),
    column("spent", "Spent", sortable: false, numeric: true),
    column("expired", "Lost", sortable: false, numeric: true),
    column("left", "Left", sortable: false, numeric: true),
  ]
  live table = data_table.table(@rows, row => row.month, @columns)

  <data_table.Table table={@table} label="Vacation by month" cards={false} class="statement"/>
  <ul class="other-leave">
    for kind in Kind.all.filter(kind => kind != :vacation) {
      total = planner.outlook.calendar.total(planner.days, agenda => agenda.count(:leave(kind)))
      <li><span class="swatch {kind.name}"></span>"{kind.label}: {words.amount(total)}"</li>
    }
  </ul>
}
