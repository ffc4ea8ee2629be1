import icons { Icon }
import widgets/toasts
import widgets/tooltips
import ./balance_chart { BalanceChart }
import ./bridge_list { BridgeList }
import ./commands
import ./dates
import ./planner
import ./summary { Summary }
import ./toolbar { Readout, Toolbar }
import ./year_view { YearView }

view Page() {
  <div class="app" on.keydown={commands.press(event)}>
    <header class="top">
      <h1><Icon name={icons.sun}/>"Year of Days Off"</h1>
      <YearPicker/>
    </header>
    <main>
      <section class="board" aria-label="Calendar">
        <Toolbar/>
        <YearView/>
        <Readout/>
        <BalanceChart/>
      </section>
      <aside class="panel" aria-label="Your year">
        <Summary/>
        <BridgeList/>
      </aside>
    </main>
    <tooltips.Tooltips/>
    <toasts.ToastList/>
  </div>
}

view YearPicker() {
  <div class="year-picker">
    <button
      class="ghost icon"
      aria-label="Previous year"
      disabled={planner.year <= planner.plan.first_year()}
      on.click={planner.show_year(planner.year - 1)}
    >
      <Icon name={icons.chevron_left}/>
    </button>
    <h2>"{planner.year}"</h2>
    <button
      class="ghost icon"
      aria-label="Next year"
      disabled={planner.year >= dates.last_year}
      on.click={planner.show_year(planner.year + 1)}
    >
      <Icon name={icons.chevron_right}/>
    </button>
  </div>
}
