import widgets/toasts
import widgets/tooltips
import ./balance_chart { BalanceChart }
import ./bridge_list { BridgeList }
import ./commands
import ./summary { Summary }
import ./toolbar { Readout, Toolbar }
import ./top_bar { TopBar }
import ./year_view { YearView }

view Page() {
  <div class="app" on.keydown={commands.press(event)}>
    <TopBar/>
    <main>
      <section class="board" aria-label="Calendar">
        <Toolbar/>
        <YearView/>
        <Readout/>
        <BalanceChart/>
      </section>
      <aside class="panel" aria-label="Your year">
        <Summary/>
        <BridgeList/>
      </aside>
    </main>
    <tooltips.Tooltips/>
    <toasts.ToastList/>
  </div>
}
