import widgets/tabs
import widgets/toasts
import widgets/tooltips
import ./balance_chart { BalanceChart }
import ./bridge_list { BridgeList }
import ./commands
import ./planner
import ./presses { PressGuard }
import ./request_list { RequestList }
import ./statement_table { StatementTable }
import ./suggestions
import ./summary { Summary }
import ./toolbar { Readout, Toolbar }
import ./top_bar { TopBar }
import ./year_view { YearView }

view Page() {
  <div class="app" on.keydown={commands.press(event)}>
    <TopBar/>
    if planner.is_unreadable {
      <p class="alert danger" role="alert">
        "Your saved plan couldn't be read. If you have a backup, restore it from the More menu."
      </p>
    }
    <main>
      <section class="board" aria-label="Calendar" style.--label-room="{balance_chart.wide_room}">
        <Toolbar/>
        <YearView/>
        <Readout/>
        <Legend/>
        <BalanceChart/>
      </section>
      <SidePanel/>
    </main>
    <PressGuard/>
    <tooltips.Tooltips/>
    <toasts.ToastList/>
  </div>
}

view Legend() {
  <div class="legend">
    <h3>"Vacation balance"</h3>
    <span><span class="swatch holiday"></span>"Holiday"</span>
    <span><span class="swatch suggested"></span>"Suggested bridge"</span>
    <span><span class="swatch expiry"></span>"Days expire"</span>
    <span><span class="swatch overdrawn"></span>"Overdrawn"</span>
  </div>
}

table Tab   | label: Str {
  bridges   | "Bridges"
  requests  | "Requests"
  statement | "Statement"
}

view SidePanel() {
  var tab = Tab.bridges

  // A card that's removed from under the pointer never hears it leave.
  <aside class="panel" aria-label="Your year" on.pointerleave={suggestions.consider(none)}>
    <div class="overview">
      <Summary/>
      <a href="#lists">"Bridges, requests and statement ↓"</a>
    </div>
    <div id="lists">
      <tabs.Tabs
        id="side"
        aria-label="Details"
        items={Tab.all}
        selected={@tab}
        on.select={@tab = value}
      >
        view label(item) { {item.label} }
      </tabs.Tabs>
      <tabs.Panel id="side" class="details">
        match @tab {
          :bridges => <BridgeList/>
          :requests => <RequestList/>
          :statement => <StatementTable/>
        }
      </tabs.Panel>
    </div>
  </aside>
}
