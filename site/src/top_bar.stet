// The title, the year, and the buttons that open the dialogs.
import icons { Icon }
import ./allowance_form { AllowanceForm }
import ./dates
import ./extras_dialog { ExtrasDialog }
import ./holiday_dialog { HolidayDialog }
import ./more_menu { MoreMenu }
import ./planner

type Opened = allowance | holidays | extras

pub view TopBar() {
  var opened: Opened? = none

  <header class="top">
    <h1><Icon name={icons.sun}/>"Year of Days Off"</h1>
    <YearPicker/>
    <div class="actions">
      if planner.plan.is_example {
        <span class="example">"This year is an example."</span>
        <button class="make-mine" on.click={@opened = :allowance}>
          <Icon name={icons.pencil}/>"Make it mine"
        </button>
      } else {
        <button class="ghost" on.click={@opened = :allowance}>
          <Icon name={icons.briefcase}/>"Week and allowance"
        </button>
      }
      <button class="ghost" on.click={@opened = :holidays}>
        <Icon name={icons.party_popper}/>"Holidays"
      </button>
      <button class="ghost" on.click={@opened = :extras}>
        <Icon name={icons.gift}/>"Extra days"
      </button>
      <MoreMenu/>
    </div>
  </header>
  match @opened {
    some(:allowance) => <AllowanceForm on.close={@opened = none}/>
    some(:holidays) => <HolidayDialog on.close={@opened = none}/>
    some(:extras) => <ExtrasDialog on.close={@opened = none}/>
    none => {}
  }
}

view YearPicker() {
  <div class="year-picker">
    <button
      class="ghost icon"
      aria-label="Previous year"
      disabled={planner.year <= planner.plan.first_year()}
      on.click={planner.show_year(planner.year - 1)}
    >
      <Icon name={icons.chevron_left}/>
    </button>
    <h2>{planner.title}</h2>
    <button
      class="ghost icon"
      aria-label="Next year"
      disabled={planner.year >= dates.last_year}
      on.click={planner.show_year(planner.year + 1)}
    >
      <Icon name={icons.chevron_right}/>
    </button>
  </div>
}
