// The title, the year, and the buttons that open the dialogs.
import icons { Icon }
import ./allowance_form { AllowanceForm }
import ./dates
import ./extras_dialog { ExtrasDialog }
import ./holiday_dialog { HolidayDialog }
import ./more_menu { MoreMenu }
import ./planner

type Opened = allowance | holidays | extras

pub view TopBar() {
  var opened: Opened? = none

  <header class="top">
    <h1><Icon name={icons.sun}/>"Year of Days Off"</h1>
    <YearPicker/>
    <div class="actions">
      if planner.plan.is_example {
        <span class="example">"This year is an example."</span>
        <button class="make-mine" on.click={@opened = :allowance}>
          <Icon name={icons.pencil}/>"Make it mine"
        </button>
      } else {
        <button class="ghost" on.click={@opened = :allowance}>
          <Icon name={icons.briefcase}/>"Week and allowance"
        </button>
      }
      <button class="ghost" on.click={@opened = :holidays}>
        <Icon name={icons.party_popper}/>"Holidays"
      </button>
      <button class="ghost" on.click={@opened = :extras}>
        <Icon name={icons.gift}/>"Extra days"
      </button>
      <MoreMenu/>
    </div>
  </header>
  match @opened {
    some(:allowance) => <AllowanceForm on.close={@opened = none}/>
    some(:holidays) => <HolidayDialog on.close={@opened = none}/>
    some(:extras) => <ExtrasDialog on.close={@opened = none}/>
    none => {}
  }
}

// A leave year has the number of the calendar year in which it starts, so the last is 2099.
view YearPicker() {
  <div class="year-picker">
    <button
      class="ghost icon"
      aria-label="Previous year"
      disabled={planner.leave_year <= planner.plan.first_leave_year()}
      on.click={planner.show_leave_year(planner.leave_year - 1)}
    >
      <Icon name={icons.chevron_left}/>
    </button>
    <h2>{planner.title}</h2>
    <button
      class="ghost icon"
      aria-label="Next year"
      disabled={planner.leave_year >= dates.final_calendar_year}
      on.click={planner.show_leave_year(planner.leave_year + 1)}
    >
      <Icon name={icons.chevron_right}/>
    </button>
  </div>
}
