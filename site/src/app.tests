import test_tabs { css, open_tab }
import ./samples { berlin }
import ./screens { cell, open_with }

with test_tabs

test "the page fits a phone, where Down goes to the next week" {
  tab = open_with(berlin())
  tab.resize(360, 800)
  for name in ["Bridges", "Requests", "Statement"] {
    tab.click(name)
    expect not tab.overflows_horizontally(css("html"))
  }

  tab.press_in(cell("2027-03-01"), "down")
  expect tab.is_focused(cell("2027-03-08"))
}

test "she's told if her saved plan is damaged" {
  tab = open_tab("/")
  tab.store(:local, "year-of-days-off", "not a plan")
  tab.reload()
  expect tab.has_text(css(".alert"), "Your saved plan couldn't be read.")
}

test "random use never breaks the page" {
  set_time_limit(120s)
  open_tab("/").run_random_steps(60)
}
