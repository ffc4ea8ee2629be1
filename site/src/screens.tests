// Steps and questions that the page tests share. Their today is Monday, March 1, 2027.
import json
import test_tabs { BrowserTab, css, open_blank_tab }
import ./dates { Span }
import ./plan { Plan }
import ./samples { day }
import ./words

const storage_key = "year-of-days-off"

// A finger comes with a touch screen.
pub type Pointer = mouse | finger

// `size` is the window's width and height.
pub fn open_with(plan: Plan, pointer: Pointer = :mouse, size: (Int, Int)? = none) -> BrowserTab {
  tab = open_blank_tab()
  if pointer == :finger { tab.add_touch_screen() }
  if size is some((width, height)) { tab.resize(width, height) }
  save_elsewhere(tab, plan)
  tab.visit("/")
  tab
}

// Opens the page on what an older version saved, or on a plan that's damaged.
pub fn open_with_text(saved: Str) -> BrowserTab {
  tab = open_blank_tab()
  tab.store(:local, storage_key, saved)
  tab.visit("/")
  tab
}

// Saves a plan as another tab would. A tab that's frozen doesn't hear of it.
pub fn save_elsewhere(tab: BrowserTab, plan: Plan, is_heard: Bool = true) {
  tab.store(:local, storage_key, json.encode(plan), is_heard: is_heard)
}

pub fn saved_plan(tab: BrowserTab) -> Plan {
  json.try_decode<Plan>(tab.stored(:local, storage_key) else "") else panic("no plan is saved")
}

pub fn cell(date: Str) -> Text { css("#day-{day(date)}") }

// The days of a month that are drawn with these classes.
pub fn marked(tab: BrowserTab, month: Int, classes: Str) -> Text {
  tab.texts(css("#month-{month} .day{classes}")).join(" ")
}

pub fn vacation(tab: BrowserTab, month: Int) -> Text {
  marked(tab, month, ".am-vacation.pm-vacation")
}

// Each run of days that has any leave saved on it.
pub fn painted(tab: BrowserTab) -> Text {
  var runs = List<Span>()
  for on in saved_plan(tab).bookings.keys().sorted() {
    if edit runs.last() is some(run) and run.last == on - 1 {
      run.last = on
    } else {
      runs.push(Span.between(on, on))
    }
  }

  runs.map(run => words.range(run)).join(", ")
}

pub fn month_ends(tab: BrowserTab) -> Text { tab.texts(css("[role=group] .left")).join(" ") }

pub fn year_on_show(tab: BrowserTab) -> Text { tab.texts(css(".year-picker h2"))[0] }

// Days to spend, Planned, Would expire and Carried over.
pub fn figures(tab: BrowserTab) -> Text { tab.texts(css(".figures dd")).join(" ") }

pub fn planned(tab: BrowserTab) -> Text { figures(tab).words().list()[1] }

// The bridges on offer, from the top.
pub fn offers(tab: BrowserTab) -> List<Text> { tab.texts(css(".bridge strong")) }
pub fn card(position: Int) -> Text { css(".bridges li:nth-child({position}) button") }

// The toasts, without their dismiss buttons.
pub fn messages(tab: BrowserTab) -> List<Text> {
  tab.texts(css("[data-kind]")).map(toast => toast.replace(" ×", ""))
}

// Fills in "What you start with", in the allowance form.
pub fn count_from(tab: BrowserTab, date: Str, from_last_year: Str, from_this_year: Str) {
  tab.type("Count from", date)
  tab.type("Days left from last year", from_last_year)
  tab.type("Days left from this year", from_this_year)
}
