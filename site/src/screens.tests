// Steps and questions that the page tests share. Their today is Monday, March 1, 2027.
import json
import test_tabs { BrowserTab, css, open_tab }
import ./plan { Plan }
import ./samples { day }

pub fn open_with(plan: Plan) -> BrowserTab {
  tab = open_tab("/")
  tab.store(:local, "year-of-days-off", json.encode(plan))
  tab.reload()
  tab
}

pub fn saved_plan(tab: BrowserTab) -> Plan {
  json.try_decode<Plan>(tab.stored(:local, "year-of-days-off") else "")
    else panic("no plan is saved")
}

pub fn cell(date: Str) -> Text { css("#day-{day(date)}") }

// The days of a month that are drawn with these classes.
pub fn marked(tab: BrowserTab, month: Int, classes: Str) -> Text {
  tab.texts(css("#month-{month} .day{classes}")).join(" ")
}

pub fn vacation(tab: BrowserTab, month: Int) -> Text {
  marked(tab, month, ".am-vacation.pm-vacation")
}

pub fn month_ends(tab: BrowserTab) -> Text { tab.texts(css("[role=group] .left")).join(" ") }

pub fn year_on_show(tab: BrowserTab) -> Text { tab.texts(css(".year-picker h2"))[0] }

// Days to spend, Planned, Would expire and Carried over.
pub fn figures(tab: BrowserTab) -> Text { tab.texts(css(".figures dd")).join(" ") }

// The toasts, without their dismiss buttons.
pub fn messages(tab: BrowserTab) -> List<Text> {
  tab.texts(css("[data-kind]")).map(toast => toast.replace(" ×", ""))
}
