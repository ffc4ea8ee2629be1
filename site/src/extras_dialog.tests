import test_tabs { css }
import ./calendar { Brush }
import ./samples { berlin, days, starting_in, yearly }
import ./screens { figures, month_ends, open_with, saved_plan }

with test_tabs

test "extra days that expire sooner are spent first, and are added only once" {
  var plan = berlin()
  plan.paint(days("2027-05-07", "2027-05-07"), Brush {})
  tab = open_with(plan)
  tab.click("Extra days")
  tab.type("What for", "Trade fair")
  tab.type("Days", "2.5")
  tab.type("Yours from", "2027-04-20")
  tab.type("Use by", "2027-04-19")
  tab.click("Add days")
  expect tab.is_visible("These days would expire before they're yours.")
  tab.type("Use by", "2027-06-15")
  tab.click("Add days")
  tab.click("Add days")
  expect tab.texts(css(".extras small")) == ["From Apr 20, 2027, use by Jun 15, 2027"]
  tab.click("Close")
  expect month_ends(tab).starts_with("5 7 6 10½ 11½ 12 ")
  expect tab.is_visible("1½ days would expire unused after Jun 15.")
  tab.click("Extra days")
  tab.click("Remove Trade fair")
  tab.click("Close")
  expect month_ends(tab).starts_with("5 7 6 8 9 11 ")
}

test "an extra needs some whole or half days" {
  tab = open_with(yearly(30, :germany))
  tab.click("Extra days")
  for (typed, message) in [
    ("", "Enter how many days."),
    ("0", "Enter how many days."),
    ("1.2", "In place of 1.2, enter whole or half days, from 0 to 366."),
  ] {
    tab.type("Days", typed)
    tab.click("Add days")
    expect tab.texts(css("dialog .alert")) == [message] and saved_plan(tab).extras == []
  }
}

test "two extras can be alike, and Remove takes just one of them" {
  tab = open_with(yearly(30, :germany))
  tab.click("Extra days")
  for _ in 0..2 {
    tab.type("Days", "1")
    tab.click("Add days")
  }

  expect tab.count(css(".extras li"), showing: "Extra: 1 day") == 2 and figures(tab) == "32 0 2 30"
  tab.click(css(".extras li:first-child button"))
  expect tab.count(css(".extras li")) == 1 and figures(tab) == "31 0 1 30"
}

test "the deadline first offered is the leave year's last day, and a later one escapes the limit" {
  var plan = starting_in(3, "2027-03-01")
  plan.allowance.carryover_limit = 0
  tab = open_with(plan)
  tab.click("Extra days")
  expect tab.value("Use by") == "2028-02-29"
  tab.type("Days", "3")
  tab.type("Yours from", "2028-02-01")
  tab.type("Use by", "2028-04-30")
  tab.click("Add days")
  tab.click("Close")
  expect figures(tab) == "27 0 24 3"
  expect tab.texts(css(".notices li")) == ["24 days would expire unused after Feb 29."]
}

test "in a leave year that runs into 2100, the deadline first offered is one that's accepted" {
  tab = open_with(starting_in(3, "2099-03-01"))
  tab.click("Extra days")
  tab.type("Days", "1")
  tab.click("Add days")
  expect tab.texts(css(".extras small")) == ["From Mar 1, 2099, use by Dec 31, 2099"]
}
