import test_tabs { css }
import ./calendar { Brush }
import ./samples { berlin, days }
import ./screens { month_ends, open_with }

with test_tabs

test "extra days that expire sooner are spent first, and are added only once" {
  var plan = berlin()
  plan.paint(days("2027-05-07", "2027-05-07"), Brush {})
  tab = open_with(plan)
  tab.click("Extra days")
  tab.type("What for", "Trade fair")
  tab.type("Days", "2.5")
  tab.type("Yours from", "2027-04-20")
  tab.type("Use by", "2027-04-19")
  tab.click("Add days")
  expect tab.is_visible("These days would expire before they're yours.")
  tab.type("Use by", "2027-06-15")
  tab.click("Add days")
  tab.click("Add days")
  expect tab.texts(css(".extras small")) == ["From Apr 20, 2027, use by Jun 15, 2027"]
  tab.click("Close")
  expect month_ends(tab).starts_with("5 7 6 10½ 11½ 12 ")
  expect tab.is_visible("1½ days would expire unused after Jun 15.")
  tab.click("Extra days")
  tab.click("Remove Trade fair")
  tab.click("Close")
  expect month_ends(tab).starts_with("5 7 6 8 9 11 ")
}
