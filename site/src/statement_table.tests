import test_tabs { css }
import ./calendar { Brush }
import ./samples { berlin, days, london }
import ./screens { open_with }

test "the statement adds up each month, and counts the other kinds apart" with test_tabs {
  var plan = berlin()
  plan.paint(days("2027-02-26", "2027-03-02"), Brush { part: :morning })
  plan.paint(days("2027-03-25", "2027-03-30"), Brush { kind: :family })
  tab = open_with(plan)
  tab.click("Statement")
  expect tab.texts(css("tbody td"))[..15].join(" ") == "Jan 5 – – 5 Feb 2 ½ – 6½ Mar 2 1 1½ 6"
  expect tab.texts(css("tbody td"))[55..].join(" ") == "Dec 2 – 19 5"
  expect tab.texts(css(".other-leave li")) == ["Sick: 0 days", "Family: 2 days", "Unpaid: 0 days"]
}

test "the statement and the chart run through the leave year" with test_tabs {
  tab = open_with(london())
  tab.click("Statement")
  months = "Apr May Jun Jul Aug Sep Oct Nov Dec Jan Feb Mar"
  expect tab.texts(css("tbody td:first-child")).join(" ") == months
  expect tab.texts(css("tbody td"))[..5].join(" ") == "Apr 25 – – 25"
  expect tab.texts(css("tbody td"))[55..].join(" ") == "Mar – – 20 5"
  expect tab.texts(css(".month-label")).join(" ") == months
  expect tab.name_of(css(".chart")) == "The vacation balance through 2026–27"
}
