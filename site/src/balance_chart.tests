import test_tabs { css }
import ./allowance { Earning }
import ./calendar { Brush }
import ./samples { berlin, days }
import ./screens { open_with }

with test_tabs

test "the chart steps down for vacation and expiry, and goes below zero" {
  var plan = berlin()
  plan.allowance.earning = Earning { rate: 0 }

  // March 15 and May 27 begin one and two fifths of the way through the year.
  for date in ["2027-03-15", "2027-05-27"] { plan.paint(days(date, date), Brush {}) }
  tab = open_with(plan)
  expect tab.texts(css(".tick")) == ["−1", "0", "1", "2", "3"]
  expect tab.texts(css(".loss")) == ["2 lost"]
  steps = "M0.00 75.0 H0.00 V0.0 H20.00 V25.0 H24.66 V75.0 H40.00 V100.0 H100.00 V75.0"
  expect tab.attribute(css(".credit"), "d") == steps
  expect tab.attribute(css(".debt"), "d") == steps
}

test "pointing at the chart tells that day's balance" {
  tab = open_with(berlin())
  tab.point_at(css(".chart"), tab.bounding_box(css(".chart")).width / 2.0, 50.0)
  expect tab.texts(css("#readout")) == ["Friday, July 2: work · 14 days left"]
}

test "a loss is drawn from the balance before it to the balance after" {
  tab = open_with(berlin())
  (chart, loss) = (tab.bounding_box(css(".chart")), tab.bounding_box(css(".loss.late")))

  expect tab.texts(css(".tick")) == ["0", "10", "20", "30"]

  // December's loss runs from 24 days down to 5.
  pixels_a_day = chart.height / 30.0
  expect (loss.y - chart.y - 6.0 * pixels_a_day).abs() < 0.5
  expect (loss.height - 19.0 * pixels_a_day).abs() < 0.5
}
