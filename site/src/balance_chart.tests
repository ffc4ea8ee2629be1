import test_tabs { css }
import ./allowance { Earning, Extra }
import ./calendar { Brush }
import ./samples { berlin, day, days }
import ./screens { open_with }

with test_tabs

test "the chart steps down for vacation and expiry, and goes below zero" {
  var plan = berlin()
  plan.allowance.earning = Earning { rate: 0 }

  // March 15 and May 27 begin one and two fifths of the way through the year.
  for date in ["2027-03-15", "2027-05-27"] { plan.paint(days(date, date), Brush {}) }
  tab = open_with(plan)
  expect tab.texts(css(".tick")) == ["−1", "0", "1", "2", "3"]
  expect tab.texts(css(".loss")) == ["2 lost"]
  steps = "M0.00 75.0 H0.00 V0.0 H20.00 V25.0 H24.66 V75.0 H40.00 V100.0 H100.00 V75.0"
  expect tab.attribute(css(".credit"), "d") == steps
  expect tab.attribute(css(".debt"), "d") == steps
}

test "pointing at the chart tells that day's balance" {
  tab = open_with(berlin())
  tab.point_at(css(".chart"), tab.bounding_box(css(".chart")).width / 2.0, 50.0)
  expect tab.texts(css("#readout")) == ["Friday, July 2: work · 14 days left"]
}

test "a loss is drawn from the balance before it to the balance after" {
  tab = open_with(berlin())
  (chart, loss) = (tab.bounding_box(css(".chart")), tab.bounding_boxes(css(".marker"))[1])

  expect tab.texts(css(".tick")) == ["0", "10", "20", "30"]

  // December's loss runs from 24 days down to 5.
  pixels_a_day = chart.height / 30.0
  expect (loss.y - chart.y - 6.0 * pixels_a_day).abs() < 0.5
  expect (loss.height - 19.0 * pixels_a_day).abs() < 0.5
}

test "no marker or other text crosses a label, however close together the losses are" {
  set_time_limit(120s)
  (deadlines, losses) = each(
    (days("2027-04-01", "2027-04-01"), 3),
    (days("2027-01-01", "2027-01-03"), 5),
    (days("2027-12-19", "2027-12-30"), 14),
  )

  var plan = berlin()
  for use_by in deadlines.days() {
    plan.extras.push(Extra { name: "Lieu", amount: 3, from: day("2027-01-01"), use_by })
  }

  tab = open_with(plan)
  for (width, is_printing) in [
    (320, false), (820, false), (840, false), (1640, false), (980, true),
  ] {
    tab.resize(width, 800)
    tab.set_printing(is_printing)
    labels = tab.bounding_boxes(css(".loss"))
    others = tab.bounding_boxes(css(".marker, .tick span, .month-label, .legend"))
    expect labels.size == losses
    for i, label in labels {
      expect 0.0 <= label.x <= F64(width) - label.width
      expect not (others + labels[..i]).any(other => other.overlaps(label))
    }
  }
}
