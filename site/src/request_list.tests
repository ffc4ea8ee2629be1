import test_tabs { css }
import ./calendar { Brush }
import ./samples { berlin, days, yearly }
import ./screens { cell, open_with }

with test_tabs

test "the letter has each run of leave, with its cost and her return" {
  var plan = berlin()
  plan.paint(days("2027-12-30", "2028-01-03"), Brush {})
  plan.paint(days("2027-03-25", "2027-03-30"), Brush {})
  plan.paint(days("2027-03-24", "2027-03-24"), Brush { part: :afternoon })
  plan.paint(days("2027-03-31", "2027-04-01"), Brush { kind: :unpaid, part: :morning })
  tab = open_with(plan)
  tab.click("Requests")
  tab.click("Copy")
  expect tab.copied() == """
    Hello,

    I'd like to request this time off:

    - Vacation, 2½ days: Wednesday, March 24 (afternoon) to Tuesday, March 30, 2027. Back on Wednesday, March 31 in the afternoon.
    - Unpaid, ½ day: Wednesday, March 31, 2027 (morning). Back on Wednesday, March 31 in the afternoon.
    - Unpaid, ½ day: Thursday, April 1, 2027 (morning). Back on Thursday, April 1 in the afternoon.
    - Vacation, 3 days: Thursday, December 30, 2027 to Monday, January 3, 2028. Back on Tuesday, January 4.

    In all, that's 5½ days of vacation and 1 day of unpaid leave.

    Thank you!
    """
  expect tab.has_text(css(".letter"), "In all, that's 5½ days of vacation")
  expect (tab.attribute("Email", "href") else "").contains("5%C2%BD%20days%20of%20vacation")
}

test "leave from noon until noon says so in the letter and in the calendar file" {
  var plan = yearly(30, :germany)
  plan.paint(days("2027-06-02", "2027-06-03"), Brush { part: :afternoon })
  plan.paint(days("2027-06-03", "2027-06-04"), Brush { part: :morning })
  tab = open_with(plan)
  tab.click("Requests")
  expect tab.has_text(
    css(".letter"),
    "- Vacation, 2 days: Wednesday, June 2 (afternoon) to Friday, June 4, 2027 (morning). Back on Friday, June 4 in the afternoon.",
  )

  tab.click("Calendar file")
  expect tab.downloads()[0].text().split_text("\r\n").list()[4..9] == [
    "UID:20270602pm@year-of-days-off", "DTSTAMP:20270301T000000Z", "DTSTART;VALUE=DATE:20270602",
    "DTEND;VALUE=DATE:20270605", "SUMMARY:Vacation from noon until noon",
  ]
}

test "only what's ticked is written out, and leave that's over starts unticked" {
  var plan = berlin()
  plan.paint(days("2027-02-01", "2027-02-02"), Brush { kind: :sick })
  plan.paint(days("2027-05-07", "2027-05-07"), Brush {})
  tab = open_with(plan)
  tab.click("Requests")
  tab.click("May 7 1 day of vacation")
  expect tab.is_visible("Tick the leave that you want to ask for.")
  tab.click("Feb 1 – 2 2 days of sick leave")
  tab.click("Calendar file")
  expect tab.downloads()[0].text().split_text("\r\n").list() == [
    "BEGIN:VCALENDAR", "VERSION:2.0", "PRODID:-//Year of Days Off//EN", "BEGIN:VEVENT",
    "UID:20270201am@year-of-days-off", "DTSTAMP:20270301T000000Z", "DTSTART;VALUE=DATE:20270201",
    "DTEND;VALUE=DATE:20270203", "SUMMARY:Sick", "END:VEVENT", "END:VCALENDAR", "",
  ]
  tab.click("Next year")
  expect tab.is_visible("Paint some leave, and your request will be written here.")
}

test "an unticked request stays unticked when she adds a day to its end" {
  var plan = yearly(30, :germany)
  plan.paint(days("2027-06-07", "2027-06-08"), Brush {})
  tab = open_with(plan)
  tab.click("Requests")
  expect tab.is_visible(css(".letter"))
  tab.click("Jun 7 – 8 2 days of vacation")
  tab.press_in(cell("2027-06-09"), "enter")
  expect not tab.is_checked("Jun 7 – 9 3 days of vacation") and not tab.is_visible(css(".letter"))
}
