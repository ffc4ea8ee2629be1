import test_tabs { BrowserTab, css }
import ./calendar { Brush }
import ./samples { berlin, days }
import ./screens { cell, figures, open_with, open_with_text, vacation, year_on_show }

with test_tabs

fn choose(tab: BrowserTab, item: Str) {
  tab.click("More")
  tab.click(item)
}

test "a backup brings back a year that was erased, and another file is refused" {
  var plan = berlin()
  plan.paint(days("2027-12-31", "2028-01-03"), Brush {})
  tab = open_with(plan)
  choose(tab, "Back up or restore")
  tab.click("Save a backup")
  tab.click("Close")
  choose(tab, "Erase all leave in 2027")
  expect vacation(tab, 12) == ""
  tab.click("Next year")
  expect vacation(tab, 1) == "3"
  tab.click("Previous year")

  tab.add_file("other.json", "application/json", `{"week": 5}`.bytes)
  tab.add_file("backup.json", "application/json", tab.downloads()[0].body)
  choose(tab, "Back up or restore")
  tab.type(css("input[type=file]"), "other.json")
  expect tab.is_visible("That file isn't a backup from this page.")
  tab.type(css("input[type=file]"), "backup.json")
  expect vacation(tab, 12) == "31"
  tab.click("Undo")
  expect vacation(tab, 12) == ""
}

test "the shortcuts are listed" {
  tab = open_with(berlin())
  choose(tab, "Keyboard shortcuts")
  expect tab.is_visible("Paint unpaid leave")
}

// As the page wrote it before there were leave years, with vacation from August 2 to 13.
fn old_plan() -> Text {
  bookings = [21032, 21033, 21034, 21035, 21036, 21039, 21040, 21041, 21042, 21043].map(
    day => "[{day}," + `{"morning":"vacation","afternoon":"vacation"}]`
  )
  `{"week":["whole","whole","whole","whole","whole","neither","neither"],`
    + `"holidays":{"worked":[],"own":[]},"allowance":{"start":20819,"from_last_year":8,`
    + `"from_this_year":0,"earning":{"rate":2.00,"period":"month","timing":"month_start"},`
    + `"carryover_limit":10,"carryover_month":3},"extras":[],"bookings":[`
    + bookings.join(",")
    + `],"is_example":false}`
}

fn expect_july_year(tab: BrowserTab) {
  expect year_on_show(tab) == "2026–27" and figures(tab) == "16 0 11 5"
  expect tab.is_visible("Overdrawn from Aug 13, 2027 until Sep 1, 2027, by up to 1 day.")
  expect tab.count(css(".day:disabled")) == 184 and tab.is_enabled(cell("2027-01-01"))
}

test "an old plan or backup has a January year, and a new one keeps the month that she chose" {
  set_time_limit(120s)
  tab = open_with_text(old_plan())
  expect year_on_show(tab) == "2027" and figures(tab) == "28 10 13 5"
  tab.click("Week and allowance")
  tab.type("Leave year starts in", "July")
  expect tab.value("Count from") == "2027-01-01"
  tab.click("Save")
  expect_july_year(tab)
  tab.reload()
  expect_july_year(tab)

  choose(tab, "Back up or restore")
  tab.click("Save a backup")
  tab.add_file("new.json", "application/json", tab.downloads()[0].body)
  tab.add_file("old.json", "application/json", old_plan().bytes)
  tab.type(css("input[type=file]"), "old.json")
  expect year_on_show(tab) == "2027" and figures(tab) == "28 10 13 5"
  choose(tab, "Back up or restore")
  tab.type(css("input[type=file]"), "new.json")
  expect_july_year(tab)
}
