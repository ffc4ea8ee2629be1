import test_tabs { BrowserTab, css }
import ./calendar { Brush }
import ./samples { berlin, days }
import ./screens { open_with, vacation }

with test_tabs

fn choose(tab: BrowserTab, item: Str) {
  tab.click("More")
  tab.click(item)
}

test "a backup brings back a year that was erased, and another file is refused" {
  var plan = berlin()
  plan.paint(days("2027-12-31", "2028-01-03"), Brush {})
  tab = open_with(plan)
  choose(tab, "Back up or restore")
  tab.click("Save a backup")
  tab.click("Close")
  choose(tab, "Erase all leave in 2027")
  expect vacation(tab, 12) == ""
  tab.click("Next year")
  expect vacation(tab, 1) == "3"
  tab.click("Previous year")

  tab.add_file("other.json", "application/json", `{"week": 5}`.bytes)
  tab.add_file("backup.json", "application/json", tab.downloads()[0].body)
  choose(tab, "Back up or restore")
  tab.type(css("input[type=file]"), "other.json")
  expect tab.is_visible("That file isn't a backup from this page.")
  tab.type(css("input[type=file]"), "backup.json")
  expect vacation(tab, 12) == "31"
  tab.click("Undo")
  expect vacation(tab, 12) == ""
}

test "the shortcuts are listed" {
  tab = open_with(berlin())
  choose(tab, "Keyboard shortcuts")
  expect tab.is_visible("Paint unpaid leave")
}
