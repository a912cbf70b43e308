import test_tabs { css, role }
import ../browsing { open_example, open_station }
import ../rules/helpers { station_of }

with test_tabs

fn pumps() -> Station {
  station_of([("A", "P4 (90 min, failed)")], shelf: "P5 (20 min)\nP5\nP5 (failed)\nHorn (missing)")
}

test "recording a match and a time changes the table and the plan" {
  tab = open_station(pumps())
  expect tab.count(css(".step")) == 0
  tab.click("Part types")
  tab.click("P4")
  tab.type("Minutes to remove", "75")
  tab.type("Interchangeable with", "p5")
  tab.click(role(:option, "P5"))
  tab.click("Save")
  expect tab.texts(css("tbody td")) == [
    "Horn", "", "30 min", "0", "0", "P4", "P5", "1 h 15 min", "0", "1", "P5", "P4", "20 min", "2",
    "1",
  ]
  tab.click("Workshop")
  expect tab.texts(css(".step h4")) == ["P5 #2 1 h 35 min"]
}

test "two types can't share a name, and only an unused one can be removed" {
  tab = open_station(pumps())
  tab.click("Part types")
  tab.click("P4")
  tab.type("Name", "p5 ")
  expect tab.is_disabled("Save") and not tab.is_visible("Remove this unused type")
  tab.click("Cancel")
  tab.click("Horn")
  tab.click("Remove this unused type")
  expect tab.texts(css("tbody button")) == ["P4", "P5"]
}

test "a match outlasts a change of time, and the plan does without it once it's withdrawn" {
  tab = open_example()
  tab.click("Part types")
  tab.click("FP-5 pump")
  tab.type("Minutes to remove", "5")
  tab.press("enter")
  tab.click("Workshop")
  expect tab.texts(css(".step h4")).last() == "FP-5 pump #30 1 h"

  tab.click("Part types")
  tab.click("FP-4 pump")
  tab.click(css(".chip-remove"))
  tab.click("Save")
  tab.click("Workshop")
  expect tab.texts(css(".plan h2")) == ["2 of 5 can run"]
}
