import test_tabs { css, open_tab, wait }
import ../browsing { conditions_of, open_example, open_station, outline_of }
import ../rules/helpers { station_of }

with test_tabs

const one_pump = [("A", "Pump (failed)"), ("B", "Pump")]

test "dragging a machine to the front gives it first call on the parts" {
  tab = open_station(station_of(one_pump))
  expect tab.texts(css(".outlook")) == ["Runs after 1 swap", "Stops, to lend its parts"]
  tab.point_at("Move B", 10.0, 10.0)
  tab.pointer_down()
  tab.point_at(css(".machines"), 40.0, 60.0)
  tab.pointer_up()
  expect tab.texts(css(".machine :is(h2, .priority)")) == ["Priority 1", "B", "Priority 2", "A"]
  expect tab.texts(css(".outlook")) == ["Keeps running", "Waits for the ship"]
}

test "protecting the donor withdraws the swap" {
  tab = open_station(station_of(one_pump))
  expect tab.count(css(".step")) == 1
  tab.click("Protect B")
  expect tab.count(css(".step")) == 0 and tab.attribute("Protect B", "aria-pressed") == "true"
  tab.click("Protect B")
  expect tab.count(css(".step")) == 1
}

test "a swap can be undone and redone, by the buttons or the keys" {
  tab = open_station(station_of(one_pump))
  expect tab.is_disabled("Undo")
  tab.click("Done with swap 1")
  tab.press("ctrl+z")
  expect conditions_of(tab) == ["Down, 1 fault", "Running"]
  tab.click("Redo")
  expect conditions_of(tab) == ["Running", "Down, 1 fault"]
}

test "two tabs share the station, and neither can undo over the other's work" {
  (first, second) = (open_example(), open_tab("/"))
  first.click("Done with swap 4")
  expect conditions_of(second)[1] == "Running" and first.is_enabled("Undo")
  second.click("Protect Snowcat Skua")
  expect first.is_disabled("Undo")
  expect first.texts(css(".plan h2")) == ["2 of 5 can run"]
}

test "the end of a long outline can be reached" {
  long = List.filled_by(90, at => "Bolt {at + 1} (failed)").join("\n")
  tab = open_station(station_of([("A", long)]))
  tab.scroll_by(css(".yard"), 0.0, 5000.0)
  wait(1s)
  expect outline_of(tab, "A").last() == "Bolt 90 failed #90"
}
