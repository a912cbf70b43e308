import test_tabs { css }
import ../browsing { conditions_of, open_station, outline_of, pick, shelf_of }
import ../rules/helpers { protect, station_of }
import ../rules/station { Station }

with test_tabs

fn pair() -> Station {
  station_of([("A", "Engine\n  Pump"), ("B", "Pump\nTrack (missing)")])
}

test "marking a part as failed stops its machine and brings a proposal" {
  tab = open_station(pair())
  pick(tab, 2, "Mark as failed")
  expect outline_of(tab, "A") == ["Engine #1", "Pump failed #2"]
  expect tab.texts(css(".step h4")) == ["Pump #3 1 h 30 min"]
  pick(tab, 2, "Mark as sound")
  expect conditions_of(tab)[0] == "Running" and tab.count(css(".step")) == 0
}

test "a part can be moved by the keys alone" {
  tab = open_station(pair())
  tab.press_in("Parts of A", "down")
  for key in ["enter", "m", "o", "right", "down", "enter"] { tab.press(key) }
  expect outline_of(tab, "B") == ["Pump #2", "Track missing"] and shelf_of(tab) == ["Pump #3"]
  expect tab.is_focused("Parts of A")
}

test "removing a position shelves its part, and striking off a part takes its contents" {
  tab = open_station(pair())
  pick(tab, 3, "Remove the position")
  expect outline_of(tab, "B") == ["Track missing"] and shelf_of(tab) == ["Pump #3"]
  pick(tab, 1, "Strike off the records")
  expect outline_of(tab, "A") == ["Engine missing"]
  expect tab.is_visible("Struck off Engine #1, with 1 part inside.")
  tab.click("Undo")
  expect outline_of(tab, "A") == ["Engine #1", "Pump #2"]
}

test "an assembly can be folded, which opens no menu" {
  tab = open_station(pair())
  tab.click(css("[data-line=machine-1-1] .tree-arrow"))
  expect outline_of(tab, "A") == ["Engine #1"] and tab.count(css("[role=menu]")) == 0
}

test "removing a protected machine's position, or striking off its part, needs a yes" {
  item = each("Remove the position", "Strike off the records")
  var built = pair()
  protect(edit built, 1)
  tab = open_station(built)
  pick(tab, 2, item)
  expect tab.is_visible("Take a part from A?")
  tab.click("Cancel")
  expect outline_of(tab, "A") == ["Engine #1", "Pump #2"] and tab.count(css(".toast")) == 0
  pick(tab, 2, item)
  tab.click("Take it")
  expect not outline_of(tab, "A").has("Pump #2") and tab.count(css(".toast")) == 1
}
