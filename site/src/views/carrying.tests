import test_tabs { BrowserTab, css, open_tab, wait }
import ../browsing { conditions_of, open_example, open_station, outline_of, pick, shelf_of }
import ../rules/helpers { protect, station_of }
import ../rules/station { Station }

with test_tabs

fn pair() -> Station {
  station_of([("A", "Engine (failed)\n  Pump"), ("B", "Engine\n  Pump\n    Seal\nFan")])
}

fn part(number: Int) -> Text { css(".tag", text: "#{number}") }
fn machine(name: Str) -> Text { css("h2", text: name) }

fn hold(tab: BrowserTab, number: Int, over: Str) {
  tab.point_at(part(number), 4.0, 4.0)
  tab.pointer_down()
  tab.point_at(over, 20.0, 8.0)
}

test "a dragged part carries everything inside it, and what was there goes to the shelf" {
  tab = open_station(pair())
  hold(tab, 3, machine("A"))
  expect tab.texts(css(".load > *")) == ["Engine #3", "with 2 parts inside", "→ A › Engine"]
  expect tab.texts(css(".carried .tag")) == ["#3", "#4", "#5"]
  expect tab.texts(css(".landing .tag")) == ["#1"]
  tab.pointer_up()
  expect outline_of(tab, "A") == ["Engine #3", "Pump #4", "Seal #5"]
  expect outline_of(tab, "B") == ["Engine lent", "Fan #6"]
  expect shelf_of(tab) == ["Engine failed #1", "Pump #2"]
  expect conditions_of(tab) == ["Running", "Down, 1 fault"]
  expect tab.is_visible("Engine #1 went to the shelf.")
}

test "a piece can be dragged to the shelf and back" {
  tab = open_station(pair())
  tab.drag(part(4), machine("Shelf"))
  expect shelf_of(tab) == ["Pump #4", "Seal #5"] and outline_of(tab, "B")[1] == "Pump on shelf"
  tab.drag(part(4), machine("B"))
  expect shelf_of(tab).is_empty() and conditions_of(tab)[1] == "Running"
}

test "a part stays put if it doesn't fit, if it's dropped off the board, or on Escape" {
  tab = open_station(pair())
  hold(tab, 6, machine("A"))
  expect tab.is_visible("Fits nowhere here")
  tab.pointer_up()
  tab.drag(part(3), css("h1"))
  hold(tab, 3, machine("A"))
  tab.press("escape")
  tab.pointer_up()
  expect tab.is_disabled("Undo") and tab.count(css(".load, .carried, dialog")) == 0
}

test "taking a part from a protected machine by hand needs a yes" {
  var built = pair()
  protect(edit built, 2)
  tab = open_station(built)
  tab.drag(part(3), machine("A"))
  expect tab.is_visible("Take a part from B?")
  tab.click("Cancel")
  expect conditions_of(tab) == ["Down, 1 fault", "Running"]
  tab.drag(part(3), machine("A"))
  tab.click("Take it")
  expect conditions_of(tab) == ["Running", "Down, 1 fault"]
}

test "a finger lifts a part by resting on it, and an interrupted touch moves nothing" {
  tab = open_station(pair())
  for is_interrupted in [true, false] {
    tab.finger_down(part(6), 4.0, 4.0)
    wait(1s)
    tab.finger_move(machine("Shelf"), 10.0, 8.0)
    if is_interrupted { tab.cancel_touch() } else { tab.finger_up() }
    expect shelf_of(tab).size == (if is_interrupted { 0 } else { 1 })
  }
}

test "holding a part at the edge scrolls to the machines that are out of sight" {
  tab = open_example()
  tab.resize(1000, 800)
  tab.point_at(part(9), 4.0, 4.0)
  tab.pointer_down()
  tab.point_at(css(".yard"), tab.bounding_box(css(".yard")).width - 30.0, 200.0)
  wait(4s)
  expect tab.texts(css(".load .to")) == ["→ Generator 3 › Battery"]
}

test "a yes does nothing if another tab has struck the part off meanwhile" {
  var built = pair()
  protect(edit built, 2)
  tab = open_station(built)
  tab.drag(part(3), machine("A"))
  other = open_tab("/")
  pick(other, 3, "Strike off the records")
  other.click("Take it")
  tab.click("Take it")
  expect outline_of(tab, "A") == ["Engine failed #1", "Pump #2"]
  expect outline_of(tab, "B") == ["Engine missing", "Fan #6"]
  expect tab.has_text(css(".toast"), "Another tab changed the station")
}

test "a move that takes from two protected machines names both" {
  var built = pair()
  protect(edit built, 1)
  protect(edit built, 2)
  tab = open_station(built)
  tab.drag(part(3), machine("A"))
  expect tab.is_visible("Take a part from A and B?")
}
