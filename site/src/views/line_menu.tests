import test_tabs { BrowserTab, css, open_tab, role }
import ../browsing {
  add_spare, conditions_of, open_example, open_station, outline_of, pick, saved_in, shelf_of,
  show_spring,
}
import ../example
import ../rules/helpers { protect, station_of }
import ../rules/station { Station }

with test_tabs

fn pair() -> Station {
  station_of([("A", "Engine\n  Pump"), ("B", "Pump\nTrack (missing)")])
}

test "marking a part as failed stops its machine and brings a swap" {
  tab = open_station(pair())
  pick(tab, 2, "Mark as failed")
  expect outline_of(tab, "A") == ["Engine #1", "Pump failed #2"]
  expect tab.texts(css(".step h4")) == ["Pump #3 1 h 30 min"]
  pick(tab, 2, "Mark as sound")
  expect conditions_of(tab)[0] == "Running" and tab.count(css(".step")) == 0
}

test "a part can be moved by the keys alone" {
  tab = open_station(pair())
  tab.press_in("Parts of A", "down")
  for key in ["enter", "m", "o", "right", "down", "enter"] { tab.press(key) }
  expect outline_of(tab, "B") == ["Pump #2", "Track missing"] and shelf_of(tab) == ["Pump #3"]
  expect tab.is_focused("Parts of A")
}

test "removing a position shelves its part, and striking off a part takes its contents" {
  tab = open_station(pair())
  pick(tab, 3, "Remove the position")
  expect outline_of(tab, "B") == ["Track missing"] and shelf_of(tab) == ["Pump #3"]
  pick(tab, 1, "Strike off the records")
  expect outline_of(tab, "A") == ["Engine missing"]
  expect tab.is_visible("Struck off Engine #1, with 1 part inside.")
  tab.click("Undo")
  expect outline_of(tab, "A") == ["Engine #1", "Pump #2"]
}

test "an assembly can be folded, which opens no menu" {
  tab = open_station(pair())
  tab.click(css("[data-line=machine-1-1] .tree-arrow"))
  expect outline_of(tab, "A") == ["Engine #1"] and tab.count(css("[role=menu]")) == 0
}

test "removing a protected machine's position, or striking off its part, needs a yes" {
  item = each("Remove the position", "Strike off the records")
  var built = pair()
  protect(edit built, 1)
  tab = open_station(built)
  pick(tab, 2, item)
  expect tab.is_visible("Take a part from A?")
  tab.click("Cancel")
  expect outline_of(tab, "A") == ["Engine #1", "Pump #2"] and tab.count(css(".toast")) == 0
  pick(tab, 2, item)
  tab.click("Take it")
  expect not outline_of(tab, "A").has("Pump #2") and tab.count(css(".toast")) == 1
}

// Opens the menu of a machine's position, and returns what it says about borrowing, if anything.
fn offer_at(tab: BrowserTab, machine: Str, position: Str) -> Text? {
  if tab.count(css("[role=menu]")) > 0 { tab.press("escape") }
  tab.click(css(".machine[aria-label='{machine}'] .name", text: position))
  expect tab.is_visible("Edit the position…")
  tab.texts(css("[role=menuitem]"))
    .first_where(item => ["Borrow", "Fit", "Nothing"].any(word => item.starts_with(word)))
}

fn heater_offer(tab: BrowserTab) -> Text? { offer_at(tab, "A", "Heater") }

// Closes the open menu first.
fn mark(tab: BrowserTab, number: Int, state: Str) {
  tab.press("escape")
  pick(tab, number, "Mark as {state}")
}

const unheated = ("A", "Fan\nHeater (optional, missing)")
const stranded = "Belt (missing)\nHeater"
const from_generator_3 = "Borrow Block heater #47 from Generator 3, 40 min"

test "borrowing a block heater leaves the plan as it was, is listed for spring, and can be undone" {
  tab = open_example()
  expect offer_at(tab, "Generator 2", "Block heater") == from_generator_3
  tab.click(from_generator_3)
  expect outline_of(tab, "Generator 2").last() == "Block heater (optional) #47"
  expect tab.texts(css(".plan header > *")) == ["3 of 5 can run", "5 swaps, 7 h 55 min of work"]
  expect saved_in(tab).home == example.midwinter.home

  show_spring(tab)
  expect tab.texts(css(".summary")) == ["1 move, 40 min of work"]
  expect tab.texts(css(".errand h3")) == ["Block heater #47 40 min"]
  tab.click("Undo")
  expect saved_in(tab) == example.midwinter and tab.is_disabled("Undo")
}

test "nothing is borrowed from a machine that will run, and other positions' menus say nothing" {
  tab = open_example()
  _ = offer_at(tab, "Generator 2", "Block heater")
  tab.click(from_generator_3)
  expect offer_at(tab, "Generator 3", "Block heater") == "Nothing to borrow"
  expect tab.is_disabled("Nothing to borrow")
  expect offer_at(tab, "Generator 1", "Block heater") is none
  expect offer_at(tab, "Generator 2", "Fuel pump") is none
}

test "the time includes taking out a failed part, which goes to the shelf" {
  tab = open_example()
  pick(tab, 10, "Mark as failed")
  expect offer_at(tab, "Generator 1", "Block heater")
    == "Borrow Block heater #47 from Generator 3, 1 h"
  tab.press("escape")
  add_spare(tab, "Block heater")
  expect offer_at(tab, "Generator 1", "Block heater")
    == "Fit Block heater #50 from the shelf, 40 min"
  tab.click("Fit Block heater #50 from the shelf, 40 min")
  expect outline_of(tab, "Generator 1").last() == "Block heater (optional) #50"
  expect shelf_of(tab) == ["Block heater failed #10", "Starter #48", "Water pump failed #49"]
  expect tab.is_visible("Block heater #10 went to the shelf.")
}

test "the least important machine lends, if its part is sound" {
  tab = open_station(station_of([unheated, ("B", stranded), ("C", stranded)]))
  expect heater_offer(tab) == "Borrow Heater #3 from C, 1 h"
  tab.press("escape")
  tab.point_at("Move C", 10.0, 10.0)
  tab.pointer_down()
  tab.point_at(css(".machine[aria-label='B']"), 20.0, 60.0)
  tab.pointer_up()
  expect tab.texts(css(".machine h2")) == ["A", "C", "B"]
  expect heater_offer(tab) == "Borrow Heater #2 from B, 1 h"
  mark(tab, 2, "failed")
  expect heater_offer(tab) == "Borrow Heater #3 from C, 1 h"
}

test "a spare that the plan fits or carries isn't proposed" {
  fitted = open_station(station_of([unheated, ("B", "Heater (missing)")], shelf: "Heater"))
  expect heater_offer(fitted) == "Nothing to borrow"
  fitted.close()

  shelf = "Engine\n  Heater (optional)"
  tab = open_station(station_of([unheated, ("B", "Engine (missing)")], shelf: shelf))
  expect heater_offer(tab) == "Nothing to borrow"
  mark(tab, 2, "failed")
  expect heater_offer(tab) == "Fit Heater #3 from the shelf, 1 h"
}

test "a proposed part is complete, may be of a matching type, and brings its pieces" {
  tab = open_station(station_of([unheated], shelf: "Heater\n  Element (failed)\nStove\nStove"))
  expect heater_offer(tab) == "Nothing to borrow"
  tab.press("escape")
  tab.click("Part types")
  tab.click("Stove")
  tab.type("Interchangeable with", "heat")
  tab.click(role(:option, "Heater"))
  tab.click("Save")
  tab.click("Workshop")
  expect heater_offer(tab) == "Fit Stove #4 from the shelf, 30 min"
  mark(tab, 3, "sound")
  expect heater_offer(tab) == "Fit Heater #2 from the shelf, 30 min"
  tab.click("Fit Heater #2 from the shelf, 30 min")
  expect outline_of(tab, "A") == ["Fan #1", "Heater (optional) #2", "Element #3"]
}

test "a running machine doesn't lend even an optional part" {
  tab = open_station(station_of([unheated, ("B", "Fan\nHeater (optional)")]))
  expect heater_offer(tab) == "Nothing to borrow"
}

test "each position is offered its own part back" {
  heated = "Fan\nHeater (optional)"
  var built = station_of([("A", heated), ("B", heated)])
  for number in [2, 4] { built.move(PartId(number), :shelf) }
  tab = open_station(built)
  expect heater_offer(tab) == "Fit Heater #2 from the shelf, 30 min"
  expect offer_at(tab, "B", "Heater") == "Fit Heater #4 from the shelf, 30 min"
}

test "an open menu follows another tab's changes, and its proposal can be taken by the keys" {
  tab = open_station(station_of([unheated, ("B", stranded), ("C", stranded)]))
  expect heater_offer(tab) == "Borrow Heater #3 from C, 1 h"
  open_tab("/").click("Protect C")
  expect tab.is_visible("Borrow Heater #2 from B, 1 h")
  for key in ["b", "enter"] { tab.press(key) }
  expect outline_of(tab, "A") == ["Fan #1", "Heater (optional) #2"]
  expect tab.attribute("Protect C", "aria-pressed") == "true"
}

test "a long proposal can be read to its end on a phone" {
  donor = "Emergency generator in the old vehicle shed"
  tab = open_station(station_of([unheated, (donor, stranded)]))
  tab.resize(360, 740)
  expect heater_offer(tab) == "Borrow Heater #2 from {donor}, 1 h"
  expect not tab.overflows_horizontally(css("[role=menu]"))
}
