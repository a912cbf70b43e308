import test_tabs { BrowserTab, css, open_tab }
import ../browsing {
  add_spare, after_the_plan, conditions_of, open_station, outline_of, pick, saved_in, shelf_of,
  show_spring, start_spare, toggle,
}
import ../rules/helpers { station_of }

with test_tabs

// The example's spring list, after its five swaps.
fn winter() -> BrowserTab {
  tab = after_the_plan()
  show_spring(tab)
  tab
}

// Receives the whole order, apart from these entries.
fn receive(tab: BrowserTab, entries: [(Str, Str)] = []) {
  tab.click("The ship has come")
  for (name, entry) in entries { tab.type(name, entry) }
  tab.click("Receive")
}

fn replaced_on_board(tab: BrowserTab) -> List<Text> {
  tab.texts(css(".line-text", showing: "replaced")).sorted()
}

test "the form lists the order's types alphabetically, as its table does, each at its quantity" {
  tab = open_station(station_of([
    ("A", "Valve (failed)\nbelt (missing)\nÉcrou (missing)\nValve (missing)\nFan"),
  ]))
  show_spring(tab)
  names: List<Text> = ["belt", "Écrou", "Valve"]
  expect tab.texts(css("tbody td:first-child")) == names
  tab.click("The ship has come")
  expect tab.texts(css(".lot label")) == names
    and names.map(name => tab.value(name)) == ["1", "1", "2"]
  tab.click("Receive")
  tab.click("Workshop")
  expect shelf_of(tab) == ["belt #3", "Écrou #4", "Valve #5", "Valve #6"]
}

test "after the whole order and the spring list, all five machines run" {
  set_time_limit(120s)
  tab = winter()
  receive(tab)
  expect tab.texts(css(".tally")) == ["3 of 5 running"]
  expect tab.is_visible("Nothing needs ordering.") and not tab.is_visible("The ship has come")
  expect tab.has_text(css(".summary"), "moves, 24 h 15 min of work")
  expect tab.texts(css(".forecast")) == ["5 of 5 will run after these moves."]
  expect tab.count(css(".alert, .stops, .badge.danger")) == 0
  expect tab.count(css(".errand h3", showing: "Starter #48")) == 0

  while tab.texts(css(".errand h3")).first() is some(next) {
    tab.click(css(".errand .primary"))
    if next == "Battery #46 20 min" { tab.click("Take it") }
  }

  tab.click("Workshop")
  expect conditions_of(tab) == ["Running"; 5]
  expect outline_of(tab, "Generator 2")[1] == "Fuel pump #52"
  expect outline_of(tab, "Generator 2").last() == "Block heater (optional) #51"
  expect shelf_of(tab) == [
    "Starter replaced #3",
    "Rotor replaced #6",
    "FP-4 pump replaced #21",
    "Track replaced #35",
    "K3 diesel replaced #39",
    "Fuel pump missing",
    "Starter #40",
    "Water pump #41",
    "Regulator replaced #44",
    "Water pump replaced #49",
    "FP-4 pump #53",
    "Starter #60",
    "Water pump #62",
  ]
}

test "without the rotor the list warns of Generator 1 alone, and a second delivery brings it" {
  tab = winter()
  receive(tab, entries: [("Rotor", "0")])
  expect tab.has_text(css(".summary"), "moves, 19 h 15 min of work")
  expect tab.texts(css(".forecast")) == ["4 of 5 will run after these moves. Generator 1 won't."]
  expect tab.texts(css(".alert")) == ["Generator 1 runs now, and won't after these moves."]
  expect tab.texts(css("tbody td")) == ["Rotor", "1", "Generator 1 › Alternator › Rotor"]

  receive(tab)
  expect tab.texts(css(".errand h3")).has("Rotor #62 2 h 30 min")
  expect tab.has_text(css(".summary"), "moves, 24 h 15 min of work")
  expect tab.texts(css(".forecast")) == ["5 of 5 will run after these moves."]
}

test "one Undo takes a delivery back, and its marks last until a part is marked as sound" {
  tab = winter()
  before = saved_in(tab)
  receive(tab)
  tab.press("ctrl+z")
  expect saved_in(tab) == before and tab.texts(css(".summary")) == ["9 moves, 7 h 55 min of work"]

  tab.click("Redo")
  tab.reload()
  tab.click("Station file")
  tab.click("Download a copy")
  other = open_tab("/", browser: "laptop")
  other.add_file("copy.json", "application/json", tab.downloads()[0].text().bytes)
  other.click("Station file")
  other.type("Open a copy…", "copy.json")
  expect replaced_on_board(other) == [
    "Engine replaced #39",
    "FP-4 pump replaced #21",
    "Left track replaced #35",
    "Regulator replaced #44",
    "Rotor replaced #6",
    "Starter replaced #3",
    "Water pump replaced #49",
  ]
  show_spring(other)
  expect other.is_visible("Nothing needs ordering.")

  other.click("Workshop")
  pick(other, 49, "Mark as sound")
  pick(other, 49, "Mark as failed")
  show_spring(other)
  expect other.texts(css("tbody td")) == ["Water pump", "1", "Shelf"]
}

test "the form refuses a wrong number, or nothing at all, and says why" {
  tab = winter()
  before = saved_in(tab)
  tab.click("The ship has come")
  for entry in ["3", "-1", "1.5", "", "two", "99999999999999999999"] {
    tab.type("FP-4 pump", entry)
    tab.press("enter")
    expect tab.texts(css("dialog [role=alert]")) == ["Enter a whole number from 0 to 2."]
    expect tab.is_disabled("Receive")
  }

  for name in tab.texts(css(".lot label")) { tab.type(name, "0") }
  tab.press("enter")
  expect tab.texts(css("dialog [role=alert]")) == ["At least one part must have come."]
  expect tab.is_disabled("Receive") and saved_in(tab) == before
}

test "on a phone, the end of a long form can be reached" {
  long = List.filled_by(90, at => "Bolt {at + 1} (failed)").join("\n")
  tab = open_station(station_of([("A", long)]))
  tab.resize(360, 740)
  show_spring(tab)
  tab.click("The ship has come")
  expect not tab.overflows_horizontally(css("dialog"))
  tab.type("Bolt 90", "0")
  tab.click("Receive")
  expect saved_in(tab).replaced.size == 89 and tab.count(css("tbody tr", showing: "Bolt 90")) == 1
}

test "what another tab has received meanwhile can't be received again" {
  first = open_station(station_of([("A", "Pump (missing)\nPump (missing)\nFan (missing)")]))
  second = open_tab("/")
  for tab in [first, second] { show_spring(tab) }
  second.click("The ship has come")
  receive(first, entries: [("Pump", "1")])
  expect second.texts(css(".lot label")) == ["Pump"] and second.is_disabled("Receive")
  expect second.texts(css("dialog [role=alert]")) == ["Enter a whole number from 0 to 1."]
  receive(first)
  expect second.count(css("dialog")) == 0 and saved_in(second).parts.size == 3
}

test "a type that another tab puts on order meanwhile isn't taken to have come" {
  first = open_station(station_of([("A", "Pump (missing)\nFan")]))
  second = open_tab("/")
  show_spring(second)
  second.click("The ship has come")
  pick(first, 1, "Mark as failed")
  expect second.value("Fan") == "0"
  second.click("Receive")
  expect second.texts(css("tbody td")) == ["Fan", "1", "A › Fan"]
}

test "a new engine has the turbo that only the second engine has, whether it's delivered or added" {
  tab = open_station(station_of([
    ("A", "Engine\n  Pump"),
    ("B", "Engine (failed)\n  Pump\n  Turbo"),
  ]))
  show_spring(tab)
  receive(tab)
  while tab.count(css(".errand")) > 0 { tab.click(css(".errand .primary")) }
  tab.click("Workshop")
  expect outline_of(tab, "B") == ["Engine #6", "Pump #7", "Turbo #8"]
  expect conditions_of(tab) == ["Running", "Running"]

  start_spare(tab, "Engine")
  toggle(tab, "It has sound pieces, outlined as in #3")
  tab.click("Add")
  expect shelf_of(tab)[3..] == ["Engine #9", "Pump missing", "Turbo missing"]
}

test "a spare's pump has a seal, though its pattern's pump has gone" {
  tab = open_station(station_of([
    ("A", "Engine (failed, 240 min)\n  Pump\n    Seal\nFan (missing)"),
    ("B", "Engine\n  Pump (failed)\n    Seal"),
  ]))
  tab.click("Done with swap 1")
  show_spring(tab)
  receive(tab, entries: [("Fan", "0"), ("Pump", "0")])
  tab.click("Workshop")
  add_spare(tab, "Engine")
  expect shelf_of(tab).reversed()[..3] == ["Seal #12", "Pump #11", "Engine #10"]
}
