import json
import random
import test_tabs { BrowserTab, css, open_tab, role }
import ../browsing {
  add_spare, conditions_of, open_example, open_station, outline_of, pick, saved_in, shelf_of,
  start_own, start_spare, toggle,
}
import ../rules/condition
import ../rules/helpers { station_of }
import ../rules/layout { MachineId, PartId }
import ../rules/station { Position }

with test_tabs

fn truck() -> Station {
  station_of([("A", "Engine (100 min)\n  Pump (10 min)\nFan (missing)")])
}

test "a position of a new type is added inside a part, and its time is used by the plan" {
  tab = open_station(station_of([("A", "Engine")]))
  pick(tab, 1, "Add a position inside…")
  expect tab.is_disabled("Add")
  tab.type("Name", " Belt ")
  tab.type("Minutes to remove this new type", "12")
  tab.type("It now holds", "A failed part")
  tab.click("Add")
  expect outline_of(tab, "A") == ["Engine #1", "Belt failed #2"]

  add_spare(tab, "belt")
  expect shelf_of(tab) == ["Belt #3"] and tab.texts(css(".step h4")) == ["Belt #3 24 min"]
}

test "a new position's part has no pieces, and a failed spare's pieces are sound" {
  tab = start_own([("A", "Engine\n  Pump")])
  tab.click("Add a position to A")
  tab.type("Name", "Reserve")
  tab.type("Type of part", "Engine")
  tab.press("enter")
  expect outline_of(tab, "A") == ["Engine #1", "Pump #2", "Reserve #3"]

  tab.click("Add a position to A")
  tab.type("Name", "Fan")
  tab.type("It now holds", "Nothing")
  tab.click("Add")
  expect outline_of(tab, "A")[3..] == ["Fan missing"] and conditions_of(tab) == ["Down, 1 fault"]

  start_spare(tab, "Engine")
  toggle(tab, "It has failed")
  tab.click("Add")
  expect shelf_of(tab) == ["Engine failed #4", "Pump #5"]
  expect saved_in(tab).contents(PartId(4)) == [PartId(4), PartId(5)]
}

test "a position can be renamed and made optional" {
  tab = open_station(truck())
  tab.click(css(".name", text: "Fan"))
  tab.click("Edit the position…")
  tab.type("Name", "Cab fan")
  tab.click("Required for running")
  tab.click("Save")
  expect outline_of(tab, "A")[2] == "Cab fan (optional) missing"
    and conditions_of(tab) == ["Running"]
}

test "a part can be recorded in an empty position, and one of the wrong type doesn't count" {
  tab = open_station(truck())
  tab.click(css(".name", text: "Fan"))
  tab.click("Record a part here…")
  tab.click("Add")
  expect conditions_of(tab) == ["Running"]

  pick(tab, 3, "Edit the part…")
  tab.type("Type of part", "Pump")
  tab.type("Note", "Not a fan at all")
  tab.click("Save")
  expect outline_of(tab, "A")[2] == "Fan wrong type #3" and conditions_of(tab) == ["Down, 1 fault"]
  tab.click(css(".tag", text: "#3"))
  expect tab.texts(css(".about > *")) == ["Pump #3", "10 min to remove", "Not a fan at all"]
}

test "a spare module comes with pieces like another's" {
  tab = open_station(truck())
  add_spare(tab, "Engine")
  expect shelf_of(tab) == ["Engine #3", "Pump #4"]
}

test "a spare module has the pieces of a piece that the other has lent" {
  tab = open_station(station_of([("A", "Engine\n  Pump\n    Seal")]))
  tab.drag(css(".tag", text: "#2"), css("h2", text: "Shelf"))
  add_spare(tab, "Engine")
  expect shelf_of(tab) == ["Pump #2", "Seal #3", "Engine #4", "Pump #5", "Seal #6"]
}

test "a spare's bare piece follows its own type's pattern, unless it's inside a new part of that type" {
  tab = open_station(station_of([("A", "Engine\n  Pump"), ("B", "Engine\n  Pump\n    Seal")]))
  add_spare(tab, "Engine")
  expect shelf_of(tab) == ["Engine #6", "Pump #7", "Seal #8"]

  tab.store(:unsent, "station", json.encode(station_of([("A", "Box\n  Box")])))
  add_spare(tab, "Box")
  expect shelf_of(tab) == ["Box #3", "Box #4"]
}

test "a spare that's only a housing has its pieces missing, and the plan doesn't count on them" {
  tab = open_example()
  start_spare(tab, "Alternator")
  toggle(tab, "It has sound pieces")
  expect tab.is_visible("If this is unticked, it has the same positions, and they're all empty.")
  tab.click("Add")
  expect shelf_of(tab)[2..] == ["Alternator #50", "Rotor missing", "Regulator missing"]
  expect tab.texts(css(".plan header p")) == ["5 swaps, 7 h 55 min of work"]
  expect not tab.has_text(css(".plan"), "#50")
}

test "a stripped spare gets a machine running only once there's a piece for it" {
  tab = open_station(station_of([("A", "Engine (240 min, failed)\n  Pump (50 min, failed)")]))
  start_spare(tab, "Engine")
  toggle(tab, "It has sound pieces")
  tab.click("Add")
  expect tab.count(css(".step")) == 0 and tab.texts(css(".stranded strong")) == ["A"]

  add_spare(tab, "Pump")
  expect tab.texts(css(".plan header p")) == ["2 swaps, 8 h 50 min of work"]
  tab.click("Done with swap 1")
  expect conditions_of(tab) == ["Down, 1 fault"]
  tab.click("Done with swap 1")
  expect conditions_of(tab) == ["Running"]
}

// An engine with up to three pieces, which may be optional, missing or have pieces themselves.
fn random_engine(seed: Int) -> Text {
  var rng = random.new(seed), text = "Engine\n"
  for _ in 0..=rng.below(3) {
    name = ["Pump", "Fan", "Left: Belt"][rng.below(3)]
    need = ["", "optional"][rng.below(2)]
    state = [")", "failed)", "missing)", ")\n    Seal"][rng.below(4)]
    text.add("  {name} ({need}, {state}\n")
  }

  text
}

fn positions_in(built: Station, part: PartId) -> List<Position> {
  built.slots_of(:part(part)).map(slot => built.positions[slot])
}

test "however a module is outlined or recorded, unticking the box only empties its positions" {
  set_time_limit(120s)
  start = station_of([("A", "Bay: Engine (missing)"), ("B", random_engine(each(0..6)))])
  is_spare = each(true, false)
  tab = open_station(start)
  added = PartId(start.parts.size + 1)
  var recorded = List<Station>()
  for has_pieces in [true, false] {
    if is_spare {
      start_spare(tab, "Engine")
    } else {
      tab.click(css(".name", text: "Bay"))
      tab.click("Record a part here…")
    }

    if not has_pieces { toggle(tab, "It has sound pieces") }
    expect tab.is_visible("If this is unticked, it has the same positions, and they're all empty.")
    tab.click("Add")
    recorded.push(saved_in(tab))
    tab.click("Undo")
  }

  var stripped = copy recorded[1]
  positions = positions_in(recorded[0], added)
  expect positions_in(stripped, added) == positions and not positions.is_empty()
  expect stripped.parts.keys() == start.parts.keys() + [added]

  stripped.move(added, :fitted(stripped.slots_of(:machine(MachineId(1)))[0]))
  expect condition.is_working(stripped, MachineId(1)) == positions.all(it => not it.is_required)
}

test "a form that's abandoned or has a bad time changes nothing, and starts afresh next time" {
  tab = open_station(truck())
  tab.click("Add a position to A")
  tab.type("Name", "Horn")
  tab.type("Minutes to remove this new type", "0")
  expect tab.is_disabled("Add")
  tab.press("enter")
  tab.press("escape")
  expect tab.is_disabled("Undo")
  tab.click("Add a position to A")
  expect tab.value("Name") == ""
}

test "a form closes if another tab removes what it's about" {
  tab = open_station(truck())
  pick(tab, 2, "Edit the part…")
  expect tab.count(css("dialog")) == 1
  other = open_tab("/")
  pick(other, 1, "Strike off the records")
  other.click("Undo")
  expect tab.count(css("dialog")) == 0
}

test "editing a failed part's note leaves it failed, until the box is cleared" {
  tab = open_station(station_of([("A", "Pump (failed)")]))
  pick(tab, 1, "Edit the part…")
  tab.type("Note", "Cracked")
  tab.click("Save")
  expect outline_of(tab, "A") == ["Pump failed #1"]
  pick(tab, 1, "Edit the part…")
  expect tab.value("Note") == "Cracked"
  tab.click("It has failed")
  tab.click("Save")
  expect conditions_of(tab) == ["Running"]
}

test "saving a note leaves a part failed, if another tab has marked it so meanwhile" {
  tab = open_station(station_of([("A", "Pump")]))
  pick(tab, 1, "Edit the part…")
  pick(open_tab("/"), 1, "Mark as failed")
  tab.type("Note", "Serial 17")
  tab.click("Save")
  expect outline_of(tab, "A") == ["Pump failed #1"]
}

// Opens one of the four forms that edit a record.
fn open_form(tab: BrowserTab, form: Str) {
  match form {
    "part" => pick(tab, 1, "Edit the part…")
    "position" => pick(tab, 1, "Edit the position…")
    "machine" => tab.click(css(".rename"))
    else => {
      tab.click("Part types")
      tab.click("Engine")
    }
  }
}

fn edit_field(tab: BrowserTab, field: Str) {
  match field {
    "It has failed" | "Required for running" => tab.click(field)
    "Pump" | "Fan" => {
      tab.type("Interchangeable with", field)
      tab.click(role(:option, field))
    }
    "Type of part" => {
      tab.type(field, "Fan")
      tab.press("tab")
    }
    "Picture" => tab.type(field, "Vehicle")
    else => tab.type(field, "12")
  }
}

fn after_edits_in_turn(form: Str, fields: [Str]) -> Station {
  tab = open_tab("/", browser: "alone")
  tab.store(:unsent, "station", json.encode(truck()))
  for field in fields {
    open_form(tab, form)
    edit_field(tab, field)
    tab.click("Save")
  }

  saved_in(tab)
}

// The form is open in a tab for each field, and in one more that's saved last with no edit.
fn after_edits_together(form: Str, fields: [Str]) -> Station {
  idle = open_station(truck())
  tabs = fields.map(_ => open_tab("/"))
  for tab in tabs + [idle] { open_form(tab, form) }
  for at, field in fields {
    edit_field(tabs[at], field)
    tabs[at].click("Save")
  }

  idle.click("Save")
  saved_in(idle)
}

test "edits to different fields all last, whether or not their forms were open at the same time" {
  set_time_limit(120s)
  (form, fields) = each(
    ("part", ["Type of part", "Note", "It has failed"].list()),
    ("position", ["Name", "Type of part", "Required for running"].list()),
    ("machine", ["Name", "Picture"].list()),
    ("type", ["Minutes to remove", "Pump", "Fan", "Name"].list()),
  )
  expect after_edits_together(form, fields) == after_edits_in_turn(form, fields)
}
