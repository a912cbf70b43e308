// Typing a name, in any of the forms.
import json
import test_tabs { BrowserTab, css, open_tab, role }
import ../browsing {
  add_machine, add_spare, conditions_of, open_station, outline_of, pick, saved_in,
}
import ../rules/helpers { station_of }
import ../rules/station { Station }

with test_tabs

fn plan_of(tab: BrowserTab) -> List<Text> { tab.texts(css(".step :is(h4, dd)")) }

test "a doubled or no-break space in an outline makes no second type" {
  tab = open_station(Station())
  add_machine(tab, "A", "Fuel pump (failed)")
  add_machine(tab, "B", "Fuel{each("  ", "\u{a0}")}pump\nBelt (missing)")
  expect plan_of(tab)
    == ["Fuel pump #2 1 h 30 min", "B › Fuel pump", "A › Fuel pump", "Fuel pump #1"]
  tab.click("Part types")
  expect tab.texts(css("tbody button")) == ["Belt", "Fuel pump"]
}

test "a spare whose type is typed with two spaces is fitted" {
  tab = open_station(station_of([("A", "Fuel pump (failed)")]))
  add_spare(tab, "Fuel  pump")
  expect plan_of(tab) == ["Fuel pump #2 1 h", "Shelf", "A › Fuel pump", "Fuel pump #1"]
}

test "a colon with no type after it is dropped, and one in a ratio isn't" {
  tab = open_station(Station())
  add_machine(tab, "A", "Engine: (failed)\n  Pump")
  add_machine(tab, "B", "Engine:\n  Pump\nFan (failed)")
  expect outline_of(tab, "B")[0] == "Engine #3"
  expect plan_of(tab) == ["Engine #3 1 h 30 min", "B › Engine", "A › Engine", "Engine #1"]
  add_machine(tab, "C", "Gearbox 3:1")
  expect outline_of(tab, "C") == ["Gearbox 3:1 #6"]
}

// Types the name in one of the places that take one, and saves it if that's allowed.
fn enter(tab: BrowserTab, place: Str, name: Str) {
  match place {
    "outline" => return add_machine(tab, name, "{name}\n  Left {name}: {name} (failed)")
    "new position" => tab.click("Add a position to A")
    "position" | "position's type" => pick(tab, 2, "Edit the position…")
    "spare" => tab.click("Add a spare")
    "part" => pick(tab, 2, "Edit the part…")
    "machine" => tab.click("Edit A")
    else => {
      tab.click("Part types")
      tab.click(place)
    }
  }

  is_type = place is "position's type" | "spare" | "part"
  tab.type(if is_type { "Type of part" } else { "Name" }, name)
  tab.press("enter")
}

test "wherever a name is typed, any run of spaces does just what one plain space does" {
  set_time_limit(120s)
  place = each(
    "outline",
    "new position",
    "position",
    "position's type",
    "spare",
    "part",
    "machine",
    "Fan",
    "Fuel pump",
  )
  start = station_of([("A", "Fuel pump\nFan")])
  tab = open_station(start)
  for name in ["fuel pump", "Oil cooler fan"] {
    var outcomes = List<Station>()
    for space in [" ", "  ", "\u{a0}", " \u{202f}\t\u{200b}\u{3000}"] {
      enter(tab, place, name.replace(" ", space))
      outcomes.push(saved_in(tab))
      tab.click(if tab.count(css("dialog")) == 0 { "Undo" } else { "Cancel" })
    }

    expect outcomes.all(outcome => outcome == outcomes[0])

    // Only giving a type another's name is refused.
    expect (outcomes[0] == start) == (place == "Fan" and name == "fuel pump")
  }
}

// A saved station in which B's type is a twin of A's, and has the lower number.
fn twins(name: Str) -> Station {
  var built = station_of([("B", "Twin\nSpare: Twin (missing)"), ("A", "Fuel pump (failed)")])
  built.set_priorities(built.by_priority().reversed())
  json.decode<Station>(json.encode(built).replace("Twin", name))
}

test "twins that were saved both open, and each can be timed, matched and renamed" {
  name = each("Fuel  pump", "Fuel\u{a0}pump", "Fuel pump:")
  row = each(1, 2)
  tab = open_station(twins(name))
  tab.click("Part types")
  expect tab.count(css("tbody button")) == 2
  tab.click(css("tbody tr:nth-of-type({row}) button"))
  tab.type("Minutes to remove", "5")
  tab.type("Interchangeable with", "fuel \u{a0}pump")
  tab.click(role(:option))
  tab.click("Save")
  kinds = saved_in(tab).kinds.values()
  expect kinds.map(kind => kind.name) == [name, "Fuel pump"]
  expect kinds.map(kind => kind.minutes).sorted() == [5, 30]

  tab.click(css("tbody tr:nth-of-type({row}) button"))
  tab.type("Name", "Lift pump")
  tab.click("Save")
  expect tab.texts(css("tbody button")).has("Lift pump")
  tab.click("Workshop")
  expect tab.count(css(".step")) == 1
}

test "recording a part or copying an outline keeps to the twin that's there" {
  start = twins(each("Fuel  pump", "Fuel\u{a0}pump", "Fuel pump:"))
  tab = open_station(start)
  tab.click(css(".name", text: "Spare"))
  tab.click("Record a part here…")
  tab.click("Add")
  expect conditions_of(tab) == ["Down, 1 fault", "Running"]

  tab.click("Add a machine")
  tab.click(css(".models button", text: "B"))
  tab.type("Name", "C")
  tab.click("Add")

  // Any other spacing means the one with plain spaces.
  add_machine(tab, "D", "Fuel   pump")
  saved = saved_in(tab)
  expect saved.kinds == start.kinds
  expect saved.parts.map((_, part) => Int(part.kind)) == [1, 2, 1, 1, 1, 2]
}

test "a name that wasn't edited stays as another tab left it, whatever spaces it had" {
  tab = open_station(twins("Fuel  pump"))
  other = open_tab("/")
  for it in [tab, other] { pick(it, 1, "Edit the position…") }
  other.type("Name", "Main pump")
  for it in [other, tab] { it.click("Save") }
  expect outline_of(tab, "B")[0] == "Main pump #1"
}
