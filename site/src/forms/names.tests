// Typing a name, in any of the forms.
import json
import test_tabs { BrowserTab, css }
import ../browsing { open_station, outline_of, pick, saved_in }
import ../rules/helpers { station_of }
import ../rules/station { Station }

with test_tabs

fn add_machine(tab: BrowserTab, name: Str, text: Str) {
  tab.click("Add a machine")
  tab.type("Name", name)
  tab.type("Outline", text)
  tab.click("Add")
}

fn plan_of(tab: BrowserTab) -> List<Text> { tab.texts(css(".step :is(h4, dd)")) }

test "a doubled or no-break space in an outline makes no second type" {
  tab = open_station(Station())
  add_machine(tab, "A", "Fuel pump (failed)")
  add_machine(tab, "B", "Fuel{each("  ", "\u{a0}")}pump\nBelt (missing)")
  expect plan_of(tab)
    == ["Fuel pump #2 1 h 30 min", "B › Fuel pump", "A › Fuel pump", "Fuel pump #1"]
  tab.click("Part types")
  expect tab.texts(css("tbody button")) == ["Belt", "Fuel pump"]
}

test "a spare whose type is typed with two spaces is fitted" {
  tab = open_station(station_of([("A", "Fuel pump (failed)")]))
  tab.click("Add a spare")
  tab.type("Type of part", "Fuel  pump")
  tab.press("enter")
  expect plan_of(tab) == ["Fuel pump #2 1 h", "Shelf", "A › Fuel pump", "Fuel pump #1"]
}

test "a colon with no type after it is dropped, and one in a ratio isn't" {
  tab = open_station(Station())
  add_machine(tab, "A", "Engine: (failed)\n  Pump")
  add_machine(tab, "B", "Engine:\n  Pump\nFan (failed)")
  expect outline_of(tab, "B")[0] == "Engine #3"
  expect plan_of(tab) == ["Engine #3 1 h 30 min", "B › Engine", "A › Engine", "Engine #1"]
  add_machine(tab, "C", "Gearbox 3:1")
  expect outline_of(tab, "C") == ["Gearbox 3:1 #6"]
}

// Types the name in one of the places that take one, and saves it if that's allowed.
fn enter(tab: BrowserTab, place: Str, name: Str) {
  match place {
    "outline" => return add_machine(tab, name, "{name}\n  Left {name}: {name} (failed)")
    "new position" => tab.click("Add a position to A")
    "position" | "position's type" => pick(tab, 2, "Edit the position…")
    "spare" => tab.click("Add a spare")
    "part" => pick(tab, 2, "Edit the part…")
    "machine" => tab.click("Edit A")
    else => {
      tab.click("Part types")
      tab.click(place)
    }
  }

  is_type = place is "position's type" | "spare" | "part"
  tab.type(if is_type { "Type of part" } else { "Name" }, name)
  tab.press("enter")
}

test "wherever a name is typed, any run of spaces does just what one plain space does" {
  set_time_limit(120s)
  place = each(
    "outline",
    "new position",
    "position",
    "position's type",
    "spare",
    "part",
    "machine",
    "Fan",
    "Fuel pump",
  )
  start = station_of([("A", "Fuel pump\nFan")])
  tab = open_station(start)
  for name in ["fuel pump", "Oil cooler fan"] {
    var outcomes = List<Station>()
    for space in [" ", "  ", "\u{a0}", " \u{202f}\t\u{200b}\u{3000}"] {
      tab.store(:unsent, "station", json.encode(start))
      tab.reload()
      enter(tab, place, name.replace(" ", space))
      outcomes.push(saved_in(tab))
    }

    expect outcomes.all(outcome => outcome == outcomes[0])

    // Only giving a type another's name is refused.
    expect (outcomes[0] == start) == (place == "Fan" and name == "fuel pump")
  }
}
