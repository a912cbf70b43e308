// Typing a name, in any of the forms.
import test_tabs { BrowserTab, css }
import ../browsing { open_station, outline_of }
import ../rules/helpers { station_of }
import ../rules/station { Station }

with test_tabs

fn add_machine(tab: BrowserTab, name: Str, text: Str) {
  tab.click("Add a machine")
  tab.type("Name", name)
  tab.type("Outline", text)
  tab.click("Add")
}

fn plan_of(tab: BrowserTab) -> List<Text> { tab.texts(css(".step :is(h4, dd)")) }

test "a doubled or no-break space in an outline makes no second type" {
  tab = open_station(Station())
  add_machine(tab, "A", "Fuel pump (failed)")
  add_machine(tab, "B", "Fuel{each("  ", "\u{a0}")}pump\nBelt (missing)")
  expect plan_of(tab)
    == ["Fuel pump #2 1 h 30 min", "B › Fuel pump", "A › Fuel pump", "Fuel pump #1"]
  tab.click("Part types")
  expect tab.texts(css("tbody button")) == ["Belt", "Fuel pump"]
}

test "a spare whose type is typed with two spaces is fitted" {
  tab = open_station(station_of([("A", "Fuel pump (failed)")]))
  tab.click("Add a spare")
  tab.type("Type of part", "Fuel  pump")
  tab.press("enter")
  expect plan_of(tab) == ["Fuel pump #2 1 h", "Shelf", "A › Fuel pump", "Fuel pump #1"]
}

test "a colon with no type after it is dropped, and one in a ratio isn't" {
  tab = open_station(Station())
  add_machine(tab, "A", "Engine: (failed)\n  Pump")
  add_machine(tab, "B", "Engine:\n  Pump\nFan (failed)")
  expect outline_of(tab, "B")[0] == "Engine #3"
  expect plan_of(tab) == ["Engine #3 1 h 30 min", "B › Engine", "A › Engine", "Engine #1"]
  add_machine(tab, "C", "Gearbox 3:1")
  expect outline_of(tab, "C") == ["Gearbox 3:1 #6"]
}
