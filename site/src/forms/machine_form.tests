import test_tabs { css, open_tab }
import ../browsing {
  conditions_of, open_example, open_station, outline_of, pick, shelf_of, start_own,
}
import ../rules/helpers { protect, station_of }

with test_tabs

fn truck() -> Station {
  station_of([("A", "Engine (100 min)\n  Pump (10 min, failed)")])
}

test "the first machine is typed as an outline" {
  tab = open_station(Station())
  expect tab.is_visible("No machines yet") and tab.is_visible("Nothing to plan yet")
  tab.click("Add a machine")
  tab.type("Name", "Boiler")
  tab.type("Outline", "Burner (20 min)\n  Jet (broken)")
  expect tab.is_disabled("Add") and tab.has_text(css(".verdict"), "Line 2: “broken” isn't")
  tab.type("Outline", "Burner (20 min)\n  Jet (failed)")
  expect tab.texts(css(".verdict")) == ["2 positions. New types: Burner (20 min), Jet (30 min)."]
  tab.click("Add")
  expect outline_of(tab, "Boiler") == ["Burner #1", "Jet failed #2"]
}

test "a second machine of the same make shares its types, so its parts can be borrowed" {
  tab = open_station(truck())
  tab.click("Add a machine")
  tab.click(css(".models button", text: "A"))
  expect tab.value("Outline") == "Engine\n  Pump\n" and tab.is_disabled("Add")
  tab.type("Name", "B")
  tab.type("Outline", "Engine\n  Pump (15 min)")
  expect tab.texts(css(".verdict")) == ["2 positions. New times, for every machine: Pump (15 min)."]
  tab.click("Add")
  expect conditions_of(tab) == ["Down, 1 fault", "Running"]
  expect tab.texts(css(".step h4")) == ["Pump #4 45 min"]
}

test "a machine can be renamed, and removed without losing its parts" {
  tab = open_station(truck())
  tab.click("Edit A")
  tab.type("Name", "Tractor")
  tab.press("enter")
  tab.click("Edit Tractor")
  tab.click("Remove it, and shelve its parts")
  expect tab.count(css(".machine, dialog")) == 0
    and shelf_of(tab) == ["Engine #1", "Pump failed #2"]
}

test "copying a vehicle's outline also takes its picture" {
  tab = open_example()
  tab.click("Add a machine")
  tab.click(css(".models button", text: "Snowcat Skua"))
  expect tab.value("Picture") == "vehicle" and tab.texts(css(".verdict")) == ["10 positions."]
}

test "removing a protected machine needs a yes" {
  var built = truck()
  protect(edit built, 1)
  tab = open_station(built)
  tab.click("Edit A")
  tab.click("Remove it, and shelve its parts")
  expect tab.is_visible("Take a part from A?") and shelf_of(tab).is_empty()
  tab.click("Take it")
  expect tab.count(css(".machine, dialog")) == 0 and shelf_of(tab).size == 2
}

test "a copied outline has the pieces of a module that its machine has lent" {
  tab = open_example()
  tab.click("Done with swap 2")
  tab.click("Add a machine")
  tab.click(css(".models button", text: "Generator 3"))
  expect tab.value("Outline").contains("Alternator\n  Rotor\n  Regulator\n")
}

test "a copied outline keeps the type of a position whose name has a colon" {
  tab = start_own([("A", "Pump")])
  pick(tab, 1, "Edit the position…")
  tab.type("Name", "Left: front")
  tab.click("Save")
  tab.click("Add a machine")
  tab.click(css(".models button", text: "A"))
  expect tab.value("Outline") == "Left - front: Pump\n"
  tab.type("Name", "B")
  tab.click("Add")
  tab.click("Part types")
  expect tab.texts(css("tbody td")) == ["Pump", "", "30 min", "2", "0"]
}

test "a half-typed outline outlasts Escape" {
  tab = open_station(truck())
  tab.click("Add a machine")
  tab.type("Outline", "Burner\n  Jet")
  tab.press("escape")
  tab.click("Add a machine")
  expect tab.value("Outline") == "Burner\n  Jet"
}

test "however the form is left, what was typed is there again unless it was added or canceled" {
  way_out = each("Escape", "reload", "close", "Cancel", "Add")
  var tab = open_station(truck())
  tab.click("Add a machine")
  tab.type("Name", "Boiler")
  tab.type("Picture", "Other plant")
  tab.type("Outline", "Burner\n  Jet")
  match way_out {
    "Escape" => tab.press("escape")
    "reload" => tab.reload()
    "close" => {
      tab.close()
      tab = open_tab("/")
    }
    else => tab.click(way_out)
  }

  tab.click("Add a machine")
  expect [tab.value("Name"), tab.value("Picture"), tab.value("Outline")]
    == if way_out is "Cancel" | "Add" {
      ["", "generator", ""]
    } else {
      ["Boiler", "other", "Burner\n  Jet"]
    }
}
