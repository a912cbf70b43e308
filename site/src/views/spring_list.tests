import test_tabs { BrowserTab, css }
import ../browsing { after_the_plan, open_station, outline_of, shelf_of, show_spring }
import ../rules/helpers { home_of, station_of }
import ../rules/layout { PartId }
import ../rules/station { Part, Station }

with test_tabs

test "the board marks what's borrowed and what's lent" {
  tab = after_the_plan()
  expect tab.texts(css(".tag.away")) == ["#48", "#42", "#7", "#46", "#30", "#3", "#5", "#21", "#44"]
  expect tab.texts(css("[aria-label='Generator 3'] .fault"))
    == ["failed", "missing", "lent", "lent"]
}

test "the list undoes the winter's swaps, and asks before it takes from a protected machine" {
  tab = after_the_plan()
  show_spring(tab)
  expect tab.texts(css(".summary")) == ["9 moves, 7 h 55 min of work"]
  expect tab.texts(css(".errand h3")) == [
    "Alternator #42 2 h",
    "Battery #46 20 min",
    "Starter #48 35 min",
    "Alternator #5 1 h",
    "Regulator #7 30 min",
    "FP-5 pump #30 1 h 50 min",
    "Starter #3 35 min",
    "FP-4 pump #21 50 min",
    "Regulator #44 15 min",
  ]
  expect tab.texts(css(".errand:first-child dd"))
    == ["Generator 1 › Alternator", "Generator 3 › Alternator"]
  expect tab.texts(css(".errand .badge.warning:not(.stops)")) == ["Snowcat Petrel is protected"]
  expect tab.count(css(".badge.danger")) == 3 and tab.is_disabled("Done with Alternator #5")

  for number in 1..=9 {
    tab.click(css(".errand .primary"))
    if number == 2 { tab.click("Take it") }
  }

  expect tab.has_text(css(".summary"), "Every part is where it belongs.")
  tab.click("Workshop")
  expect outline_of(tab, "Generator 1")[2..7]
    == ["Starter failed #3", "Water pump #4", "Alternator #5", "Rotor failed #6", "Regulator #7"]
  expect shelf_of(tab) == ["Starter #48", "Water pump failed #49"]
    and tab.count(css(".tag.away")) == 0
}

// For each move on the list, what it's flagged for.
fn flags_of(tab: BrowserTab) -> List<Text> {
  List.filled_by(
    tab.count(css(".errand")),
    at => tab.texts(css(".errand:nth-child({at + 1}) .stops")).join("; "),
  )
}

test "before the ship comes, the list warns that it stops all three machines, on paper too" {
  tab = after_the_plan()
  show_spring(tab)
  tab.set_printing(each(false, true))
  expect tab.texts(css(".forecast")) == [
    "0 of 5 will run after these moves. Generator 1, Snowcat Petrel, Generator 2, Snowcat Skua and Generator 3 won't.",
  ]
  expect tab.texts(css(".alert"))
    == ["Generator 1, Snowcat Petrel and Generator 2 run now, and won't after these moves."]

  // Regulator #7 has left Generator 1 inside Alternator #42 by the time that it's moved.
  expect flags_of(tab) == [
    "Takes from Generator 1, which will stop",
    "Takes from Snowcat Petrel, which will stop",
    "Takes from Generator 1, which will stop",
    "",
    "",
    "Takes from Generator 2, which will stop",
    "",
    "",
    "",
  ]
}

test "a move is flagged for the machine that it pushes a part out of, as well as for the lender" {
  var built =
    station_of([("A", "Pump\nFan (failed)"), ("B", "Pump\nFan (failed)")], shelf: "Fan\nFan")
  (in_a, in_b) = (home_of(built, 1), home_of(built, 3))
  built.move(PartId(1), :fitted(in_b))
  built.move(PartId(3), :fitted(in_a))
  built.move(PartId(5), :fitted(home_of(built, 2)))
  built.move(PartId(6), :fitted(home_of(built, 4)))
  tab = open_station(built)
  tab.click("Spring 6")
  expect flags_of(tab)[..2] == ["Takes from A, which will stop; Takes from B, which will stop", ""]
}

test "a machine that will run again isn't warned of, and a list with no moves has no forecast" {
  var built = station_of([("A", "Pump"), ("B", "")], shelf: "Pump")
  built.move(PartId(2), :fitted(home_of(built, 1)))
  tab = open_station(built)
  tab.click("Spring 2")
  expect tab.texts(css(".forecast")) == ["1 of 2 will run after these moves. B won't."]
  expect tab.count(css(".alert")) == 0 and flags_of(tab) == ["", ""]
  tab.click("Leave Pump #2 where it is")
  expect tab.count(css(".forecast")) == 0
}

test "the order is for what has failed or was never there, and not for what's lent" {
  tab = after_the_plan()
  show_spring(tab)
  expect tab.texts(css("tbody td")) == [
    "Battery",
    "1",
    "Snowcat Petrel › Battery",
    "Block heater",
    "1",
    "Generator 2 › Block heater",
    "FP-4 pump",
    "2",
    "Generator 2 › Engine › Fuel pump; Generator 3 › Engine › Fuel pump",
    "K3 diesel",
    "1",
    "Generator 3 › Engine",
    "Regulator",
    "1",
    "Generator 3 › Alternator › Regulator",
    "Rotor",
    "1",
    "Generator 1 › Alternator › Rotor",
    "Starter",
    "1",
    "Generator 1 › Engine › Starter",
    "Track",
    "1",
    "Snowcat Skua › Left track",
    "Water pump",
    "1",
    "Shelf",
  ]
}

test "a spare can be left where it is, and the failed part then stays on the shelf" {
  var built = station_of([("A", "Pump (failed)")], shelf: "Pump")
  built.move(PartId(2), :fitted(home_of(built, 1)))
  tab = open_station(built)
  tab.click("Spring 2")
  tab.click("Leave Pump #2 where it is")
  expect tab.count(css(".errand")) == 0 and tab.texts(css("tbody td")) == ["Pump", "1", "Shelf"]
}

test "the order has the right type for a misfit, and the failed piece of a spare" {
  var built = station_of([("A", "Pump: P4")], shelf: "P5\nEngine\n  Starter (failed)")
  built.move(PartId(2), :fitted(home_of(built, 1)))
  tab = open_station(built)
  tab.click("Spring 2")
  expect tab.texts(css("tbody td")) == ["Starter", "1", "Shelf › Engine #3 › Starter"]
  tab.click("Leave P5 #2 where it is")
  expect tab.texts(css("tbody td"))
    == ["P4", "1", "A › Pump", "Starter", "1", "Shelf › Engine #3 › Starter"]
}

test "a replaced part is marked wherever it is, and is ordered again if it's left in its machine" {
  var built =
    station_of([("A", "Engine (failed)\n  Pump (missing)")], shelf: "Engine\nFan (failed)")
  built.rehome(PartId(2), :fitted(home_of(built, 1)))
  built.mark_replaced(PartId(1))
  built.mark_replaced(PartId(3))
  tab = open_station(built)
  expect outline_of(tab, "A") == ["Engine replaced #1", "Pump missing"]
  expect shelf_of(tab) == ["Engine #2", "Fan replaced #3"]
  tab.click("Spring 2")
  expect tab.texts(css(".errand .badge")) == ["Replaced"]
    and tab.is_visible("Nothing needs ordering.")
  tab.click("Leave Engine #1 where it is")
  expect tab.texts(css("tbody td"))
    == ["Engine", "1", "A › Engine", "Pump", "1", "A › Engine › Pump"]
}

// These types are on order. So many of them, one in ten, have a spare in use, which makes two
// moves.
fn long_spring(names: [Text], spares: Int) -> Station {
  var built = station_of([("A", names.map(name => "{name} (failed)").join("\n"))])
  for number in 1..=spares * 10 by 10 {
    spare = built.add_part(Part { kind: built.parts[PartId(number)].kind }, :shelf)
    built.move(spare, :fitted(home_of(built, number)))
  }

  built
}

// The browser takes its printout from the page as it stands when Print is pressed, so all of it has
// to be there before the styles for paper apply.
test "at any length, width and scroll, every move and type is on the page, and none is cut off" {
  set_time_limit(120s)
  (types, spares) = each((10, 1), (90, 0), (90, 9), (160, 16))
  names = List.filled_by(types, at => "Part {at + 1}x")
  tab = open_station(long_spring(names, spares))
  show_spring(tab)
  for (width, scroller) in [(1440, ".screen"), (390, "html")] {
    tab.resize(width, 800)
    for distance in [0.0, 1500.0, 100_000.0] {
      tab.scroll_by(css(scroller), 0.0, distance)
      expect tab.count(css(".errand")) == spares * 2
      expect tab.texts(css("tbody td:first-child")) == names
    }

    // On paper, a box that scrolls would hide whatever is below its edge.
    tab.set_printing(true)
    expect tab.texts(css("tbody td:first-child")) == names
    last = tab.bounding_boxes(css("tbody td")).last() else panic("the order has rows")
    for box in tab.bounding_boxes(css(".page :has(tbody)")) {
      expect box.y + box.height >= last.y + last.height - 1.0
    }

    tab.set_printing(false)
  }
}
