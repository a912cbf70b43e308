import test_tabs { BrowserTab, becomes_true, css }
import ../browsing {
  add_spare, after_the_plan, conditions_of, open_example, open_station, outline_of, pick, shelf_of,
  start_own,
}
import ../rules/helpers { interchange, protect, short_of_nozzles, station_of }

with test_tabs

// The times are worked out by hand. For instance, the alternator is 60 minutes out of each machine
// and 60 in, and its regulator 45 more. The rotor alone would be three times 150.
test "the example's plan reads as it should" {
  tab = open_example()
  expect tab.texts(css(".plan header > *")) == ["3 of 5 can run", "5 swaps, 7 h 55 min of work"]
  expect tab.texts(css(".job h3"))
    == ["Generator 1 4 h 55 min", "Snowcat Petrel 20 min", "Generator 2 2 h 40 min"]
  expect tab.texts(css(".step h4")) == [
    "Starter #48 1 h 10 min",
    "Alternator #42 3 h",
    "Regulator #7 45 min",
    "Battery #46 20 min",
    "FP-5 pump #30 2 h 40 min",
  ]
  expect tab.texts(css(".route dd")) == [
    "Shelf", "Generator 1 › Engine › Starter", "Starter #3",
    "Generator 3 › Alternator", "Generator 1 › Alternator", "Alternator #5",
    "Shelf › Alternator #5 › Regulator", "Generator 1 › Alternator › Regulator", "Regulator #44",
    "Generator 3 › Battery", "Snowcat Petrel › Battery",
    "Snowcat Skua › Engine › Fuel pump", "Generator 2 › Engine › Fuel pump", "FP-4 pump #21",
  ]
  expect tab.texts(css(".why")) == [
    "Small piece. No whole K3 diesel can be spared.",
    "Whole module. Mending the old one would take 3 h 45 min more.",
    "Small piece. No whole K3 diesel can be spared.",
  ]
  expect tab.texts(css(".stranded li")) == [
    "Snowcat Skua Nothing can be spared for its Left track.",
    "Generator 3 Nothing can be spared for its Engine, Fuel pump and Regulator.",
  ]
  expect tab.texts(css(".outlook")) == [
    "Runs after 3 swaps", "Runs after 1 swap", "Runs after 1 swap", "Waits for the ship",
    "Waits for the ship",
  ]
}

test "following the plan gets three machines running, and that lasts through a reload" {
  tab = after_the_plan()
  tab.reload()
  expect conditions_of(tab) == ["Running", "Running", "Running", "Down, 2 faults", "Down, 4 faults"]
  expect tab.texts(css(".plan header > *"))
    == ["3 of 5 running", "No more can run, as priorities and protection stand."]
  expect outline_of(tab, "Generator 1")[4..7] == ["Alternator #42", "Rotor #43", "Regulator #7"]
  expect shelf_of(tab).size == 7
}

test "a swap waits for one that it depends on, but others can be done in any order" {
  tab = open_example()
  expect tab.is_disabled("Done with swap 3")
  tab.click("Done with swap 4")
  expect conditions_of(tab)[..2] == ["Down, 2 faults", "Running"]
}

test "a swap that has to wait says why, and a borrowed part says where it belongs" {
  tab = open_example()
  expect tab.attribute("Done with swap 3", "data-tip") == "An earlier swap comes first."
  tab.click("Done with swap 4")
  expect tab.attribute(css(".tag", text: "#46"), "data-tip") == "Home: Generator 3 › Battery"
}

test "a double click makes one swap" {
  tab = open_example()
  tab.double_click("Done with swap 1")
  expect tab.count(css(".step")) == 4
}

test "a whole module is changed if there's no piece to mend the old one" {
  tab = start_own([("A", "Engine\n  Pump (failed)"), ("B", "Belt (missing)\nEngine\n  Turbo")])
  expect tab.texts(css(".step h4")) == ["Engine #3 1 h 30 min"]
  expect tab.texts(css(".why")) == ["Whole module. The pieces to mend the old one can't be spared."]
}

test "a machine with two failed fans gets no swap until there are two spares" {
  tab = start_own([("A", "Fan (failed)\nFan (failed)")])
  add_spare(tab, "Fan")
  expect tab.count(css(".step")) == 0
  expect tab.texts(css(".stranded li")) == ["A There aren't enough sound parts to mend all of it."]
  add_spare(tab, "Fan")
  expect tab.texts(css(".plan header p")) == ["2 swaps, 2 h of work"]
  for _ in 0..2 { tab.click("Done with swap 1") }
  expect tab.texts(css(".plan header > *")) == ["1 of 1 running", "Nothing needs borrowing."]
}

test "a machine with an empty outline doesn't run, and isn't listed as left down" {
  tab = start_own([("A", "Pump"), ("B", "")])
  expect tab.texts(css(".machine[aria-label=B] :is(.status, .outlook)"))
    == ["No required positions", "Add what it needs to run"]
  expect tab.texts(css(".plan h2")) == ["1 of 2 running"] and tab.count(css(".stranded")) == 0
}

test "the plan says when it stops a machine, and when protection is in the way" {
  var built =
    station_of([("A", "Pump (failed)"), ("B", "Pump"), ("C", "Fan (failed)")], shelf: "Fan")
  protect(edit built, 3)
  expect open_station(built).texts(css(".stranded li")) == [
    "B It runs now, but a more important machine needs its parts.",
    "C It's protected, so no swap takes out its Fan #3. Move that to the shelf yourself, or lift the protection.",
  ]
}

fn advice_on(tab: BrowserTab) -> Text { tab.texts(css(".stranded span"))[0] }

fn advice(parts: Str) -> Text {
  "It's protected, so no swap takes out its {parts}. Move that to the shelf yourself, or lift the protection."
}

fn open_protected(machines: [(Str, Str)]) -> BrowserTab {
  var built = station_of(machines)
  protect(edit built, 1)
  open_station(built)
}

fn shelve(tab: BrowserTab, number: Int) {
  tab.drag(css(".tag", text: "#{number}"), css(".shelf h2"))
  tab.click("Take it")
}

test "the plan names a protected machine's engine, if only a whole one will do" {
  tab = open_protected([
    ("A", "Engine\n  Pump: Old pump (failed)"),
    ("B", "Belt (missing)\nEngine\n  Pump: New pump"),
  ])
  expect advice_on(tab) == advice("Engine #1")
  shelve(tab, 2)
  expect advice_on(tab) == advice("Engine #1")
  shelve(tab, 1)
  expect tab.texts(css(".plan header p")) == ["1 swap, 1 h of work"]
  tab.click("Done with swap 1")
  expect conditions_of(tab)[0] == "Running"
}

test "the plan names a failed pump alone, and then the engine alone once that has failed too" {
  tab = open_protected([
    ("A", "Engine (240 min)\n  Pump (failed)"),
    ("B", "Belt (missing)\nEngine\n  Pump"),
  ])
  expect advice_on(tab) == advice("Pump #2")
  pick(tab, 1, "Mark as failed")
  expect advice_on(tab) == advice("Engine #1")
}

test "the plan names a sound part that a protected machine needs in another position" {
  tab = open_protected([("A", "Battery (missing)\nRadio battery: Battery (optional)")])
  expect advice_on(tab) == advice("Radio battery #1")
}

test "the plan names each part that holds up a protected machine, until it's on the shelf" {
  tab = start_own([("A", "Pump (failed)\nFan (failed)")])
  for kind in ["Pump", "Fan"] { add_spare(tab, kind) }
  tab.click("Protect A")
  expect tab.texts(css(".outlook")) == ["Held up by its protection"]
  expect advice_on(tab) == advice("Pump #1 and Fan #2")
  shelve(tab, 1)
  expect advice_on(tab) == advice("Fan #2")
  shelve(tab, 2)
  expect tab.texts(css(".plan header p")) == ["2 swaps, 1 h of work"]
}

test "a failed piece comes out of a module before that goes into a protected machine" {
  tab = start_own([("A", "Engine (missing)"), ("B", "Belt (missing)\nEngine\n  Pump (failed)")])
  add_spare(tab, "Pump")
  tab.click("Protect A")
  expect tab.texts(css(".step h4")) == ["Pump #2 30 min", "Engine #1 1 h", "Pump #3 30 min"]
  expect tab.texts(css(".route dd")) == [
    "B › Engine › Pump", "Shelf",
    "B › Engine", "A › Engine",
    "Shelf", "A › Engine › Pump",
  ]
  expect tab.texts(css(".step:first-child .why"))
    == ["It has to come out before its module goes into a protected machine."]
}

const caution = "Its pieces aren't recorded, and should be checked first."

test "a swap's card says if its module was outlined with no pieces, and the swap is the same" {
  tab = open_station(station_of([
    ("A", "Engine (240 min)\n  Pump (50 min, missing)"),
    ("B", "Engine\nFan (failed)"),
  ]))
  expect tab.texts(css(".step h4")) == ["Engine #2 12 h"]
  expect tab.texts(css(".route dd")) == ["B › Engine", "A › Engine", "Engine #1"]
  expect tab.texts(css(".step .caution")) == [caution]
}

test "no card says so of the example's parts, or where only another type has pieces" {
  expect open_example().count(css(".caution")) == 0
  var built = station_of([("A", "V6 (failed)\n  Pump")], shelf: "V8")
  interchange(edit built, "V6", ["V8"])
  tab = open_station(built)
  expect tab.count(css(".step")) == 1 and tab.count(css(".caution")) == 0
}

test "no card says so of a part that only goes to the shelf" {
  shelf = "Engine\n  Pump (failed)\nPump\n  Seal"
  var built = station_of([("A", "Engine (missing)")], shelf: shelf)
  protect(edit built, 1)
  tab = open_station(built)
  expect tab.texts(css(".step h4")) == ["Pump #2 30 min", "Engine #1 30 min", "Pump #3 30 min"]
  expect tab.count(css(".caution")) == 0
}

test "the page says which machines the search couldn't settle" {
  set_time_limit(120s)
  tab = open_station(short_of_nozzles("Injector"))
  expect tab.count(css(".outlook", text: "Not settled by the plan")) == 1
  expect tab.has_text(css(".stranded"), "the search stopped before settling this one")
}

// Three generators with batteries, the last of which isn't settled, and then these machines.
fn beside_unsettled(lesser: [(Str, Str)], spares: Str = "Track") -> Station {
  short_of_nozzles("Injector\n{spares}", lesser: lesser, extra: "Battery")
}

const vehicle = ("D", "Track (failed)\nBattery")

test "a vehicle gets the spare track, though a generator before it isn't settled" {
  set_time_limit(120s)
  tab = open_station(beside_unsettled([vehicle]))
  expect tab.texts(css(".plan header > *"))[..2]
    == ["3 of 4 can run", "3 swaps, 3 h 30 min of work"]
  expect tab.texts(css(".job h3")) == ["A 1 h 30 min", "B 1 h", "D 1 h"]
  expect tab.texts(css(".stranded strong")) == ["C"]

  // Nothing was kept from A and B, so their swaps had other ways to be compared with.
  expect tab.texts(css(".why")) == [
    "Small piece. Changing the whole Injector would take just as long.",
    "Whole module. Mending the old one would take just as long.",
    caution,
  ]

  for _ in 0..3 { tab.click("Done with swap 1") }
  expect conditions_of(tab) == ["Running", "Running", "Down, 2 faults", "Running"]
}

test "a machine that needs what an unsettled one could use isn't settled either" {
  set_time_limit(120s)
  tab = open_station(beside_unsettled([vehicle, ("E", "Nozzle (failed)")]))
  expect tab.texts(css(".job h3")) == ["A 1 h 30 min", "B 1 h", "D 1 h"]
  expect tab.texts(css(".outlook"))[2..]
    == ["Not settled by the plan", "Runs after 1 swap", "Not settled by the plan"]
  expect tab.texts(css(".stranded li"))[1..] == [
    "E It's not settled, since it can't run without moving parts that are kept for a more important machine which isn't settled.",
  ]
}

test "the page says if it stops a machine that isn't settled" {
  set_time_limit(120s)
  tab = open_station(beside_unsettled([("D", "Nozzle")]))
  expect tab.texts(css(".outlook"))[3] == "Stops, to lend its parts. Not settled by the plan"
  expect tab.has_text(css(".stranded li:last-child"), "needs its parts. It's not settled")
}

test "the page says if it can't tell whether protection is to blame" {
  set_time_limit(120s)
  var built = beside_unsettled([], spares: "Nozzle")
  protect(edit built, 3)
  tab = open_station(built)
  expect tab.texts(css(".outlook"))[2] == "Can't run while protected"
  expect tab.has_text(css(".stranded"), "couldn't tell whether lifting that would help")
}

test "the page says if it can't tell which parts have to come out of a protected machine" {
  set_time_limit(120s)

  // The radio's cell could only stay if D had the battery that's kept for C.
  sledge = ("D", "Track (failed)\nCell (missing)\nRadio: Dry cell (optional)")
  var built = beside_unsettled([sledge])
  interchange(edit built, "Cell", ["Battery", "Dry cell"])
  protect(edit built, 4)
  expect open_station(built).texts(css(".stranded li"))[1..] == [
    "D It's protected, and could run if it weren't. The search couldn't tell which parts have to come out.",
  ]
}

test "a long plan with no swap to press can be read by the keys alone" {
  tab = open_station(station_of(List.filled(20, ("Sledge", "Runner (failed)"))))
  expect tab.bounding_box(css(".stranded li:last-child")).y > 900.0
  tab.focus("Add a spare")
  for key in ["tab", "tab", "end"] { tab.press(key) }
  expect becomes_true(2s, () => tab.bounding_box(css(".stranded li:last-child")).y < 900.0)
}
