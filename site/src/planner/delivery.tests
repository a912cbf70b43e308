import ../example
import ../rules/helpers { home_of, interchange, station_of }
import ../rules/layout { MachineId, Place }
import ../words
import ./homecoming { errands, forecast }
import ./plan { plan_for }

// The example after its five swaps.
fn winter() -> Station { plan_for(example.midwinter).after }

// The station after one part has come for each of these names of types.
fn after_coming(start: Station, names: [Str]) -> Station {
  var built = copy start
  receive(edit built, ordered(start)
    .map(lot => Lot { ..lot, quantity: names.count(name => name == start.kinds[lot.kind].name) }))
  built
}

fn after_all_but(start: Station, name: Str) -> Station {
  var built = copy start
  receive(edit built, ordered(start).filter(lot => start.kinds[lot.kind].name != name))
  built
}

fn after_all(start: Station) -> Station { after_all_but(start, "") }

fn home_path(built: Station, number: Int) -> Text {
  words.path(built.restored(), built.home.spots[PartId(number)].place)
}

fn replaced_in(built: Station) -> List<Int> { built.replaced.map(part => Int(part)).sorted() }

fn order_in(built: Station) -> List<Text> {
  homecoming.shortages(built)
    .map((kind, places) => {
      paths = places.map(place => words.path(built.restored(), place))
      "{built.kinds[kind].name} for {paths.join("; ")}"
    })
    .sorted()
}

// How long the spring list takes, and how many machines run after it.
fn spring_of(built: Station) -> (Text, Int) {
  (words.duration(errands(built).sum(errand => errand.minutes())), forecast(built).running.size)
}

test "the whole order gets all five running, and the spare starter stays where it's in use" {
  built = after_all(winter())
  expect built.shelf().filter(part => Int(part) >= 50).map(part => words.part_name(built, part))
    == [
      "Battery #50",
      "Block heater #51",
      "FP-4 pump #52",
      "FP-4 pump #53",
      "K3 diesel #54",
      "Regulator #58",
      "Rotor #59",
      "Starter #60",
      "Track #61",
      "Water pump #62",
    ]
  expect built.contents(PartId(54)).map(part => Int(part)) == [54, 55, 56, 57]
  expect spring_of(built) == ("24 h 15 min", 5) and order_in(built).is_empty()
  expect home_path(built, 48) == "Generator 1 › Engine › Starter"
  expect replaced_in(built) == [3, 6, 21, 35, 39, 44, 49]
}

test "the plan uses new parts like any others, wherever they belong" {
  built = plan_for(after_all(winter())).after
  expect built.machines.all((machine, _) => condition.is_working(built, machine))
  expect words.path(built, built.place_of(PartId(50))) == "Generator 3 › Battery"
  expect home_path(built, 50) == "Snowcat Petrel › Battery"
}

test "a short delivery leaves the rest on order, and another may follow" {
  first = after_all_but(winter(), "Rotor")
  expect spring_of(first) == ("19 h 15 min", 4) and forecast(first).stopping == [MachineId(1)]
  expect order_in(first) == ["Rotor for Generator 1 › Alternator › Rotor"]
  second = after_all(first)
  expect home_path(second, 62) == "Generator 1 › Alternator › Rotor"
  expect spring_of(second) == ("24 h 15 min", 5)
}

test "one pump goes to the more important generator" {
  built = after_coming(winter(), ["FP-4 pump"])
  expect home_path(built, 50) == "Generator 2 › Engine › Fuel pump" and replaced_in(built) == [21]
  expect spring_of(built) == ("6 h 45 min", 1)
  expect order_in(built).has("FP-4 pump for Generator 3 › Engine › Fuel pump")
  expect order_in(built).has("Starter for Shelf")
}

fn with_generator_3_first() -> Station {
  var built = winter()
  built.set_priorities([5, 1, 2, 3, 4].map(number => MachineId(number)))
  built
}

test "a pump goes to a failed engine that's first in priority, until a new engine comes" {
  first = after_coming(with_generator_3_first(), ["FP-4 pump"])
  expect home_path(first, 50) == "Generator 3 › Engine › Fuel pump"
    and replaced_in(first).is_empty()
  expect home_path(after_coming(first, ["K3 diesel"]), 50) == "Shelf"
}

test "a pump isn't spent on an engine that the same delivery replaces, though its number is lower" {
  built = after_coming(with_generator_3_first(), ["FP-4 pump", "K3 diesel"])
  expect home_path(built, 50) == "Generator 2 › Engine › Fuel pump"
  expect replaced_in(built) == [21, 39]
}

test "a lesser machine's required position comes before a greater one's optional position" {
  start = station_of([("A", "Engine\nHeater (optional, missing)"), ("B", "Heater (missing)")])
  built = after_coming(start, ["Heater"])
  expect errands(built).size == 1 and home_path(built, 2) == "B › Heater"
  expect spring_of(built) == ("30 min", 2) and order_in(built) == ["Heater for A › Heater"]
}

test "a starter that was borrowed from a replaced engine stays where it's in use" {
  start =
    station_of([("A", "Engine (240 min)\n  Starter (failed)"), ("B", "Engine (failed)\n  Starter")])
  built = after_coming(plan_for(start).after, ["Engine"])
  expect replaced_in(built) == [3] and home_path(built, 4) == "A › Engine › Starter"
  expect spring_of(built) == ("8 h", 2) and home_path(built, 5) == "B › Engine"
  expect order_in(built) == ["Starter for Shelf"]
}

test "failed spares and the positions inside spares come last, by the spare's number" {
  start = station_of(
    [("A", "Fan (optional)\n  Seal (missing)")],
    shelf: "Seal (failed)\nPump\n  Seal (failed)\nSeal (failed)",
  )
  expect home_path(after_coming(start, ["Seal"]), 6) == "A › Fan › Seal"
  expect replaced_in(after_coming(start, ["Seal", "Seal"])) == [2]
  expect replaced_in(after_coming(start, ["Seal", "Seal", "Seal"])) == [2, 4]
}

test "a failed piece that's out of a replaced module is a failed spare, and gets its new part" {
  var start = station_of([("A", "Engine (failed)\n  Pump (failed)")])
  start.move(PartId(2), :shelf)
  built = after_all(start)
  expect replaced_in(built) == [1, 2] and order_in(built).is_empty()
}

test "a sound misfit makes way for a spare, isn't replaced, and stays where it's in use itself" {
  var start = station_of([("A", "Pump\nFan (failed)")], shelf: "Pump")
  (for_pump, for_fan) = (home_of(start, 1), home_of(start, 2))
  start.set_part(PartId(1), Part { kind: start.parts[PartId(2)].kind })
  start.move(PartId(3), :fitted(for_pump))
  start.move(PartId(1), :fitted(for_fan))
  built = after_all(start)
  expect errands(built).is_empty() and replaced_in(built) == [2]
}

test "a spare of an interchangeable type stays, but a new part goes only to its own type's place" {
  var start = station_of([("A", "P4 (failed)\nP4 (missing)\nP5 (optional, missing)")], shelf: "P5")
  interchange(edit start, "P4", ["P5"])
  start.move(PartId(2), :fitted(home_of(start, 1)))
  built = after_coming(start, ["P5"])
  expect home_path(built, 2) == "A › P4" and home_path(built, 3) == "A › P5"
}

test "a spare that's in use inside one of its own pieces can't stay there" {
  var start = station_of([], shelf: "Box\n  Tray\n    Box (missing)")
  start.move(PartId(2), :shelf)
  start.move(PartId(1), :fitted(start.slots_of(:part(PartId(2)))[0]))
  built = after_all(start)
  expect built.home.spots[PartId(1)].place == Place.shelf and order_in(built).is_empty()
}
