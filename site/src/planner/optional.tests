import ../rules/helpers { protect, station_of }
import ./plan { plan_for }

const unheated = ("A", "Fan\nHeater (optional, missing)")
const stranded = "Belt (missing)\nHeater"

// The first position of this name.
fn slot_named(built: Station, name: Str) -> Slot {
  built.positions.keys().first_where(slot => built.positions[slot].name == name)
    else panic("no such position")
}

// The number of the part that's proposed for the first Heater.
fn proposed(built: Station) -> Int? {
  proposal_for(built, plan_for(built), slot_named(built, "Heater")).map(move => Int(move.part))
}

test "a position is open if it's in a machine that doesn't need it, and lacks a good part" {
  outline = """
    Fan (missing)
    Lamp (optional)
    Horn (optional, failed)
    Heater (optional)
      Element (missing)
    Winch (optional)
    """
  var built = station_of([("A", outline)], shelf: "Engine\n  Plug (optional, missing)\nBelt")
  built.move(PartId(6), :fitted(slot_named(built, "Winch")))
  open = built.positions.keys().filter(slot => is_open(built, slot))
  expect open.map(slot => built.positions[slot].name) == ["Horn", "Element", "Winch"]
}

test "a required position gets no proposal, though its machine stays down" {
  expect proposed(station_of([("A", "Fan (missing)\nHeater (missing)")], shelf: "Heater")) is none
}

test "a part's own required pieces have to be good at every depth, but not its optional ones" {
  shelf = """
    Heater
      Burner
        Jet (missing)
    Heater
      Burner
        Jet (failed)
    Heater
      Timer (optional)
        Dial (failed)
    """
  expect proposed(station_of([unheated], shelf: shelf)) == 7
}

test "the position's own part comes first, then the shelf, and then the least important machine" {
  var built = station_of(
    [
      ("A", "Fan\nHeater (optional)"),
      ("B", "{stranded}\nLamp (optional, missing)"),
      ("C", "{stranded}\nHeater"),
    ],
    shelf: "Stove\n  Heater\nHeater",
  )
  built.move(PartId(2), :fitted(slot_named(built, "Lamp")))
  for number in [2, 7, 8, 4, 5, 3] {
    expect proposed(built) == number
    built.remove_part(PartId(number))
  }

  expect proposed(built) is none
}

test "nothing comes from the same machine, or from one that runs now or will" {
  expect proposed(station_of([("A", "Heater (optional, missing)\n{stranded}")])) is none

  // B stops to lend its fan to A in the first, and gets the spare in the second.
  fanless = ("A", "Fan (missing)\nHeater (optional, missing)")
  expect proposed(station_of([fanless, ("B", "Fan\nHeater")])) is none
  expect proposed(station_of([unheated, ("B", stranded)], shelf: "Belt")) is none
}

test "a machine with no required position counts as down" {
  expect proposed(station_of([unheated, ("B", "Heater (optional)")])) == 2
}

test "a part won't do if the plan takes even an optional piece out of it" {
  machines = [unheated, ("B", "Timer (missing)")]
  expect proposed(station_of(machines, shelf: "Heater\n  Timer (optional)")) is none
  expect proposed(station_of(machines, shelf: "Heater\n  Dial (optional)")) == 2
}

test "a part will do though the plan takes the one beside it" {
  machines = [unheated, ("B", "Timer (missing)")]
  expect proposed(station_of(machines, shelf: "Stove\n  Heater\n  Timer")) == 3
}

test "nothing is taken from a protected machine, not even a failed part that's in the way" {
  var built = station_of([unheated, ("B", stranded), ("C", stranded)])
  protect(edit built, 1)
  protect(edit built, 3)
  expect proposed(built) == 2

  var blocked = station_of([("A", "Fan\nHeater (optional, failed)")], shelf: "Heater")
  expect proposed(blocked) == 3
  protect(edit blocked, 1)
  expect proposed(blocked) is none
}

// With a patience of one, the search gives up on this machine, if the shelf has a cog.
const unsettled = ("U", "Gearbox\n  Cog (failed)\nHeater (optional)")

fn hastily_proposed(built: Station, slot: Slot) -> Int? {
  made = plan_for(built, patience: 1)
  expect made.unsettled.size == 1
  proposal_for(built, made, slot, patience: 1).map(move => Int(move.part))
}

test "only a more important machine is offered what an unsettled one holds" {
  var built = station_of([unheated, unsettled], shelf: "Cog")
  expect hastily_proposed(built, slot_named(built, "Heater")) == 4
  built.set_priorities([MachineId(2), MachineId(1)])
  expect hastily_proposed(built, slot_named(built, "Heater")) is none
}

test "a lesser machine's proposal neither carries nor shelves what an unsettled one could use" {
  (own, shelf) = each(
    ("Winch (optional, missing)", "Winch\n  Cog"),
    ("Winch (optional, failed)\n  Cog", "Winch"),
  )
  for piece in ["Cog", "Hook"] {
    built = station_of(
      [unsettled, ("B", "Fan\n{own.replace("Cog", piece)}")],
      shelf: "Cog\n{shelf.replace("Cog", piece)}",
    )
    expect (hastily_proposed(built, slot_named(built, "Winch")) is none) == (piece == "Cog")
  }
}

// A cog in A's winch would keep the plan from moving the winch, and B would no longer run.
test "what an unsettled machine could use isn't put in a module that a lesser one is to get" {
  first = ("A", "Fan\nWinch (optional)\n  Spare cog: Cog (optional, missing)")
  for lesser in ["Winch (missing)", "Fan"] {
    built = station_of([first, unsettled, ("B", lesser)], shelf: "Cog")
    slot = slot_named(built, "Spare cog")
    expect (hastily_proposed(built, slot) is none) == (lesser != "Fan")
  }
}
