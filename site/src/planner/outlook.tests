import ../rules/helpers { home_of, interchange, protect, short_of_nozzles, station_of }
import ./plan { plan_for }

fn outlooks(built: Station) -> List<Outlook> {
  made = plan_for(built)
  built.by_priority().map(machine => outlook_for(built, made, machine))
}

test "each machine is told what the plan does for it" {
  built = station_of([("A", "Pump (failed)"), ("B", "Pump"), ("C", "Fan"), ("D", "")])
  expect outlooks(built) == [Outlook.repaired(1), :sacrificed, :keeps_running, :not_outlined]
}

test "a machine is only short of the parts that nobody can spare" {
  built = station_of([("A", "Pump"), ("B", "Pump (failed)\nFan (failed)")], shelf: "Fan")
  expect outlooks(built)[1] == :short_of([home_of(built, 2)])
  expect outlooks(station_of([("A", "Fan (failed)\nFan (failed)")], shelf: "Fan"))
    == [Outlook.short_of([])]
}

test "a protected machine is blocked by its own failed part" {
  var built = station_of([("A", "Pump (failed)\nFan (missing)")], shelf: "Pump\nFan")
  protect(edit built, 1)
  expect outlooks(built) == [Outlook.blocked([PartId(1)])]
}

test "protection isn't blamed if there's no part to mend the machine with" {
  var built = station_of([("A", "Pump (failed)\nFan"), ("B", "Fan (failed)")])
  protect(edit built, 1)
  expect outlooks(built)[0] == :short_of([home_of(built, 1)])
}

test "protection is blamed if the machine has the part, but in another position" {
  var built = station_of([("A", "Main: Battery (missing)\nReserve: Battery (optional)")])
  protect(edit built, 1)
  expect outlooks(built) == [Outlook.blocked([PartId(1)])]
}

// The numbers of the parts that have to come out of the first machine, once it's protected.
fn named_in(start: Station) -> List<Int> {
  var built = copy start
  protect(edit built, 1)
  :blocked(some(parts)) = outlooks(built)[0] else panic("its protection isn't blamed")
  parts.map(part => Int(part))
}

test "a whole module is named if changing it is quicker than changing its piece" {
  built = station_of([("A", "Engine (10 min)\n  Pump (failed)")], shelf: "Engine\n  Pump")
  expect named_in(built) == [1]
}

test "a part that the quickest repair would move isn't named if it could stay" {
  var built = station_of(
    [
      (
        "A",
        "Fan (failed)\nLeft: Cell (missing)\nRight: Cell (missing)\nLamp (optional, 20 min)\nRadio (optional, 10 min)",
      ),
    ],
    shelf: "Fan\nCell (100 min)",
  )
  interchange(edit built, "Cell", ["Lamp", "Radio"])

  // One of the two has to come out, and the radio's is the quicker.
  expect named_in(built) == [1, 3]
  _ = built.add_part(built.parts[PartId(5)], :shelf)
  expect named_in(built) == [1]
}

test "a module isn't named if, once another part is staying, only its piece is changed" {
  engines = "Engine (10 min)\n  Pump (60 min, failed)\nReserve: Engine (optional)\n  Pump"
  expect named_in(station_of([("A", engines)], shelf: "Pump")) == [2]
}

test "no parts are named if one could only stay by using what's kept for an unsettled machine" {
  var built = station_of(
    [("A", "Gearbox\n  Cog (failed)"), ("B", "Fan (failed)\nPinion (missing)\nWheel (optional)")],
    shelf: "Cog\nFan",
  )
  interchange(edit built, "Pinion", ["Cog", "Wheel"])
  protect(edit built, 2)
  made = plan_for(built, patience: 1)
  expect outlook_for(built, made, MachineId(2)) == :blocked(none)
}

test "a machine's right track is no spare for its left" {
  built = station_of([("A", "Left: Track (failed)\nRight: Track")])
  expect outlooks(built) == [Outlook.short_of([home_of(built, 1)])]
}

test "a protected machine that can't run is settled, even if the blame for that isn't" {
  var built = short_of_nozzles("Injector\nNozzle")
  protect(edit built, 3)
  expect plan_for(built).unsettled.is_empty() and outlooks(built)[2] == :perhaps_blocked
}

test "protection isn't blamed if the part that's needed is kept for an unsettled machine" {
  var built = station_of(
    [("A", "Gearbox\n  Cog (failed)"), ("B", "Cog (failed)"), ("C", "Fan (failed)")],
    shelf: "Cog\nFan",
  )
  for number in 2..=3 { protect(edit built, number) }
  made = plan_for(built, patience: 1)
  expect outlook_for(built, made, MachineId(2)) == :perhaps_blocked
  expect outlook_for(built, made, MachineId(3)) is :blocked(_)
}
