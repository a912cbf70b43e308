import ../rules/helpers { home_of, protect, station_of }
import ./plan { plan_for }

fn outlooks(built: Station) -> List<Outlook> {
  made = plan_for(built)
  built.by_priority().map(machine => outlook_for(built, made, machine))
}

test "each machine is told what the plan does for it" {
  built = station_of([("A", "Pump (failed)"), ("B", "Pump"), ("C", "Fan"), ("D", "")])
  expect outlooks(built) == [Outlook.repaired(1), :sacrificed, :keeps_running, :not_outlined]
}

test "a machine is only short of the parts that nobody can spare" {
  built = station_of([("A", "Pump"), ("B", "Pump (failed)\nFan (failed)")], shelf: "Fan")
  expect outlooks(built)[1] == :short_of([home_of(built, 2)])
  expect outlooks(station_of([("A", "Fan (failed)\nFan (failed)")], shelf: "Fan"))
    == [Outlook.short_of([])]
}

test "a protected machine is blocked by its own failed part" {
  var built = station_of([("A", "Pump (failed)\nFan (missing)")], shelf: "Pump\nFan")
  protect(edit built, 1)
  expect outlooks(built) == [Outlook.blocked([home_of(built, 1)])]
}

test "protection isn't blamed if there's no part to mend the machine with" {
  var built = station_of([("A", "Pump (failed)\nFan"), ("B", "Fan (failed)")])
  protect(edit built, 1)
  expect outlooks(built)[0] == :short_of([home_of(built, 1)])
}

test "protection is blamed if the machine has the part, but in another position" {
  var built = station_of([("A", "Main: Battery (missing)\nReserve: Battery (optional)")])
  protect(edit built, 1)
  expect outlooks(built) == [Outlook.blocked([])]
}

test "a machine's right track is no spare for its left" {
  built = station_of([("A", "Left: Track (failed)\nRight: Track")])
  expect outlooks(built) == [Outlook.short_of([home_of(built, 1)])]
}

test "a protected machine that can't run is settled, even if the blame for that isn't" {
  worn = "Injector\n  Nozzle (failed)\n"
  generator = worn + "Injector\n  Nozzle\n".repeat(3)
  var built = station_of(
    ["A", "B", "C"].map(name => (name, generator[..])),
    shelf: worn.repeat(3) + "Injector\nNozzle",
  )
  protect(edit built, 3)
  expect plan_for(built).undecided.is_empty() and outlooks(built)[2] == :perhaps_blocked
}

test "protection isn't blamed if the part that's needed is kept for an unsettled machine" {
  var built = station_of(
    [("A", "Gearbox\n  Cog (failed)"), ("B", "Cog (failed)"), ("C", "Fan (failed)")],
    shelf: "Cog\nFan",
  )
  for number in 2..=3 { protect(edit built, number) }
  made = plan_for(built, patience: 1)
  expect outlook_for(built, made, MachineId(2)) == :perhaps_blocked
  expect outlook_for(built, made, MachineId(3)) is :blocked(_)
}
