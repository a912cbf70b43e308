import ../rules/helpers { home_of, protect, station_of }
import ./plan { plan_for }

fn outlooks(built: Station) -> List<Outlook> {
  made = plan_for(built)
  built.by_priority().map(machine => outlook_for(built, made, machine))
}

test "each machine is told what the plan does for it" {
  built = station_of([("A", "Pump (failed)"), ("B", "Pump"), ("C", "Fan"), ("D", "")])
  expect outlooks(built) == [Outlook.repaired(1), :sacrificed, :keeps_running, :not_outlined]
}

test "a machine is only short of the parts that nobody can spare" {
  built = station_of([("A", "Pump"), ("B", "Pump (failed)\nFan (failed)")], shelf: "Fan")
  expect outlooks(built)[1] == :short_of([home_of(built, 2)])
  expect outlooks(station_of([("A", "Fan (failed)\nFan (failed)")], shelf: "Fan"))
    == [Outlook.short_of([])]
}

test "a protected machine is blocked by its own failed part" {
  var built = station_of([("A", "Pump (failed)\nFan (missing)")], shelf: "Pump\nFan")
  protect(edit built, 1)
  expect outlooks(built) == [Outlook.blocked([home_of(built, 1)])]
}

test "protection isn't blamed if there's no part to mend the machine with" {
  var built = station_of([("A", "Pump (failed)\nFan"), ("B", "Fan (failed)")])
  protect(edit built, 1)
  expect outlooks(built)[0] == :short_of([home_of(built, 1)])
}

test "protection is blamed if the machine has the part, but in another position" {
  var built = station_of([("A", "Main: Battery (missing)\nReserve: Battery (optional)")])
  protect(edit built, 1)
  expect outlooks(built) == [Outlook.blocked([])]
}

test "a machine's right track is no spare for its left" {
  built = station_of([("A", "Left: Track (failed)\nRight: Track")])
  expect outlooks(built) == [Outlook.short_of([home_of(built, 1)])]
}
