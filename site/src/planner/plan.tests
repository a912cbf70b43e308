import ../rules/helpers { protect, station_of }
import ../rules/layout { Site }

fn running(built: Station) -> List<Text> {
  built.by_priority()
    .filter(machine => condition.is_working(built, machine))
    .map(machine => built.machines[machine].name)
}

// Each step, as the part's number and where it ends up.
fn moves(made: Plan) -> List<(Int, Site)> {
  made.steps().map(step => (Int(step.swap.part), step.swap.after.site_of(step.swap.part)))
}

const first = Site.machine(MachineId(1))
const second = Site.machine(MachineId(2))

test "the last good part goes to the most important machine, even from one that's running" {
  var built = station_of([("A", "Pump (failed)"), ("B", "Pump")])
  expect running(plan_for(built).after) == ["A"]
  built.set_priorities([MachineId(2), MachineId(1)])
  expect plan_for(built).jobs.is_empty()
}

test "nothing is taken for a machine that would still be down, and it lends its own parts" {
  built = station_of([("A", "Pump (failed)\nTrack (failed)\nFan"), ("B", "Pump\nFan (failed)")])
  expect moves(plan_for(built)) == [(3, second)]
}

test "a running machine is left alone if a broken one has the part" {
  built = station_of([("A", "Pump (failed)"), ("B", "Pump\nTrack (failed)"), ("C", "Pump")])
  expect moves(plan_for(built)) == [(2, first)]
}

test "a tie goes to the machine that matters least" {
  wreck = "Pump\nTrack (failed)"
  expect moves(plan_for(station_of([("A", "Pump (failed)"), ("B", wreck), ("C", wreck)])))
    == [(4, first)]
}

test "a module is stripped before it goes into a protected machine" {
  shelf = "Engine\n  Pump (failed)\n  Lamp (optional)\nPump"
  var built = station_of([("A", "Engine (missing)"), ("B", "Lamp (missing)")], shelf: shelf)
  protect(edit built, 1)
  expect moves(plan_for(built)) == [(2, :shelf), (3, :shelf), (1, first), (4, first), (3, second)]
}

test "if the search gives up on a machine, nothing is planned for lesser ones" {
  built = station_of([("A", "Engine\n  Pump (failed)"), ("B", "Fan (failed)")], shelf: "Pump\nFan")
  made = plan_for(built, patience: 1)
  expect made.jobs.is_empty() and made.undecided == [MachineId(1), MachineId(2)]
}
