import ../rules/helpers { home_of, interchange, protect, short_of_nozzles, station_of }
import ../rules/layout { PartId, Site }
import ../rules/station { Machine }
import ./optional
import ./outlook { Outlook, outlook_for }

fn running(built: Station) -> List<Text> {
  built.by_priority()
    .filter(machine => condition.is_working(built, machine))
    .map(machine => built.machines[machine].name)
}

// Each step, as the part's number and where it ends up.
fn moves(made: Plan) -> List<(Int, Site)> {
  made.steps().map(step => (Int(step.swap.part), step.swap.after.site_of(step.swap.part)))
}

const first = Site.machine(MachineId(1))
const second = Site.machine(MachineId(2))

test "the last good part goes to the most important machine, even from one that's running" {
  var built = station_of([("A", "Pump (failed)"), ("B", "Pump")])
  expect running(plan_for(built).after) == ["A"]
  built.set_priorities([MachineId(2), MachineId(1)])
  expect plan_for(built).jobs.is_empty()
}

test "nothing is taken for a machine that would still be down, and it lends its own parts" {
  built = station_of([("A", "Pump (failed)\nTrack (failed)\nFan"), ("B", "Pump\nFan (failed)")])
  expect moves(plan_for(built)) == [(3, second)]
}

test "a running machine is left alone if a broken one has the part" {
  built = station_of([("A", "Pump (failed)"), ("B", "Pump\nTrack (failed)"), ("C", "Pump")])
  expect moves(plan_for(built)) == [(2, first)]
}

test "a tie goes to the machine that matters least" {
  wreck = "Pump\nTrack (failed)"
  expect moves(plan_for(station_of([("A", "Pump (failed)"), ("B", wreck), ("C", wreck)])))
    == [(4, first)]
}

test "a tie follows the priorities, and not the order in which machines were added" {
  wreck = "Pump\nTrack (failed)"
  var built = station_of([("A", "Pump (failed)"), ("B", wreck), ("C", wreck)])
  built.set_priorities([MachineId(1), MachineId(3), MachineId(2)])
  expect moves(plan_for(built)) == [(2, first)]
}

test "an opened file may give a machine any rank" {
  var built = station_of([("A", "Pump"), ("B", "Pump (failed)")])
  built.set_machine(MachineId(2), Machine { ..built.machines[MachineId(2)], rank: Int.min_value() })
  expect moves(plan_for(built)) == [(1, second)]
}

test "a module is stripped before it goes into a protected machine" {
  shelf = "Engine\n  Pump (failed)\n  Lamp (optional)\nPump"
  var built = station_of([("A", "Engine (missing)"), ("B", "Lamp (missing)")], shelf: shelf)
  protect(edit built, 1)
  expect moves(plan_for(built)) == [(2, :shelf), (3, :shelf), (1, first), (4, first), (3, second)]
}

test "if the search gives up on a machine, the plan goes on to lesser ones" {
  built = station_of([("A", "Engine\n  Pump (failed)"), ("B", "Fan (failed)")], shelf: "Pump\nFan")
  made = plan_for(built, patience: 1)
  expect moves(made) == [(5, second)] and made.unsettled == [MachineId(1)]
}

// With a patience of one, the search gives up on any machine that has this.
const puzzle = "Gearbox\n  Cog (failed)\n"

fn hasty_plan(machines: [(Str, Str)], shelf: Str) -> Plan {
  plan_for(station_of(machines, shelf: "Cog\n{shelf}"), patience: 1)
}

test "no lesser machine takes, carries or shelves what an unsettled one holds or could use" {
  (lesser, shelf) = each(
    ("Lamp (missing)", ""),
    ("Cog (missing)", ""),
    ("Winch (missing)", "Winch\n  Cog (optional)"),
    ("Winch (failed)\n  Cog", "Winch"),
  )
  made = hasty_plan([("A", "{puzzle}Lamp (optional)"), ("B", lesser)], shelf)
  expect made.jobs.is_empty() and not made.is_withheld
  expect made.unsettled == [MachineId(1), MachineId(2)] and made.held_back == [MachineId(2)]
}

test "what a machine that's held back could use is kept for it too" {
  made = hasty_plan(
    [("A", puzzle), ("B", "Cog (missing)\nFan (missing)"), ("C", "Fan (missing)")],
    "Fan",
  )
  expect made.jobs.is_empty() and made.held_back == [MachineId(2), MachineId(3)]
}

test "a lesser machine that couldn't run anyway is settled, and lends its parts" {
  made = hasty_plan([("A", puzzle), ("B", "Track (missing)\nFan"), ("C", "Fan (missing)")], "")
  expect running(made.after) == ["C"] and made.unsettled == [MachineId(1)]
}

test "a repair is changed to let a lesser machine run, unless it would take an unsettled one's part" {
  for is_spare in [true, false] {
    (own, shelf) = if is_spare { ("", "P2") } else { ("P2 (optional)", "") }
    var built = station_of(
      [("A", "P3 (missing)"), ("B", "{puzzle}{own}"), ("C", "P1 (missing)")],
      shelf: "Cog\nP1 (10 min)\n{shelf}",
    )
    interchange(edit built, "P3", ["P1", "P2"])
    expect running(plan_for(built).after) == ["A", "B", "C"]
    expect running(plan_for(built, patience: 1).after).join("") == if is_spare { "AC" } else { "A" }
  }
}

test "a shortage of small pieces doesn't keep a lesser machine from its spare" {
  made = plan_for(short_of_nozzles("Track", lesser: [("D", "Track (failed)")]))
  expect made.unsettled.is_empty() and running(made.after) == ["A", "B", "D"]
}

// The plan that would follow if the search chose these parts, each for another part's position.
fn plan_after_choosing(built: Station, chosen: [(Int, Int)]) -> Plan {
  parts = Map.of(chosen, ((was, part)) => (home_of(built, was), PartId(part)))
  plan_from(built, Choice {
    running: [MachineId(1), MachineId(2)],
    latest: Round { stock: Stock(built), fitting: Fitting { parts } },
  })
}

test "if the search were ever wrong, the whole plan would be withheld" {
  // A has 1, and B has 2 with 3 inside. C has 4, and the shelf has 5 to 8.
  var built = station_of(
    [("A", "Fan (failed)"), ("B", "Box\n  Box (failed)"), ("C", "Box")],
    shelf: "Fan\nBox\nBox (failed)\nBox\n  Box (missing)",
  )
  protect(edit built, 3)
  sound = plan_after_choosing(built, [(1, 5), (3, 6)])
  expect not sound.is_withheld and running(sound.after) == ["A", "B", "C"]

  // B's inner box is protected, failed, incomplete, the outer box, a fan, or the one that it has.
  for part in [4, 7, 8, 2, 5, 3] {
    made = plan_after_choosing(built, [(1, 5), (3, part)])
    expect made.is_withheld and made.jobs.is_empty() and made.after == built
    expect built.by_priority().map(machine => outlook_for(built, made, machine))
      == [Outlook.withheld, :withheld, :keeps_running]
  }
}

test "so would a plan that gave a lesser machine what an unsettled one could use" {
  built =
    station_of([("A", "Fan (failed)"), ("B", "Fan (failed)"), ("C", "Fan (failed)")], shelf: "Fan")
  for number in [1, 3] {
    fitting = Fitting { parts: Map.of_pairs([(home_of(built, 2), PartId(4))]) }
    made = plan_from(built, Choice {
      running: [MachineId(2)],
      latest: Round { stock: Stock(built), fitting },
      unsettled: [MachineId(number)],
    })

    expect made.is_withheld == (number == 1)
  }
}

test "while the plan is withheld, nothing is proposed for an optional position" {
  built =
    station_of([("A", "Fan (failed)\nLamp (optional, failed)"), ("B", "Belt")], shelf: "Fan\nLamp")
  lamp = home_of(built, 2)
  expect optional.proposal_for(built, plan_after_choosing(built, [(1, 4)]), lamp) is not none
  expect optional.proposal_for(built, plan_after_choosing(built, []), lamp) is none
}
