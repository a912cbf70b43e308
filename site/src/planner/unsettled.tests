// Compares plans with the model, on random stations that have a machine which can't be settled.
import ../rules/helpers { with_protection_lifted }
import ../rules/layout { MachineId, PartId, Place, Slot }
import ../rules/outline
import ../rules/station { Station }
import ./model { is_complete, least_minutes, required, wanted_by }
import ./outlook { outlook_for }
import ./plan { Plan }
import ./random_stations { patience, puzzling, puzzling_station }

// The station after the plan, if nothing could be done for these machines.
fn planned_without(built: Station, lesser: [MachineId]) -> Station {
  var hopeless = copy built
  for machine in lesser {
    hopeless = outline.with_outline(hopeless, :machine(machine), "Unobtainable (missing)")
  }

  plan.plan_for(hopeless, patience: patience).after
}

// The place of a part, and of each one that it's inside.
fn places_round(built: Station, part: PartId) -> List<(PartId, Place)> {
  built.parts.keys()
    .filter(outer => built.now.is_within(part, outer))
    .map(outer => (outer, built.place_of(outer)))
}

// No lesser machine's swap carries or shelves a wanted part, nor is any other swap changed to do
// that for it. This returns the places that those parts and their modules have to end in.
fn checked_places(
  built: Station,
  made: Plan,
  machine: MachineId,
  lesser: [MachineId],
) -> List<(PartId, Place)> {
  wanted = wanted_by(built, machine)
  for step in made.jobs.filter(job => lesser.has(job.machine)).flat_map(job => job.steps) {
    now = step.swap.before.now
    for outer, spot in now.spots {
      if outer == step.swap.part or (spot.place == step.swap.to and spot.place != :shelf) {
        expect not wanted.any(part => now.is_within(part, outer))
      }
    }
  }

  without = planned_without(built, lesser)
  places = wanted.flat_map(part => places_round(without, part))
  expect places.all(((part, place)) => made.after.place_of(part) == place)
  places
}

// Without its protection, or with the named parts on the shelf, the machine runs, unless that
// changes a more important one's lot.
fn check_advice(
  built: Station,
  made: Plan,
  machine: MachineId,
  named: [PartId]?,
  ahead: [MachineId],
) {
  lifted = with_protection_lifted(built, machine)
  var shelved = copy built
  for part in named else [] { shelved.move(part, :shelf) }
  for changed in if named is none { [lifted].list() } else { [lifted, shelved].list() } {
    again = plan.plan_for(changed, patience: patience)
    expect is_complete(again.after, :machine(machine))
      or ahead.any(
        other => again.unsettled.has(other) != made.unsettled.has(other)
          or is_complete(again.after, :machine(other)) != is_complete(made.after, :machine(other))
      )
  }
}

test "lesser machines run just when they can without what an unsettled one holds or could use" {
  set_time_limit(120s)
  var mended = 0, held_back = 0
  for seed in 0..1500 {
    built = puzzling_station(seed) else continue
    made = plan.plan_for(built, patience: patience)
    order = built.by_priority()
    var slots = List<Slot>()
    var minutes = 0
    var unsettled = List<MachineId>()
    var fixed = Map<PartId, Place>()
    for at, machine in order {
      own = required(built, :machine(machine))
      if own.is_empty() { continue }
      if machine == puzzling {
        // Its random positions may show that it can't run, and then it's settled.
        if not made.unsettled.has(machine) { continue }
      } else if least_minutes(built, slots + own, [], fixed: fixed) is some(least) {
        expect is_complete(made.after, :machine(machine))
        if not unsettled.is_empty() and made.jobs.any(job => job.machine == machine) { mended += 1 }
        (slots, minutes) = (slots + own, least)
        continue
      } else if least_minutes(built, slots + own, []) is none {
        outlook = outlook_for(built, made, machine)
        expect outlook is not :unsettled(_, _)
        if outlook is :blocked(named) { check_advice(built, made, machine, named, order[..at]) }
        continue
      } else {
        held_back += 1
      }

      expect outlook_for(built, made, machine) == :unsettled(
        is_held_back: machine != puzzling,
        stops: is_complete(built, :machine(machine)),
      )
      unsettled.push(machine)
      for (part, place) in checked_places(built, made, machine, order[at + 1..]) {
        fixed[part] = place
      }
    }

    expect not made.is_withheld and made.unsettled == unsettled and made.minutes() == minutes
  }

  // Most random stations could be trivial, and then this would show little.
  expect mended > 50 and held_back > 50
}
