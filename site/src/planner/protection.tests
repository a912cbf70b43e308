// Compares the parts that are named for a protected machine with the model, on random stations.
import ../rules/helpers { protect, with_protection_lifted }
import ../rules/layout { MachineId, PartId, Place, Slot }
import ../rules/station { Station }
import ./model { is_complete, least_minutes, most_parts, required }
import ./outlook { outlook_for }
import ./plan { plan_for }
import ./random_stations { random_station }

fn shelved(built: Station, parts: [PartId]) -> Station {
  var changed = copy built
  for part in parts { changed.move(part, :shelf) }
  changed
}

// With these parts on the shelf, the positions can all be filled, and none of the parts could stay.
fn is_just_enough(built: Station, parts: [PartId], slots: [Slot]) -> Bool {
  least_minutes(shelved(built, parts), slots, []) is not none
    and parts.all(
      part => least_minutes(shelved(built, parts.filter(other => other != part)), slots, []) is none
    )
}

// The time to fill the positions, if only these of the machine's parts and their pieces may move.
// It's none if the quickest way would leave one of them in place, and only change its pieces.
fn minutes_with(built: Station, machine: MachineId, parts: [PartId], slots: [Slot]) -> Int? {
  lifted = with_protection_lifted(built, machine)
  var fixed = Map<PartId, Place>()
  for part in parts_in(built, machine) {
    if not parts.any(outer => built.now.is_within(part, outer)) {
      fixed[part] = built.place_of(part)
    }
  }

  minutes = try least_minutes(lifted, slots, [], fixed: fixed)
  shelving = parts.sum(part => built.kind_of(part).minutes)
  if least_minutes(shelved(built, parts), slots, []) == minutes - shelving { minutes } else { none }
}

fn parts_in(built: Station, machine: MachineId) -> List<PartId> {
  built.parts.keys().filter(part => built.site_of(part) == :machine(machine))
}

fn is_apart(built: Station, part: PartId, others: [PartId]) -> Bool {
  others.all(other => not built.now.is_within(part, other) and not built.now.is_within(other, part))
}

// Every set of the machine's parts in which none is inside another.
fn choices_in(built: Station, machine: MachineId) -> List<List<PartId>> {
  var choices = [List<PartId>()].list()
  for part in parts_in(built, machine) {
    choices += choices
      .filter(others => is_apart(built, part, others))
      .map(others => others + [part])
  }

  choices
}

test "the named parts are enough, none could stay or is in another, and they follow the quickest repair" {
  set_time_limit(240s)
  var blocked = 0, with_a_choice = 0, with_several = 0, with_needless = 0
  for seed in 0..3000 {
    var built = random_station(u32(seed), width: 3)
    if built.parts.size > most_parts { continue }
    machine = MachineId(1 + seed % 3)
    protect(edit built, Int(machine))
    made = plan_for(built)
    :blocked(answer) = outlook_for(built, made, machine) else continue

    named = answer else panic("the search settles such a small station")
    ahead = built.by_priority()
      .filter(other => Int(other) < Int(machine) and is_complete(made.after, :machine(other)))
    slots = (ahead + [machine]).flat_map(it => required(built, :machine(it)))
    every_set = choices_in(built, machine)
    choices = every_set.filter(parts => is_just_enough(built, parts, slots))
    expect choices.has(named)

    // They're a quickest repair's own, unless one of those moves a part that could stay.
    repairs = every_set.filter_map(parts => (parts, try minutes_with(built, machine, parts, slots)))
    least = repairs.map(repair => repair.1).min()
    quickest = repairs.filter(repair => repair.1 == least).map(repair => repair.0)
    expect repairs.any(repair => repair.0 == named)
    expect quickest.has(named) or quickest.any(parts => not choices.has(parts))

    // The plan then runs it, unless a more important machine can now run in its place.
    after = plan_for(shelved(built, named)).after
    expect is_complete(after, :machine(machine))
      or built.by_priority().any(
        other => Int(other) < Int(machine)
          and not ahead.has(other)
          and is_complete(after, :machine(other))
      )

    blocked += 1
    with_a_choice += Int(choices.size > 1)
    with_several += Int(named.size > 1)
    with_needless += Int(not quickest.has(named))
  }

  // Most random stations could be trivial, and then this would show little.
  expect blocked > 300 and with_a_choice > 50 and with_several > 30 and with_needless > 5
}
