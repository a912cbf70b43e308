// Compares the proposals for optional positions with a model of the rules in README.md, on random
// stations, and plans again after each one is taken.
import random
import ../rules/layout { Holder, MachineId, PartId, Place, Site, Slot }
import ../rules/station { Position, Station }
import ./model { is_complete, is_good, is_guarded, running_in, wanted_by }
import ./optional
import ./plan { Plan, plan_for }
import ./random_stations { patience, puzzling_station, wintered }

// The positions in a machine or a part that are optional, or are inside one that is.
fn unneeded(built: Station, holder: Holder, is_in_optional: Bool = false) -> List<Slot> {
  built.slots_of(holder).flat_map(slot => {
    is_optional = is_in_optional or not built.positions[slot].is_required
    inner = built.now.occupant(slot)
        .map(part => unneeded(built, :part(part), is_in_optional: is_optional))
      else []
    if is_optional { [slot] + inner } else { inner }
  })
}

// The part that's in this place, and all that's inside it.
fn parts_at(built: Station, place: Place) -> List<PartId> {
  built.parts.keys()
    .filter(part => place != :shelf and built.place_of(part) == place)
    .flat_map(part => with_pieces(built, part))
}

fn with_pieces(built: Station, part: PartId) -> List<PartId> {
  [part] + built.slots_of(:part(part)).flat_map(slot => parts_at(built, :fitted(slot)))
}

// The part that ought to be proposed. It's none if no part will do, or a protected one is in the
// way.
fn wanted(built: Station, made: Plan, machine: MachineId, slot: Slot) -> PartId? {
  if parts_at(built, :fitted(slot)).any(part => is_guarded(built, part)) { return none }
  moved = made.steps().flat_map(
    step => with_pieces(step.swap.before, step.swap.part) + parts_at(step.swap.before, step.swap.to)
  )
  running = running_in(built) + running_in(made.after)
  donors = built.by_priority().filter(other => other != machine and not running.has(other))
  sites = [Site.shelf] + donors.reversed().map(donor => Site.machine(donor))
  by_number = built.parts.keys().sorted_by(part => Int(part))
  parts = sites
    .flat_map(site => by_number.filter(part => built.site_of(part) == site))
    .filter(
      part => is_good(built, part, slot)
        and is_complete(built, :part(part))
        and not is_guarded(built, part)
        and not with_pieces(built, part).any(piece => moved.has(piece))
    )
  if built.home.occupant(slot) is some(own) and parts.has(own) { own } else { parts.first() }
}

// The same station with more optional positions, and its machines in any order.
fn loosened(take built: Station, seed: Int) -> Station {
  var rng = random.new(-1 - seed), order = built.by_priority()
  for slot, position in copy built.positions {
    if rng.below(4) == 0 {
      built.set_position(slot, Position { ..position, is_required: false })
    }
  }

  rng.shuffle(edit order)
  built.set_priorities(order)
  built
}

test "the proposal is the model's, and taking it costs no machine, now or in the next plan" {
  set_time_limit(120s)
  var taken = 0, with_a_plan = 0
  for seed in 0..1500 {
    built = loosened(wintered(seed), seed)
    made = plan_for(built)
    var open = List<Slot>()
    for machine, _ in built.machines {
      for slot in unneeded(built, :machine(machine)) {
        if built.now.occupant(slot) is some(part) and is_good(built, part, slot) { continue }
        open.push(slot)
        proposal = optional.proposal_for(built, made, slot)
        expect proposal?.part == wanted(built, made, machine, slot)
        move = proposal else continue
        expect running_in(move.after) == running_in(built)
        expect running_in(plan_for(move.after).after) == running_in(made.after)
        taken += 1
        if not made.jobs.is_empty() { with_a_plan += 1 }
      }
    }

    expect built.positions.all((slot, _) => optional.is_open(built, slot) == open.has(slot))
  }

  // Most random stations could be trivial, and then this would show little.
  expect taken > 500 and with_a_plan > 100
}

// On these stations, a part that will do otherwise would cost the next plan a machine. In the first
// and last, it frees a module for one that was held back. In the second, it shelves a wrong part,
// which gives a more important machine a quicker repair, and leaves a module to be kept.
const upsetting_seeds = [27_280, 61_427, 94_222]

test "beside an unsettled machine, a proposal spares its parts and costs no other machine" {
  set_time_limit(120s)
  var taken = 0
  for seed in List.filled_by(1500, seed => seed) + upsetting_seeds {
    built = puzzling_station(seed) else continue
    made = plan_for(built, patience: patience)
    order = built.by_priority()
    for at, machine in order {
      kept = order[..at]
        .filter(other => made.unsettled.has(other))
        .flat_map(other => wanted_by(built, other))
      for slot in unneeded(built, :machine(machine)) {
        move = optional.proposal_for(built, made, slot, patience: patience) else continue
        moved = with_pieces(built, move.part) + parts_at(built, move.to)
        expect not moved.any(part => kept.has(part))
        next = running_in(plan_for(move.after, patience: patience).after)
        expect running_in(made.after).all(other => next.has(other))
        if not kept.is_empty() { taken += 1 }
      }
    }
  }

  expect taken > 20
}
