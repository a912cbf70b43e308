// Proposes one part for an optional position, out of what the plan has no use for.
import ../rules/condition
import ../rules/layout { Layout, MachineId, PartId, Slot }
import ../rules/reserve { respects_reserves, spares_unsettled }
import ../rules/station { Station }
import ../rules/swap { Swap }
import ./lenders { in_lending_order }
import ./plan { Plan, plan_for }
import ./search

// The position is in a machine that doesn't need it, and lacks a sound, compatible part.
pub fn is_open(station: Station, slot: Slot) -> Bool {
  require station.positions.has(slot)
  claim result
    == (station.now.spot_at(:fitted(slot)).site is :machine(owner)
      and not condition.is_required_in(station, owner, slot)
      and not condition.holds_good_part(station, slot))

  :machine(machine) = station.now.spot_at(:fitted(slot)).site else return false
  proof condition.depends_just_on_required(station, machine, slot)
  not condition.depends_on(station, :machine(machine), slot)
    and condition.fault_at(station, slot) is not none
}

// The move that fills the position with the best part that will do, given the station's plan.
pub fn proposal_for(
  station: Station,
  plan: Plan,
  slot: Slot,
  patience: Int = search.usual_patience,
) -> Swap? {
  require station.positions.has(slot)

  // As with any Swap, the part is sound and fits, no home changes, and nothing protected moves.
  claim if result is some(move) {
    identical(move.before, station)
      and move.to == :fitted(slot)
      and is_open(station, slot)
      and condition.is_complete(station, move.part)
  }

  // No running machine stops, and the next plan runs all that this one would have.
  claim if result is some(move) {
    every machine, _ in station.machines {
      if condition.works(station, machine) { condition.works(move.after, machine) }
    }
  }

  claim if result is some(move) {
    every machine, _ in plan.after.machines {
      if condition.works(plan.after, machine) {
        condition.works(plan_for(move.after, patience: patience).after, machine)
      }
    }
  }

  // It spares each unsettled machine that matters more than the one that it's for.
  claim if result is some(move) and station.now.spot_at(move.to).site is :machine(owner) {
    spares_unsettled(station, plan.unsettled, owner, move)
  }

  // Without a plan, there's no telling which parts it will need.
  if not is_open(station, slot) or plan.is_withheld { return none }
  :machine(receiver) = station.now.spot_at(:fitted(slot)).site else return none

  parts = station.parts.keys().filter(
    part => station.fits(part, slot)
      and may_lend(station, plan, part, receiver)
      and condition.has_all_pieces(station, part)
      and not plan.steps().any(step => disturbs(step.swap, part))
  )
  for part in best_first(station, slot, parts) {
    // This refuses a failed part, and any move that takes one from a protected machine.
    move = swap.propose(station, part, :fitted(slot)) else continue
    if not respects_reserves(station, plan.unsettled, receiver, [move]) { continue }
    if not loses_no_machine(plan, plan_for(move.after, patience: patience)) { continue }

    prove every machine, _ in station.machines {
      if condition.works(station, machine) { condition.works(move.after, machine) }
    } by {
      if condition.works(station, machine) {
        condition.unneeded_move_keeps_working(station, part, slot, move.after, machine)
      }
    }

    return move
  }

  none
}

// The part is on the shelf, or in another machine that's down both now and after the plan.
fn may_lend(station: Station, plan: Plan, part: PartId, receiver: MachineId) -> Bool {
  :machine(donor) = station.site_of(part) else return true
  donor != receiver
    and not condition.is_working(station, donor)
    and not condition.is_working(plan.after, donor)
}

// Whether the swap carries or shelves the part, or anything that's inside it.
fn disturbs(planned: Swap, part: PartId) -> Bool {
  now = planned.before.now
  overlaps(now, part, planned.part)
    or (now.displaced(planned.part, planned.to) is some(out) and overlaps(now, part, out))
}

fn overlaps(now: Layout, a: PartId, b: PartId) -> Bool {
  now.is_within(a, b) or now.is_within(b, a)
}

// Even a part that the plan has no use for can change what's kept for an unsettled machine, and so
// cost the next plan another.
fn loses_no_machine(plan: Plan, next: Plan) -> Bool {
  plan.after.machines.all(
    (id, _) => not condition.is_working(plan.after, id) or condition.is_working(next.after, id)
  )
}

// The position's own part, and then the rest in the order that they're lent. Ties go to the lowest
// number.
fn best_first(station: Station, slot: Slot, parts: [PartId]) -> List<PartId> {
  claim every part in result { parts.has(part) }

  in_lending_order(station, parts.sorted_by(part => Int(part)))
    .sorted_by(part => station.home.spots[part].place != :fitted(slot))
}
