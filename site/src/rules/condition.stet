// Whether a machine works. This file keeps the second rule: a machine counts as working only when
// all its required positions hold sound, compatible parts.
import ./layout { Holder, MachineId, PartId, Slot }
import ./station { Station }

pub type Fault = empty | failed | misfit

// What's wrong with a position itself, whatever the state of the pieces inside its part.
pub fn fault_at(station: Station, slot: Slot) -> Fault? {
  require station.positions.has(slot)
  claim (result is none) == holds_good_part(station, slot)

  part = station.now.occupant(slot) else return :empty
  if station.parts[part].is_failed { return :failed }
  if not station.fits(part, slot) { return :misfit }
  none
}

// Whether a machine or an assembly needs this position, at whatever depth. The pieces of an
// optional assembly matter to that assembly alone.
pub fn depends_on(station: Station, holder: Holder, slot: Slot) -> Bool {
  require station.positions.has(slot)
  decreases if slot.holder is :part(part) { station.now.spots[part].depth + 1 } else { 0 }
  claim terminates

  if not station.positions[slot].is_required { return false }
  if slot.holder == holder { return true }
  :part(part) = slot.holder else return false
  station.place_of(part) is :fitted(outer) and depends_on(station, holder, outer)
}

// The positions that keep a machine or an assembly from working.
pub fn faults(station: Station, holder: Holder) -> List<Slot> {
  claim if holder is :machine(machine) {
    every slot: Slot {
      result.has(slot)
        == (is_required_in(station, machine, slot) and not holds_good_part(station, slot))
    }
  }

  if holder is :machine(machine) {
    prove every slot, _ in station.positions {
      depends_on(station, holder, slot) == is_required_in(station, machine, slot)
    } by {
      depends_just_on_required(station, machine, slot)
    }
  }

  station.positions.keys()
    .filter(slot => depends_on(station, holder, slot) and fault_at(station, slot) is not none)
}

// Nothing is known of a machine until it has a required position, so it doesn't count as working.
pub fn is_outlined(station: Station, machine: MachineId) -> Bool {
  claim result == any slot, _ in station.positions { is_required_in(station, machine, slot) }

  prove every slot, _ in station.positions {
    if is_required_in(station, machine, slot) { has_own_required(station, machine) }
  } by {
    required_starts_at_the_machine(station, machine, slot)
  }

  station.positions.any((slot, it) => slot.holder == :machine(machine) and it.is_required)
}

pub fn has_all_pieces(station: Station, part: PartId) -> Bool {
  require station.parts.has(part)
  claim result == is_complete(station, part)

  prove every slot, _ in station.positions {
    depends_on(station, :part(part), slot) == is_required_within(station, part, slot)
  } by {
    module_depends_just_on_required(station, part, slot)
  }

  faults(station, :part(part)).is_empty()
}

// The part has no positions, though another of its type has. So it counts as complete, and may not
// be.
pub fn has_unrecorded_pieces(station: Station, part: PartId) -> Bool {
  claim result
    == ((every slot, _ in station.positions { slot.holder != :part(part) })
      and any slot, _ in station.positions {
        slot.holder is :part(other) and station.parts[other].kind == station.parts[part].kind
      })

  kind = station.parts[part].kind
  station.slots_of(:part(part)).is_empty()
    and station.positions.any(
      (slot, _) => slot.holder is :part(other) and station.parts[other].kind == kind
    )
}

pub fn is_working(station: Station, machine: MachineId) -> Bool {
  claim result == works(station, machine)

  is_outlined(station, machine) and faults(station, :machine(machine)).is_empty()
}

// The rule itself. It uses none of the code above.
pub spec fn works(station: Station, machine: MachineId) -> Bool {
  (any slot, _ in station.positions { is_required_in(station, machine, slot) })
    and every slot, _ in station.positions {
      if is_required_in(station, machine, slot) { holds_good_part(station, slot) }
    }
}

// The position holds a part that's sound, and is of its type or one that's recorded as a match.
pub spec fn holds_good_part(station: Station, slot: Slot) -> Bool {
  position = station.positions.get(slot) else return false
  any id, part in station.parts {
    station.now.spots[id].place == :fitted(slot)
      and not part.is_failed
      and (part.kind == position.kind
        or station.interchanges.has((part.kind, position.kind))
        or station.interchanges.has((position.kind, part.kind)))
  }
}

// The position is somewhere in the machine, and neither it nor any position round it is optional.
pub spec fn is_required_in(station: Station, machine: MachineId, slot: Slot) -> Bool {
  position = station.positions.get(slot) else return false
  position.is_required and match slot.holder {
    :machine(owner) => owner == machine
    :part(part) => station.now.spots[part].site == :machine(machine)
      and every outer, spot in station.now.spots {
        if station.now.is_within(part, outer) and spot.place is :fitted(around) {
          station.positions[around].is_required
        }
      }
  }
}

// The part's own required positions hold sound, compatible parts, at every depth.
pub spec fn is_complete(station: Station, part: PartId) -> Bool {
  every slot, _ in station.positions {
    if is_required_within(station, part, slot) { holds_good_part(station, slot) }
  }
}

// The position is somewhere in the module, and neither it nor any between the two is optional.
spec fn is_required_within(station: Station, module: PartId, slot: Slot) -> Bool {
  position = station.positions.get(slot) else return false
  position.is_required
    and slot.holder is :part(part)
    and station.now.is_within(part, module)
    and every outer, spot in station.now.spots {
      if station.now.is_within(part, outer)
          and not station.now.is_within(module, outer)
          and spot.place is :fitted(around) {
        station.positions[around].is_required
      }
    }
}

// How the parts came to their places makes no difference.
pub proof fn places_decide_working(a: Station, b: Station, machine: MachineId) {
  require a.has_records_of(b)
  require every id, spot in a.now.spots { b.now.spots.get(id)?.place == spot.place }
  claim works(a, machine) == works(b, machine)

  prove every slot, _ in a.positions {
    is_required_in(a, machine, slot) == is_required_in(b, machine, slot)
  } by {
    if slot.holder is :part(part) { layout.places_decide(a.now, b.now, part) }
  }

  prove every slot, _ in a.positions { holds_good_part(a, slot) == holds_good_part(b, slot) }
}

// A machine doesn't stop when a part from elsewhere goes to a position that it doesn't need.
pub proof fn unneeded_move_keeps_working(
  before: Station,
  part: PartId,
  to: Slot,
  after: Station,
  machine: MachineId,
) {
  require is_unneeded_move(before, part, to, after, machine)
  claim if works(before, machine) { works(after, machine) }

  prove every slot, _ in before.positions {
    is_required_in(before, machine, slot) == is_required_in(after, machine, slot)
  } by {
    unneeded_move_keeps_needs(before, part, to, after, machine, slot)
    depends_just_on_required(before, machine, slot)
    depends_just_on_required(after, machine, slot)
  }
}

pub spec fn is_unneeded_move(
  before: Station,
  part: PartId,
  to: Slot,
  after: Station,
  machine: MachineId,
) -> Bool {
  before.parts.has(part)
    and after.has_records_of(before)
    and layout.is_move(before.now, part, :fitted(to), after.now)
    and before.now.spots[part].site != :machine(machine)
    and not is_required_in(before, machine, to)
}

// Each of these lemmas goes outward, a level at a time, from the position to its machine or module.
pub proof fn depends_just_on_required(station: Station, machine: MachineId, slot: Slot) {
  require station.positions.has(slot)
  decreases if slot.holder is :part(part) { station.now.spots[part].depth + 1 } else { 0 }
  claim depends_on(station, :machine(machine), slot) == is_required_in(station, machine, slot)

  if slot.holder is :part(part) and station.now.spots[part].place is :fitted(outer) {
    depends_just_on_required(station, machine, outer)
  }
}

proof fn module_depends_just_on_required(station: Station, module: PartId, slot: Slot) {
  require station.positions.has(slot) and station.parts.has(module)
  decreases if slot.holder is :part(part) { station.now.spots[part].depth + 1 } else { 0 }
  claim depends_on(station, :part(module), slot) == is_required_within(station, module, slot)

  if slot.holder is :part(part) and station.now.spots[part].place is :fitted(outer) {
    module_depends_just_on_required(station, module, outer)
  }
}

proof fn unneeded_move_keeps_needs(
  before: Station,
  part: PartId,
  to: Slot,
  after: Station,
  machine: MachineId,
  slot: Slot,
) {
  require is_unneeded_move(before, part, to, after, machine) and before.positions.has(slot)
  decreases if slot.holder is :part(holder) { after.now.spots[holder].depth + 1 } else { 0 }
  claim depends_on(before, :machine(machine), slot) == depends_on(after, :machine(machine), slot)

  depends_just_on_required(before, machine, to)
  depends_just_on_required(before, machine, slot)
  if slot.holder is :part(holder) and after.now.spots[holder].place is :fitted(outer) {
    unneeded_move_keeps_needs(before, part, to, after, machine, outer)
  }
}

spec fn has_own_required(station: Station, machine: MachineId) -> Bool {
  any slot, position in station.positions {
    slot.holder == :machine(machine) and position.is_required
  }
}

proof fn required_starts_at_the_machine(station: Station, machine: MachineId, slot: Slot) {
  require is_required_in(station, machine, slot)
  decreases if slot.holder is :part(part) { station.now.spots[part].depth + 1 } else { 0 }
  claim has_own_required(station, machine)

  if slot.holder is :part(part) and station.now.spots[part].place is :fitted(outer) {
    required_starts_at_the_machine(station, machine, outer)
  }
}
