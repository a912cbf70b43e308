// What's kept for a machine that the plan couldn't settle: all that it holds or could use.
import ./condition
import ./layout { MachineId, PartId, Site, Slot }
import ./station { Station }
import ./swap { Swap }

// A swap for `receiver` spares each unsettled machine that matters more.
pub spec fn spares_unsettled(
  station: Station,
  unsettled: [MachineId],
  receiver: MachineId,
  swap: Swap,
) -> Bool {
  order = station.by_priority()
  every at, machine in order {
    if unsettled.has(machine) and order[at + 1..].has(receiver) {
      is_spared(station, machine, swap)
    }
  }
}

// The swap leaves every part that the machine holds or could use just where it was.
spec fn is_spared(station: Station, machine: MachineId, swap: Swap) -> Bool {
  every part, _ in station.parts {
    if holds_or_could_use(station, machine, part) {
      swap.after.now.spots.get(part) == swap.before.now.spots.get(part)
    }
  }
}

spec fn holds_or_could_use(station: Station, machine: MachineId, part: PartId) -> Bool {
  station.now.spots.get(part)?.site == Site.machine(machine)
    or any loans: Size { could_use(station, machine, part, loans) }
}

// The part is sound, and fits a required position. That's in the machine, or in a module that the
// machine could borrow, and so on for at most this many loans.
spec fn could_use(station: Station, machine: MachineId, part: PartId, loans: Size) -> Bool {
  decreases loans

  station.parts.get(part) is some(it)
    and not it.is_failed
    and any slot, position in station.positions {
      position.is_required
        and station.are_interchangeable(it.kind, position.kind)
        and (condition.is_required_in(station, machine, slot)
          or (loans > 0
            and slot.holder is :part(module)
            and not station.is_protected(station.now.spots[module].site)
            and could_use(station, machine, module, loans - 1)))
    }
}

// The check for a plan's swaps and for a proposal alike. These swaps are all for `receiver`.
pub fn respects_reserves(
  station: Station,
  unsettled: [MachineId],
  receiver: MachineId,
  swaps: [Swap],
) -> Bool {
  claim if result {
    every swap in swaps { spares_unsettled(station, unsettled, receiver, swap) }
  }

  order = station.by_priority()
  for at, machine in order {
    if not unsettled.has(machine) or not order[at + 1..].has(receiver) { continue }
    if not is_spared_by(station, machine, swaps) { return false }
  }

  true
}

fn is_spared_by(station: Station, machine: MachineId, swaps: [Swap]) -> Bool {
  claim if result {
    every swap in swaps { is_spared(station, machine, swap) }
  }

  kept = parts_for(station, machine)
  swaps.all(
    swap => kept.all(part => swap.after.now.spots.get(part) == swap.before.now.spots.get(part))
  )
}

pub fn parts_for(station: Station, machine: MachineId) -> List<PartId> {
  claim every part, _ in station.parts {
    if holds_or_could_use(station, machine, part) { result.has(part) }
  }

  usable = usable_parts(station, machine)
  prove every part: PartId {
    every loans: Size {
      if could_use(station, machine, part, loans) { usable.has(part) }
    }
  } by {
    has_all_usable(station, machine, usable, part, loans)
  }

  station.parts.keys()
    .filter(part => station.site_of(part) == :machine(machine) or usable.has(part))
}

// Each pass finds the parts for the positions of the modules that the pass before it found.
fn usable_parts(station: Station, machine: MachineId) -> List<PartId> {
  claim is_closed(station, machine, result)

  var usable = List<PartId>()
  loop {
    needs = station.positions.keys().filter(slot => may_need(station, machine, usable, slot))
    more = station.parts.keys().filter(
      part => not usable.has(part)
        and not station.parts[part].is_failed
        and needs.any(slot => station.fits(part, slot))
    )
    if more.is_empty() { return usable }
    usable.extend(more)
  }
}

// The machine needs this position now, or would if it borrowed one of these modules.
fn may_need(station: Station, machine: MachineId, modules: [PartId], slot: Slot) -> Bool {
  condition.depends_on(station, :machine(machine), slot)
    or (station.positions[slot].is_required
      and slot.holder is :part(module)
      and modules.has(module)
      and not station.is_protected(station.site_of(module)))
}

// Another pass would find nothing.
spec fn is_closed(station: Station, machine: MachineId, usable: [PartId]) -> Bool {
  every slot, _ in station.positions {
    every part, it in station.parts {
      if may_need(station, machine, usable, slot)
          and not it.is_failed
          and station.fits(part, slot) {
        usable.has(part)
      }
    }
  }
}

proof fn has_all_usable(
  station: Station,
  machine: MachineId,
  usable: [PartId],
  part: PartId,
  loans: Size,
) {
  require is_closed(station, machine, usable)
  decreases loans
  claim if could_use(station, machine, part, loans) { usable.has(part) }

  prove every slot, _ in station.positions {
    (if condition.is_required_in(station, machine, slot) {
      may_need(station, machine, usable, slot)
    })
      and if loans > 0
          and slot.holder is :part(module)
          and could_use(station, machine, module, loans - 1) {
            usable.has(module)
          }
  } by {
    condition.depends_just_on_required(station, machine, slot)
    if loans > 0 and slot.holder is :part(module) {
      has_all_usable(station, machine, usable, module, loans - 1)
    }
  }
}
