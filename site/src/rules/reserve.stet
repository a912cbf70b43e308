// What's kept for a machine that the plan couldn't settle: all that it holds or could use.
import ./condition
import ./layout { MachineId, PartId, Slot }
import ./station { Station }

pub fn parts_for(station: Station, machine: MachineId) -> List<PartId> {
  usable = usable_parts(station, machine)
  station.parts.keys()
    .filter(part => station.site_of(part) == :machine(machine) or usable.has(part))
}

// Each pass finds the parts for the positions of the modules that the pass before it found.
fn usable_parts(station: Station, machine: MachineId) -> List<PartId> {
  var usable = List<PartId>()
  loop {
    needs = station.positions.keys().filter(slot => may_need(station, machine, usable, slot))
    more = station.parts.keys().filter(
      part => not usable.has(part)
        and not station.parts[part].is_failed
        and needs.any(slot => station.fits(part, slot))
    )
    if more.is_empty() { return usable }
    usable.extend(more)
  }
}

// The machine needs this position now, or would if it borrowed one of these modules.
fn may_need(station: Station, machine: MachineId, modules: [PartId], slot: Slot) -> Bool {
  condition.depends_on(station, :machine(machine), slot)
    or (station.positions[slot].is_required
      and slot.holder is :part(module)
      and modules.has(module)
      and not station.is_protected(station.site_of(module)))
}
