// A slow model of the rules, which finds a plan by trying every arrangement of the parts. It reads
// only the station's records, and shares no code with the planner or the rules.
import ../rules/layout { Holder, MachineId, PartId, Place, Slot }
import ../rules/station { Station }

// The model would take too long with more.
pub const most_parts = 14

pub fn required(built: Station, holder: Holder) -> List<Slot> {
  built.positions.filter((slot, position) => slot.holder == holder and position.is_required).keys()
}

pub fn is_good(built: Station, part: PartId, slot: Slot) -> Bool {
  (has, wants) = (built.parts[part].kind, built.positions[slot].kind)
  not built.parts[part].is_failed
    and (has == wants
      or built.interchanges.any(pair => pair == (has, wants) or pair == (wants, has)))
}

pub fn is_complete(built: Station, holder: Holder) -> Bool {
  required(built, holder).all(
    slot => built.now.spots.any(
      (part, spot) => spot.place == :fitted(slot)
        and is_good(built, part, slot)
        and is_complete(built, :part(part))
    )
  )
}

// The machines that the model finds running, with the most important first.
pub fn running_in(built: Station) -> List<MachineId> {
  built.by_priority().filter(
    machine => not required(built, :machine(machine)).is_empty()
      and is_complete(built, :machine(machine))
  )
}

pub fn is_guarded(built: Station, part: PartId) -> Bool {
  built.now.spots[part].site is :machine(machine) and built.machines[machine].is_protected
}

// The time to reach an arrangement. It's none if that would move a protected machine's part, or
// leave one that's in `fixed` anywhere else.
fn minutes_for(built: Station, chosen: [(Slot, PartId)], fixed: Map<PartId, Place>) -> Int? {
  var total = 0
  for part, spot in built.now.spots {
    is_pushed_out = chosen.any(((slot, _)) => spot.place == :fitted(slot))
    place = chosen.first_where(pair => pair.1 == part).map(pair => Place.fitted(pair.0))
      else (if is_pushed_out { Place.shelf } else { spot.place })
    if fixed.get(part) is some(due) and place != due { return none }
    if place == spot.place { continue }
    if is_guarded(built, part) { return none }
    minutes = built.kinds[built.parts[part].kind].minutes
    if spot.place != :shelf { total += minutes }
    if place != :shelf { total += minutes }
  }

  total
}

pub fn least_minutes(
  built: Station,
  open: [Slot],
  chosen: [(Slot, PartId)],
  fixed: Map<PartId, Place> = Map(),
) -> Int? {
  slot = open.first() else return minutes_for(built, chosen, fixed)
  built.parts.keys()
    .filter(part => is_good(built, part, slot) and chosen.all(pair => pair.1 != part))
    .filter_map(
      part => least_minutes(
        built,
        open[1..] + required(built, :part(part)),
        chosen + [(slot, part)],
        fixed: fixed,
      )
    )
    .min()
}

// The machines that should run, with the most important first, and the least time that takes.
pub fn best_for(built: Station, order: [MachineId]) -> (List<MachineId>, Int) {
  var running = List<MachineId>(), slots = List<Slot>(), minutes = 0
  for machine in order {
    own = required(built, :machine(machine))
    if own.is_empty() { continue }
    minutes = least_minutes(built, slots + own, []) else continue
    running.push(machine)
    slots.extend(own)
  }

  (running, minutes)
}

// The required positions in a machine or a part, and those of whatever is in them now.
fn required_within(built: Station, holder: Holder) -> List<Slot> {
  required(built, holder).flat_map(slot => {
    part = built.now.occupant(slot) else return [slot]
    [slot] + required_within(built, :part(part))
  })
}

// What the machine holds, and what could go in its required positions or in a borrowed module's.
pub fn wanted_by(built: Station, machine: MachineId) -> List<PartId> {
  var slots = required_within(built, :machine(machine)), usable = Set<PartId>()
  while slots.pop() is some(slot) {
    for part, _ in built.parts {
      if is_good(built, part, slot) and usable.add(part) and not is_guarded(built, part) {
        slots.extend(required(built, :part(part)))
      }
    }
  }

  built.parts.keys().filter(part => usable.has(part) or built.site_of(part) == :machine(machine))
}
