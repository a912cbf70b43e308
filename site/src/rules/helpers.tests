// Builds small stations for tests.
import ./layout { MachineId, PartId, Slot }
import ./outline
import ./station { Machine, Station }

// Each machine is a name and an outline, and the first matters most.
pub fn station_of(machines: [(Str, Str)], shelf: Str = "") -> Station {
  var built = Station()
  for (name, text) in machines {
    machine = built.add_machine(name, :generator)
    built = outline.with_outline(built, :machine(machine), text)
  }

  crate = built.add_machine("Crate", :other)
  built = outline.with_outline(built, :machine(crate), shelf)
  built.remove_machine(crate)
  built
}

pub fn protect(edit built: Station, number: Int) {
  id = MachineId(number)
  built.set_machine(id, Machine { ..built.machines[id], is_protected: true })
}

pub fn interchange(edit built: Station, name: Str, others: [Str]) {
  kind = outline.find_kind(built, name) else panic("no such type")
  built.set_interchanges(kind, others.filter_map(other => outline.find_kind(built, other)))
}

// The position that a part was first recorded in.
pub fn home_of(built: Station, number: Int) -> Slot {
  :fitted(slot) = built.home.spots[PartId(number)].place else panic("it belongs on the shelf")
  slot
}
