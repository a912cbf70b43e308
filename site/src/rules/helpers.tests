// Builds small stations for tests.
import ./kind_names
import ./layout { MachineId, PartId, Slot }
import ./outline
import ./station { Machine, Station }

// Each machine is a name and an outline, and the first matters most.
pub fn station_of(machines: [(Str, Str)], shelf: Str = "") -> Station {
  var built = Station()
  for (name, text) in machines {
    machine = built.add_machine(name, :generator)
    built = outline.with_outline(built, :machine(machine), text)
  }

  crate = built.add_machine("Crate", :other)
  built = outline.with_outline(built, :machine(crate), shelf)
  built.remove_machine(crate)
  built
}

// A, B and C each have `extra` and four injectors, one of them with a failed nozzle. The shelf has
// three more like that one, and `spares`. If those include an injector with no positions, a count
// can't show that there are too few nozzles, and the search can't settle C.
pub fn short_of_nozzles(spares: Str, lesser: [(Str, Str)] = [], extra: Str = "") -> Station {
  worn = "Injector\n  Nozzle (failed)\n"
  generator = "{extra}\n" + worn + "Injector\n  Nozzle\n".repeat(3)
  generators = ["A", "B", "C"].map(name => (name, generator[..]))
  station_of(generators + lesser, shelf: worn.repeat(3) + spares)
}

pub fn protect(edit built: Station, number: Int) {
  id = MachineId(number)
  built.set_machine(id, Machine { ..built.machines[id], is_protected: true })
}

pub fn with_protection_lifted(take built: Station, machine: MachineId) -> Station {
  built.set_machine(machine, Machine { ..built.machines[machine], is_protected: false })
  built
}

pub fn interchange(edit built: Station, name: Str, others: [Str]) {
  kind = kind_names.find(built, name) else panic("no such type")
  built.set_interchanges(kind, others.filter_map(other => kind_names.find(built, other)))
}

// The position that a part was first recorded in.
pub fn home_of(built: Station, number: Int) -> Slot {
  :fitted(slot) = built.home.spots[PartId(number)].place else panic("it belongs on the shelf")
  slot
}
