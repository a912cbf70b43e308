// Helpers for the tests of spring and of the ship's delivery.
import random
import ../rules/layout { MachineId, Place }
import ../rules/station { Part, Station }
import ./model { random_station }

// A random station after a winter of moves, failures, spares and parts that were left where they
// are. Some of its failed spares have been replaced.
pub fn wintered(seed: Int) -> Station {
  var built = random_station(u32(seed), width: 3), rng = random.new(seed)
  for _ in 0..rng.below(12) {
    part = rng.choice(built.parts.keys()) else break
    place = rng.choice(built.positions.keys()).map(slot => Place.fitted(slot)) else Place.shelf
    match rng.below(8) {
      0 => built.set_part(part, Part { ..built.parts[part], is_failed: true })
      1 => if built.can_settle(part) { built.settle(part) }
      2 => _ = built.add_part(Part { kind: built.parts[part].kind }, :shelf)
      3 => built.move(part, :shelf)
      else => if built.can_move(part, place) { built.move(part, place) }
    }
  }

  for part in built.restored().shelf() {
    if built.parts[part].is_failed and rng.below(3) == 0 { built.mark_replaced(part) }
  }

  built
}

// The machines that the model finds running, with the most important first.
pub fn running_in(built: Station) -> List<MachineId> {
  built.by_priority().filter(
    machine => not model.required(built, :machine(machine)).is_empty()
      and model.is_complete(built, :machine(machine))
  )
}
