// Turns what the search found into swaps, in an order that someone can follow.
import ../rules/layout { Holder, MachineId, PartId, Place, Slot }
import ../rules/station { Station }
import ../rules/swap { Swap }
import ./search { Fitting }
import ./stock { Stock }

pub type Rehearsal {
  pub readonly station: Station,
  // The part that each required position of a running machine ends up with, outermost first.
  targets: Map<MachineId, List<(Slot, PartId)>>,
}

pub fn Rehearsal.new(
  station: Station,
  stock: Stock,
  fitting: Fitting,
  running: [MachineId],
) -> Rehearsal {
  targets = Map.of(running, machine => (machine, targets_in(:machine(machine), stock, fitting)))
  Rehearsal { station, targets }
}

fn targets_in(holder: Holder, stock: Stock, fitting: Fitting) -> List<(Slot, PartId)> {
  stock.needs_of(holder).flat_map(slot => {
    part = fitting.parts.get(slot) else stock.occupant(slot) else panic("the search left no gaps")
    [(slot, part)] + targets_in(:part(part), stock, fitting)
  })
}

// Makes the swaps that get one machine running, and returns them.
pub fn Rehearsal.repair(edit self, machine: MachineId) -> List<Swap> {
  var swaps = List<Swap>()
  for (slot, part) in copy @targets[machine] {
    if @station.place_of(part) == :fitted(slot) { continue }

    // Once a module is in a protected machine, it's too late to take anything out of it.
    if @station.is_protected(:machine(machine)) {
      for piece in @station.contents(part) {
        if piece != part and @has_to_leave(piece) { swaps.push(@make(piece, :shelf)) }
      }
    }

    swaps.push(@make(part, :fitted(slot)))
  }

  swaps
}

// Either another part is to have its position, or it's to have another position.
fn Rehearsal.has_to_leave(self, piece: PartId) -> Bool {
  place = @station.place_of(piece)
  @targets.any(
    (_, targets) => targets.any(((slot, part)) => (part == piece) != (place == :fitted(slot)))
  )
}

fn Rehearsal.make(edit self, part: PartId, to: Place) -> Swap {
  made = swap.propose(@station, part, to) else panic("the search keeps to the rules")
  @station = made.after
  made
}
