// Turns what the search found into swaps, in an order that someone can follow.
import ../rules/layout { Holder, MachineId, PartId, Place, Slot }
import ../rules/station { Station }
import ../rules/swap { Swap, follow_on }
import ./search { Fitting, dislodges }
import ./stock { Stock }

pub type Rehearsal {
  pub readonly station: Station,
  // The part that each required position of a running machine ends up with, outermost first.
  targets: Map<MachineId, List<(Slot, PartId)>>,
}

pub fn Rehearsal.new(
  station: Station,
  stock: Stock,
  fitting: Fitting,
  running: [MachineId],
) -> Rehearsal {
  targets = Map.of(running, machine => (machine, targets_in(:machine(machine), stock, fitting, [])))
  Rehearsal { station, targets }
}

// `around` is the parts that `holder` is to be within. A sound search leaves no gap, and puts no
// part inside itself. If it did, the plan's check would find that its machine doesn't run.
fn targets_in(
  holder: Holder,
  stock: Stock,
  fitting: Fitting,
  around: [PartId],
) -> List<(Slot, PartId)> {
  stock.needs_of(holder).flat_map(slot => {
    part = fitting.parts.get(slot) else stock.occupant(slot) else return []
    if around.has(part) { return [] }
    [(slot, part)] + targets_in(:part(part), stock, fitting, around + [part])
  })
}

// Makes the swaps that get one machine running, and returns them. It's none if one is refused.
pub fn Rehearsal.repair(edit self, machine: MachineId) -> List<Swap>? {
  claim if result is some(swaps) { follow_on(old @station, swaps, @station) }

  var swaps = List<Swap>()
  for (slot, part) in copy @targets[machine] {
    invariant follow_on(old @station, swaps, @station)

    if @station.place_of(part) == :fitted(slot) { continue }

    // Once a module is in a protected machine, it's too late to take anything out of it.
    if @station.is_protected(:machine(machine)) {
      for piece in @station.contents(part) {
        if piece != part and @has_to_leave(piece) { swaps.push(try @make(piece, :shelf)) }
      }
    }

    swaps.push(try @make(part, :fitted(slot)))
  }

  swaps
}

fn Rehearsal.has_to_leave(self, piece: PartId) -> Bool {
  place = @station.place_of(piece)
  @targets.any(
    (_, targets) => targets.any(((slot, chosen)) => dislodges(slot, chosen, piece, place))
  )
}

fn Rehearsal.make(edit self, part: PartId, to: Place) -> Swap? {
  made = try swap.propose(@station, part, to)
  @station = made.after
  made
}
