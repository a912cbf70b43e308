// Why a swap is of a whole module or of a small piece. The answer comes from planning again with
// that choice ruled out.
import ../rules/condition
import ../rules/layout { PartId, Slot }
import ../rules/station { Station }
import ../rules/swap { Swap }
import ./search
import ./stock { Stock }

// How the other way compares, for the plan as a whole.
pub type Otherwise = slower(minutes: Int) | impossible

pub type Reason = whole_module(Otherwise) | small_piece(module: PartId, otherwise: Otherwise)

// A plan, as the positions that it fills and the time that it takes.
pub data Baseline { station: read Station, stock: read Stock, slots: [Slot], minutes: Int }

// It's none if there was no such choice to make, or if the search can't settle it.
pub fn Baseline.reason_for(self, swap: Swap) -> Reason? {
  :fitted(slot) = swap.to else return none
  if @stock.occupant(slot) is some(outgoing) and @could_be_mended(outgoing, slot) {
    return :whole_module(try @compare(@stock.keeping(slot, outgoing)))
  }

  // A module that's borrowed, or that's in a protected machine, wasn't kept by choice.
  module = try swap.to.outer_part()
  is_kept = swap.after.now.spots[module] == @station.now.spots[module]
  if not is_kept or @station.is_protected(@station.site_of(module)) { return none }
  :small_piece(module, try @compare(@stock.without(module)))
}

fn Baseline.could_be_mended(self, module: PartId, slot: Slot) -> Bool {
  @stock.candidates_of(slot).has(module)
    and not condition.faults(@station, :part(module)).is_empty()
}

fn Baseline.compare(self, narrowed: Stock) -> Otherwise? {
  match search.quickest(narrowed, @slots, search.usual_patience) {
    :found(other) if other.is_quickest and other.minutes >= @minutes =>
      :slower(other.minutes - @minutes)
    :impossible => :impossible
    else => none
  }
}
