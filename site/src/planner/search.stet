// Finds the quickest way to have sound parts in some positions, and in all that those parts need.
//
// If no part had pieces, this would be a matching. So the search starts from a matching that
// ignores the pieces, which gives a lower bound on the time. If that uses a module which lacks
// something, it tries both ways out: mend the module, or do without it.
import ../rules/layout { PartId, Place, Slot }
import ./matching
import ./stock { Stock }

// How many matchings to try for one group of positions, so that the page never hangs.
pub const usual_patience = 1500

// `parts` has the part for each position that was decided. Any other keeps what it has.
pub data Fitting { parts: Map<Slot, PartId> = Map(), minutes: Int = 0, is_quickest: Bool = true }

// Whether choosing this part for this position moves `part` from its place. It does if the part is
// to have another position, or another part is to have its position.
pub fn dislodges(slot: Slot, chosen: PartId, part: PartId, place: Place) -> Bool {
  is_there = place == :fitted(slot)
  if chosen == part { not is_there } else { is_there }
}

pub type Answer = found(Fitting) | impossible | gave_up

pub fn quickest(stock: Stock, slots: [Slot], patience: Int) -> Answer {
  if not stock.may_suffice(slots) { return :impossible }

  var whole = Fitting {}, has_given_up = false
  for group in stock.independent_groups(slots) {
    var search = Search { tries_left: patience }
    search.explore(stock, Branch { open: group })
    best = search.best else {
      if not search.was_cut_short { return :impossible }
      has_given_up = true
      continue
    }

    for slot, part in best.parts { whole.parts[slot] = part }
    whole.minutes += best.minutes
    if search.was_cut_short { whole.is_quickest = false }
  }

  if has_given_up { :gave_up } else { :found(whole) }
}

// The positions being decided, the modules whose own positions are among them, and the modules
// that aren't to be used.
data Branch { open: List<Slot>, mended: List<PartId> = [], rejected: List<PartId> = [] }

data Search { tries_left: Int, was_cut_short: Bool = false, best: Fitting? = none }

fn Search.explore(edit self, stock: Stock, branch: Branch) {
  if @tries_left == 0 {
    @was_cut_short = true
    return
  }

  @tries_left -= 1
  chosen = matching.cheapest(stock.offers(branch.open, branch.rejected)) else return
  minutes = chosen.sum(offer => offer.cost)
  if @best is some(best) and best.minutes <= minutes { return }

  parts = chosen.map(offer => offer.part)
  taken = Set.of(parts)
  module = parts.first_where(part => not branch.is_whole(stock, part, taken)) else {
    @best = Fitting {
      parts: Map.of_pairs(List.filled_by(parts.size, at => (branch.open[at], parts[at]))),
      minutes,
    }

    return
  }

  var mending = copy branch, rejecting = copy branch
  mending.mended.push(module)
  mending.open.extend(stock.needs_of(:part(module)))
  rejecting.rejected.push(module)
  @explore(stock, mending)
  @explore(stock, rejecting)
}

// Whether a part can be used as it is, given that the parts in `taken` are wanted elsewhere.
fn Branch.is_whole(self, stock: Stock, part: PartId, taken: Set<PartId>) -> Bool {
  @mended.has(part) or stock.needs_of(:part(part)).all(slot => {
    piece = stock.occupant(slot) else return false
    stock.candidates_of(slot).has(piece)
      and not taken.has(piece)
      and not @rejected.has(piece)
      and @is_whole(stock, piece, taken)
  })
}
