// The cheapest way to give each position a part of its own.
import ../rules/layout { PartId }

// A part that a position could take. No cost is negative.
pub data Offer { part: PartId, cost: Int }

// The cheapest known way to free a part: the position `taker` takes it, giving up whatever it had.
data Reach { cost: Int, taker: Size }

// Takes each position's offers, and returns its part. It's none if there aren't enough to go round.
// Of two ways that cost the same, earlier offers win.
pub fn cheapest(offers: [List<Offer>]) -> List<Offer>? {
  var chosen = List<Offer?>.filled(offers.size, none)
  var owners = Map<PartId, Size>()

  // Nearly every position keeps the part that it has, for nothing, which can't be bettered.
  for position, options in offers {
    kept =
      options.first_where(offer => offer.cost == 0 and not owners.has(offer.part)) else continue
    chosen[position] = kept
    owners[kept.part] = position
  }

  for position in 0..offers.size {
    if chosen[position] is not none { continue }
    reached = explore(offers, chosen, owners, position)
    var freed: PartId? =
      try reached.keys().filter(part => not owners.has(part)).min_by(part => reached[part].cost)

    // Each position along the chain takes its new part, and hands its old one on.
    while freed is some(part) {
      taker = reached[part].taker
      owners[part] = taker
      offer = offers[taker].first_where(it => it.part == part)
      freed = replace(edit chosen[taker], offer)?.part
    }
  }

  chosen.filter_map(offer => offer)
}

// Finds the cheapest chain of exchanges from the empty position `start` to each part, by the
// Bellman-Ford method. A position that gives up its part gets that part's cost back.
fn explore(
  offers: [List<Offer>],
  chosen: [Offer?],
  owners: Map<PartId, Size>,
  start: Size,
) -> Map<PartId, Reach> {
  var reached = Map<PartId, Reach>()
  var waiting = Deque<(Size, Int)>()
  waiting.push_back((start, 0))
  while waiting.pop_front() is some((taker, so_far)) {
    refund = chosen[taker]?.cost else 0
    for offer in offers[taker] {
      cost = so_far - refund + offer.cost
      if reached.get(offer.part) is some(known) and known.cost <= cost { continue }
      reached[offer.part] = Reach { cost, taker }
      if owners.get(offer.part) is some(owner) { waiting.push_back((owner, cost)) }
    }
  }

  reached
}
