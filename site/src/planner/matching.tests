type Cost = Int where 0 <= it <= 6
type Count = Int where 0 <= it <= 4

fn offers_of(costs: [[Cost?; 4]]) -> List<List<Offer>> {
  costs.map(row => [0, 1, 2, 3].filter_map(at => row[at].map(cost => Offer {
    part: PartId(at),
    cost,
  })))
}

// Tries every way.
fn least_cost(offers: [List<Offer>], taken: [PartId]) -> Int? {
  first = offers.first() else return 0
  first
    .filter(offer => not taken.has(offer.part))
    .filter_map(
      offer => least_cost(offers[1..], taken + [offer.part]).map(rest => rest + offer.cost)
    )
    .min()
}

test "a position gives up its part if only it can take another" {
  offers = offers_of([[0, 5, none, none], [1, none, none, none]])
  expect cheapest(offers)?.map(offer => Int(offer.part)) == [1, 0].list()
}

test "the matching is as cheap as any" (costs: [[Cost?; 4]; 4], count: Count) {
  offers = offers_of(costs[..count])
  found = cheapest(offers)
  expect found?.sum(offer => offer.cost) == least_cost(offers, [])
  if found is some(chosen) {
    expect Set.of(chosen.map(offer => offer.part)).size == count
    for position, offer in chosen { expect offers[position].has(offer) }
  }
}
