// A station as the search sees it: what each position could hold, and what a change would cost.
import ../rules/layout { Holder, MachineId, PartId, Place, Slot }
import ../rules/reserve
import ../rules/station { KindId, Station }
import ./lenders { in_lending_order }
import ./matching { Offer }

pub type Stock {
  needs: Map<Holder, List<Slot>> = Map(),
  kinds: Map<Slot, KindId> = Map(),
  occupants: Map<Slot, PartId> = Map(),
  candidates: Map<Slot, List<PartId>> = Map(),
  fitted: Set<PartId> = Set(),
  minutes: Map<PartId, Int> = Map(),
}

pub fn Stock.new(station: Station) -> Stock {
  var stock = Stock {}
  for part, spot in station.now.spots {
    stock.minutes[part] = station.kind_of(part).minutes
    :fitted(slot) = spot.place else continue
    stock.occupants[slot] = part
    stock.fitted.add(part)
  }

  // Of two parts that are as quick to fit, the search takes the earlier.
  unprotected = station.parts.keys().filter(part => not station.is_protected(station.site_of(part)))
  lendable = in_lending_order(station, unprotected)
  for slot, position in station.positions {
    if not position.is_required { continue }
    stock.needs.get_or_insert(slot.holder, []).push(slot)
    stock.kinds[slot] = position.kind
    stock.candidates[slot] = candidates_for(station, slot, stock.occupant(slot), lendable)
  }

  stock
}

// Nothing comes out of a protected machine, so a position there can only be filled if it's empty.
fn candidates_for(
  station: Station,
  slot: Slot,
  occupant: PartId?,
  lendable: [PartId],
) -> List<PartId> {
  parts = if occupant is some(part) and station.is_protected(station.site_of(part)) {
    [part].list()
  } else {
    lendable.list()
  }

  parts.filter(part => not station.parts[part].is_failed and station.fits(part, slot))
}

// The required positions that are directly in a machine or a part.
pub fn Stock.needs_of(self, holder: Holder) -> [Slot] { @needs.get(holder) else [] }

pub fn Stock.occupant(self, slot: Slot) -> PartId? { @occupants.get(slot) }

// The parts that are sound, fit the position and may be put there.
pub fn Stock.candidates_of(self, slot: Slot) -> [PartId] { @candidates[slot] }

// For each open position, the minutes that it would take to have each candidate there. Fitting a
// part takes as long as removing it. An open position pays for taking out its own part, so whoever
// gets that part doesn't pay again.
pub fn Stock.offers(self, open: [Slot], rejected: [PartId]) -> List<List<Offer>> {
  paid_for = Set.of(open.filter_map(slot => @occupant(slot)))
  open.map(slot => {
    occupant = @occupant(slot)
    clearing = occupant.map(outgoing => @minutes[outgoing]) else 0
    @candidates[slot].filter(part => not rejected.has(part)).map(part => {
      handlings = if @fitted.has(part) and not paid_for.has(part) { 2 } else { 1 }
      Offer { part, cost: if part == occupant { 0 } else { clearing + handlings * @minutes[part] } }
    })
  })
}

// The same stock, in which a position has to have this part.
pub fn Stock.keeping(self, slot: Slot, part: PartId) -> Stock {
  var stock = copy self
  stock.candidates[slot] = [part]
  stock
}

// The same stock, in which this part can't be used anywhere.
pub fn Stock.without(self, part: PartId) -> Stock {
  var stock = copy self
  for _, edit parts in stock.candidates { parts.retain(other => other != part) }
  stock
}

// The same stock, in which all that's kept for this machine has to end just where it is in
// `planned`. That's the station after the swaps for the more important machines.
pub fn Stock.reserving(self, station: Station, planned: Station, machine: MachineId) -> Stock {
  var places = Map<PartId, Place>(), waiting = reserve.parts_for(station, machine)
  while waiting.pop() is some(part) {
    if places.has(part) { continue }
    place = planned.place_of(part)
    places[part] = place

    // Its module would carry it off. If it's to be shelved from one, that stays too, or else a
    // lesser machine might get the module, and be the one to shelve it.
    inside = if place == :shelf { station.place_of(part) } else { place }
    if inside.outer_part() is some(module) { waiting.push(module) }
  }

  @fixing(places)
}

// The same stock, in which each of these parts has to end in this place.
pub fn Stock.fixing(self, places: Map<PartId, Place>) -> Stock {
  filled = Set.of(places.values())
  var stock = copy self
  for slot, edit parts in stock.candidates {
    here = Place.fitted(slot)
    parts.retain(part => if places.get(part) is some(place) {
      place == here
    } else {
      not filled.has(here)
    })
  }

  stock
}

// False if there are too few sound parts for these positions, and for the pieces that they're sure
// to need whichever modules they get. The search could only learn that by trying every module.
pub fn Stock.may_suffice(self, slots: [Slot]) -> Bool {
  // Each entry stands for one part that's needed, and has the positions that it might go in.
  var waiting = slots.map(slot => [slot].list())
  var offers = List<List<Offer>>()
  while waiting.pop() is some(positions) {
    if offers.size == @minutes.size { return false }
    parts = Set.of(positions.flat_map(slot => @candidates[slot])).keys()
    offers.push(parts.map(part => Offer { part, cost: 0 }))
    waiting.extend(@common_needs(parts))
  }

  matching.cheapest(offers) is not none
}

// For each piece that all of these modules need, its position in each of them.
fn Stock.common_needs(self, modules: [PartId]) -> List<List<Slot>> {
  var needs = Map<(KindId, Int), List<Slot>>()
  for module in modules {
    var seen = Map<KindId, Int>()
    for slot in @needs_of(:part(module)) {
      kind = @kinds[slot]
      seen.get_or_insert(kind, 0) += 1
      needs.get_or_insert((kind, seen[kind]), []).push(slot)
    }
  }

  needs.values().filter(slots => slots.size == modules.size)
}

data Group { slots: List<Slot>, parts: Set<PartId> }

// Splits positions into groups that can't compete for any part, such as engines and tracks. It's
// far quicker to search each group alone.
pub fn Stock.independent_groups(self, slots: [Slot]) -> List<List<Slot>> {
  var groups = List<Group>()
  for slot in slots {
    var joined = Group { slots: [], parts: Set() }
    @gather(slot, edit joined.parts)
    var apart = List<Group>()
    for group in take groups {
      if not group.parts.any(part => joined.parts.has(part)) {
        apart.push(group)
        continue
      }

      joined.slots.extend(group.slots)
      for part in group.parts { joined.parts.add(part) }
    }

    joined.slots.push(slot)
    groups = apart + [joined]
  }

  groups.map(group => group.slots)
}

// Adds every part that filling this position could involve.
fn Stock.gather(self, slot: Slot, edit parts: Set<PartId>) {
  var waiting = [slot].list()
  while waiting.pop() is some(next) {
    var involved = copy @candidates[next]
    if @occupant(next) is some(occupant) { involved.push(occupant) }
    for part in involved {
      if parts.has(part) { continue }
      parts.add(part)
      waiting.extend(@needs_of(:part(part)))
    }
  }
}
