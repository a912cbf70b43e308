// Receiving the ship's delivery. Its parts are recorded on the shelf and given homes, so that the
// spring list fits them.
import extra/text_order
import ../rules/condition
import ../rules/layout { Holder, PartId, Slot }
import ../rules/new_parts
import ../rules/station { KindId, Part, Station, is_addition }
import ./homecoming { is_on_order, is_wanting }

part delivery_proofs

// So many parts of one type, on order or in a delivery.
pub data Lot { key kind: KindId, quantity: Int }

// How much of this lot came, if what was typed is a whole number from none of it to all.
pub fn Lot.share(self, typed: Str) -> Lot? {
  claim if result is some(came) { came.kind == @kind and 0 <= came.quantity <= @quantity }

  quantity = try typed.trim().to_int()
  if 0 <= quantity <= @quantity { Lot { kind: @kind, quantity } } else { none }
}

// The types that are on order, alphabetically.
pub fn ordered(station: Station) -> List<Lot> {
  var lots =
    homecoming.shortages(station).map((kind, places) => Lot { kind, quantity: places.size })
  text_order.sort_by(edit lots, lot => station.kinds[lot.kind].name)
  lots
}

// The new parts are numbered in the order of the lots.
pub fn receive(edit station: Station, came: [Lot]) {
  // It moves, loses and mends no part that was there.
  claim every id, part in old station.parts {
    station.parts.get(id) == part and station.place_of(id) == (old station).place_of(id)
  }

  claim keeps_good_homes(old station, station)

  var delivered = List<PartId>()
  for lot in came {
    invariant is_addition(old station, station) and are_unplaced(station, delivered)

    for _ in 0..lot.quantity {
      delivered.push(new_parts.record(edit station, Part { kind: lot.kind }, :shelf))
    }
  }

  spec recorded = station
  give_homes(edit station, delivered)
  proof addition_then_rehoming(old station, recorded, station)
}

fn give_homes(edit station: Station, delivered: [PartId]) {
  proved require are_unplaced(station, delivered)
  claim is_rehoming(old station, station)

  keep_spares_in_use(edit station)
  spec kept = station
  give_places(edit station, delivered)
  proof rehomings_join(old station, kept, station)
  keep_spares_in_use(edit station)
}

// A sound part keeps a home that it fits, unless it's a piece that's out of a replaced module.
spec fn keeps_good_homes(before: Station, after: Station) -> Bool {
  every id, spot in before.home.spots {
    if spot.place is :fitted(slot) and not before.parts[id].is_failed and before.fits(id, slot) {
      after.home.spots[id].place == spot.place
        or (slot.holder is :part(holder) and any dead in after.replaced {
          after.home.is_within(holder, dead) and not after.now.is_within(id, dead)
        })
    }
  }
}

// Leaving one spare where it is may make a spare of the misfit that belonged there, and that may be
// in use too.
fn keep_spares_in_use(edit station: Station) {
  claim is_rehoming(old station, station)
  claim every id, _ in station.parts {
    if are_unplaced(old station, [id]) { are_unplaced(station, [id]) }
  }

  while station.parts.keys().first_where(part => can_stay(station, part)) is some(spare) {
    invariant is_rehoming(old station, station)
    invariant every id, _ in station.parts {
      if are_unplaced(old station, [id]) { are_unplaced(station, [id]) }
    }

    spec before = station
    station.leave_in_place(spare)
    prove is_rehoming(old station, station) by {
      if before.place_of(spare) is :fitted(slot) {
        filling_is_rehoming(before, spare, slot, station)
      }

      rehomings_join(old station, before, station)
    }
  }
}

fn can_stay(station: Station, part: PartId) -> Bool {
  station.home.spots[part].place == :shelf
    and station.place_of(part) is :fitted(slot)
    and condition.fault_at(station, slot) is none
    and is_on_order(station, slot)
    and station.can_leave_in_place(part)
}

// A place on the order.
type Need = position(Slot) | failed_spare(PartId)

fn Need.kind_in(self, station: Station) -> KindId {
  match self {
    :position(slot) => station.positions[slot].kind
    :failed_spare(part) => station.parts[part].kind
  }
}

// Replacing a module takes its positions off the order, and may make spares of its pieces. So the
// order is worked out again after each place.
fn give_places(edit station: Station, delivered: [PartId]) {
  proved require are_unplaced(station, delivered)
  claim is_rehoming(old station, station)

  var waiting = delivered.list()
  while next_match(station, waiting) is some((need, part)) {
    invariant is_rehoming(old station, station) and are_unplaced(station, waiting)

    spec before = station
    waiting.retain(other => other != part)
    match need {
      :position(slot) => give_position(edit station, slot, part)
      :failed_spare(spare) => retire(edit station, spare)
    }

    proof rehomings_join(old station, before, station)
  }
}

fn give_position(edit station: Station, slot: Slot, part: PartId) {
  proved require station.positions.has(slot)
    and is_wanting(station, slot)
    and are_unplaced(station, [part])
  claim is_rehoming(old station, station)
  claim every id, spot in old station.home.spots {
    if id != part and spot.place == :shelf { station.home.spots[id].place == :shelf }
  }

  outgoing = station.home.occupant(slot)
  station.rehome(part, :fitted(slot))
  proof filling_is_rehoming(old station, part, slot, station)
  if outgoing is some(former) and station.parts[former].is_failed {
    spec filled = station
    retire(edit station, former)
    proof rehomings_join(old station, filled, station)
  }
}

// Marks the part as replaced, and claims what that means for the delivery as a whole.
fn retire(edit station: Station, part: PartId) {
  proved require not station.replaced.has(part)
  claim is_rehoming(old station, station)
  claim every id, spot in old station.home.spots {
    if spot.place == :shelf { station.home.spots[id].place == :shelf }
  }

  station.mark_replaced(part)
  proof marking_leaves_others_alone(old station, part, station)
}

// The first place that one of these parts is for, and the first such part.
fn next_match(station: Station, waiting: [PartId]) -> (Need, PartId)? {
  claim if result is some((need, part)) { need.is_open_in(station) and waiting.has(part) }

  for need in needs(station) {
    kind = need.kind_in(station)
    if waiting.first_where(it => station.parts[it].kind == kind) is some(part) {
      return (need, part)
    }
  }

  none
}

// The order's places, with the most pressing first. A module comes before the positions inside it.
fn needs(station: Station) -> List<Need> {
  claim are_open(station, result)

  home = station.restored()
  var required = List<Need>(), others = List<Need>()
  for machine in home.by_priority() {
    invariant are_open(station, required) and are_open(station, others)

    for slot in gaps_in(station, :machine(machine)) {
      if condition.depends_on(home, :machine(machine), slot) {
        required.push(:position(slot))
      } else {
        others.push(:position(slot))
      }
    }
  }

  for spare in home.shelf().sorted_by(part => Int(part)) {
    if home.replaced.has(spare) { continue }
    if home.parts[spare].is_failed { others.push(:failed_spare(spare)) }
    others.extend(gaps_in(station, :part(spare)).map(slot => Need.position(slot)))
  }

  required + others
}

// The positions that are on order, down the outline as it will be when all is home.
fn gaps_in(station: Station, holder: Holder) -> List<Slot> {
  claim every slot in result { station.positions.has(slot) and is_wanting(station, slot) }

  var gaps = List<Slot>()
  for slot in station.slots_of(holder) {
    if is_on_order(station, slot) { gaps.push(slot) }
    if station.home.occupant(slot) is some(part) { gaps.extend(gaps_in(station, :part(part))) }
  }

  gaps
}
