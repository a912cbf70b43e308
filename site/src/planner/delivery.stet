// Receiving the ship's delivery. Its parts are recorded on the shelf and given homes, so that the
// spring list fits them.
import extra/text_order
import ../rules/condition
import ../rules/layout { Holder, PartId, Slot }
import ../rules/outline
import ../rules/station { KindId, Part, Station }
import ./homecoming { is_on_order }

// So many parts of one type, on order or in a delivery.
pub data Lot { key kind: KindId, quantity: Int }

// How much of this lot came, if what was typed is a whole number from none of it to all.
pub fn Lot.share(self, typed: Str) -> Lot? {
  claim if result is some(came) { came.kind == @kind and 0 <= came.quantity <= @quantity }

  quantity = try typed.trim().to_int()
  if 0 <= quantity <= @quantity { Lot { kind: @kind, quantity } } else { none }
}

// The types that are on order, alphabetically.
pub fn ordered(station: Station) -> List<Lot> {
  var lots =
    homecoming.shortages(station).map((kind, places) => Lot { kind, quantity: places.size })
  text_order.sort_by(edit lots, lot => station.kinds[lot.kind].name)
  lots
}

// The new parts are numbered in the order of the lots.
pub fn receive(edit station: Station, came: [Lot]) {
  var new_parts = List<PartId>()
  for lot in came {
    for _ in 0..lot.quantity { new_parts.push(record(edit station, lot.kind)) }
  }

  keep_spares_in_use(edit station)
  give_places(edit station, new_parts)
  keep_spares_in_use(edit station)
}

fn record(edit station: Station, kind: KindId) -> PartId {
  source = copy station
  part = station.add_part(Part { kind }, :shelf)
  if outline.model_for(source, kind) is some(model) {
    outline.copy_pieces(source, model, edit station, part)
  }

  part
}

// Leaving one spare where it is may make a spare of the misfit that belonged there, and that may be
// in use too.
fn keep_spares_in_use(edit station: Station) {
  while station.parts.keys().first_where(part => can_stay(station, part)) is some(spare) {
    station.settle(spare)
  }
}

fn can_stay(station: Station, part: PartId) -> Bool {
  station.home.spots[part].place == :shelf
    and station.place_of(part) is :fitted(slot)
    and condition.fault_at(station, slot) is none
    and is_on_order(station, slot)
    and station.can_settle(part)
}

// A place on the order.
type Need = position(Slot) | failed_spare(PartId)

fn Need.kind_in(self, station: Station) -> KindId {
  match self {
    :position(slot) => station.positions[slot].kind
    :failed_spare(part) => station.parts[part].kind
  }
}

// Replacing a module takes its positions off the order, and may make spares of its pieces. So the
// order is worked out again after each place.
fn give_places(edit station: Station, new_parts: [PartId]) {
  var waiting = new_parts.list()
  while next_match(station, waiting) is some((need, part)) {
    waiting.retain(other => other != part)
    match need {
      :position(slot) => give_position(edit station, slot, part)
      :failed_spare(spare) => station.mark_replaced(spare)
    }
  }
}

fn give_position(edit station: Station, slot: Slot, part: PartId) {
  outgoing = station.home.occupant(slot)
  station.rehome(part, :fitted(slot))
  if outgoing is some(former) and station.parts[former].is_failed { station.mark_replaced(former) }
}

// The first place that one of these parts is for, and the first such part.
fn next_match(station: Station, waiting: [PartId]) -> (Need, PartId)? {
  for need in needs(station) {
    kind = need.kind_in(station)
    if waiting.first_where(it => station.parts[it].kind == kind) is some(part) {
      return (need, part)
    }
  }

  none
}

// The order's places, with the most pressing first. A module comes before the positions inside it.
fn needs(station: Station) -> List<Need> {
  home = station.restored()
  var required = List<Need>(), others = List<Need>()
  for machine in home.by_priority() {
    for slot in gaps_in(station, :machine(machine)) {
      if condition.depends_on(home, :machine(machine), slot) {
        required.push(:position(slot))
      } else {
        others.push(:position(slot))
      }
    }
  }

  for spare in home.shelf().sorted_by(part => Int(part)) {
    if home.replaced.has(spare) { continue }
    if home.parts[spare].is_failed { others.push(:failed_spare(spare)) }
    for slot in gaps_in(station, :part(spare)) { others.push(:position(slot)) }
  }

  required + others
}

// The positions that are on order, down the outline as it will be when all is home.
fn gaps_in(station: Station, holder: Holder) -> List<Slot> {
  var gaps = List<Slot>()
  for slot in station.slots_of(holder) {
    if is_on_order(station, slot) { gaps.push(slot) }
    if station.home.occupant(slot) is some(part) { gaps.extend(gaps_in(station, :part(part))) }
  }

  gaps
}
