// Where each part is. This file keeps the first rule: every physical part is in exactly one machine
// or on the shelf.
import json { Json }

pub type MachineId = distinct Int
pub type PartId = distinct Int

// Positions belong to a machine, or to a part, which takes them along wherever it goes.
pub type Holder = machine(MachineId) | part(PartId)

// One position of a machine or a part.
pub data Slot { holder: Holder, number: Int }

// What a part is directly attached to.
pub type Place = shelf | fitted(Slot)

// Where a part is in the end, however many assemblies it's inside.
pub type Site = shelf | machine(MachineId)

// The site and the depth follow from the places. Keeping them here lets the layout's rule be about
// one part and its holder at a time.
pub data Spot { place: Place, site: Site, depth: Size }

const on_shelf = Spot { place: :shelf, site: :shelf, depth: 0 }

pub type Layout { pub readonly spots: Map<PartId, Spot> = Map() }
  // A part is at the same site as what holds it, and one level deeper. So no part is inside itself
  // or inside one that doesn't exist, and going outward always ends at one machine or the shelf.
  claim every _, spot in @spots { agrees_with_holder(@spots, spot) }
  // No position holds two parts.
  // allow(slow-guard): a station has a few hundred parts.
  claim every a, first in @spots {
    every b, second in @spots {
      a == b or first.place == :shelf or first.place != second.place
    }
  }

pub Layout is Json

fn agrees_with_holder(spots: Map<PartId, Spot>, spot: Spot) -> Bool {
  :fitted(slot) = spot.place else return spot.site == :shelf and spot.depth == 0
  match slot.holder {
    :machine(machine) => spot.site == :machine(machine) and spot.depth == 0
    :part(part) =>
      spots.get(part) is some(outer) and spot.site == outer.site and spot.depth == outer.depth + 1
  }
}

// The part that this place is directly inside, if it's inside one.
pub fn Place.outer_part(self) -> PartId? {
  :fitted(Slot { holder: :part(part), .. }) = self else return none
  part
}

pub fn Layout.new() -> Layout { Layout {} }

pub fn Layout.has(self, part: PartId) -> Bool { @spots.has(part) }

pub fn Layout.occupant(self, slot: Slot) -> PartId? {
  claim if result is some(part) { @has(part) and @spots[part].place == :fitted(slot) }
  claim every part, spot in @spots { (spot.place == :fitted(slot)) == (result == part) }

  for part, spot in @spots {
    if spot.place == :fitted(slot) { return part }
  }

  none
}

// Whether `part` is `outer` itself, or is inside it at any depth.
pub fn Layout.is_within(self, part: PartId, outer: PartId) -> Bool {
  require @has(part)
  decreases @spots[part].depth
  claim terminates
  claim if result {
    @has(outer)
      and @spots[part].site == @spots[outer].site
      and (part == outer or @spots[part].depth > @spots[outer].depth)
  }

  if part == outer { return true }
  next = @spots[part].place.outer_part() else return false
  @is_within(next, outer)
}

// The part itself, and all that's inside it.
pub fn Layout.contents(self, outer: PartId) -> List<PartId> {
  claim every part in result { @has(part) }
  claim every part, _ in @spots { result.has(part) == @is_within(part, outer) }

  // No part is inside itself, so this leaves only one answer, here and for `is_within`.
  claim every part, spot in @spots {
    result.has(part)
      == (part == outer
        or (spot.place is :fitted(Slot { holder: :part(holder), .. }) and result.has(holder)))
  }

  @spots.keys().filter(part => @is_within(part, outer))
}

// Where the parts have the same places, they have the same sites, and are inside the same parts.
pub proof fn places_decide(a: Layout, b: Layout, part: PartId) {
  require a.has(part) and every id, spot in a.spots { b.spots.get(id)?.place == spot.place }
  decreases a.spots[part].depth
  claim a.spots[part] == b.spots[part]
  claim every outer: PartId { a.is_within(part, outer) == b.is_within(part, outer) }

  if a.spots[part].place.outer_part() is some(next) { places_decide(a, b, next) }
}

// A part is still inside another if nothing that was inside that has moved.
pub proof fn stays_within(before: Layout, after: Layout, part: PartId, outer: PartId) {
  require before.has(part) and before.is_within(part, outer)
  require every id, spot in before.spots {
    after.has(id)
      and if id != outer and before.is_within(id, outer) { after.spots[id].place == spot.place }
  }

  decreases before.spots[part].depth
  claim after.is_within(part, outer)

  if part != outer and before.spots[part].place.outer_part() is some(next) {
    stays_within(before, after, next, outer)
  }
}

// No part is inside two that each lie on the shelf by themselves.
pub proof fn has_one_outermost(layout: Layout, part: PartId, a: PartId, b: PartId) {
  require layout.has(part) and layout.is_within(part, a) and layout.is_within(part, b)
  require layout.spots[a].place == :shelf and layout.spots[b].place == :shelf
  decreases layout.spots[part].depth
  claim a == b

  if layout.spots[part].place.outer_part() is some(next) { has_one_outermost(layout, next, a, b) }
}

// A part can go anywhere that exists, other than inside itself.
pub fn Layout.can_move(self, part: PartId, to: Place) -> Bool {
  if not @has(part) { return false }
  outer = to.outer_part() else return true
  @has(outer) and not @is_within(outer, part)
}

// The part that would have to come out to make room.
pub fn Layout.displaced(self, part: PartId, to: Place) -> PartId? {
  :fitted(slot) = to else return none
  occupant = try @occupant(slot)
  if occupant == part { none } else { occupant }
}

// The spot that a part would have in this place.
pub fn Layout.spot_at(self, place: Place) -> Spot {
  require if place.outer_part() is some(outer) { @has(outer) } else { true }

  :fitted(slot) = place else return on_shelf
  match slot.holder {
    :machine(machine) => Spot { place, site: :machine(machine), depth: 0 }
    :part(part) => Spot { place, site: @spots[part].site, depth: @spots[part].depth + 1 }
  }
}

// Whether a move that was listed for `other` still reads true here.
pub fn Layout.agrees_on_move(self, other: Layout, part: PartId, to: Place) -> Bool {
  claim if result { is_same_move(self, other, part, to) }
  claim if identical(self, other) { result }

  @spots[part] == other.spots[part]
    and @spot_at(to) == other.spot_at(to)
    and @contents(part) == other.contents(part)
    and @displaced(part, to) == other.displaced(part, to)
}

// In both layouts, this move would carry the same parts from the same spot to the same site, and
// shelve the same part.
pub spec fn is_same_move(a: Layout, b: Layout, part: PartId, to: Place) -> Bool {
  a.spots.get(part) == b.spots.get(part)
    and (if to is :fitted(Slot { holder: :part(outer), .. }) {
      a.spots.get(outer)?.site == b.spots.get(outer)?.site
    })
    and every id: PartId {
      (a.has(id) and a.is_within(id, part)) == (b.has(id) and b.is_within(id, part))
        and (to == :shelf or (a.spots.get(id)?.place == to) == (b.spots.get(id)?.place == to))
    }
}

// `after` is `before` with the part at `to` and whatever was there on the shelf. No part appears or
// vanishes, and every other part is attached to what it was.
pub spec fn is_move(before: Layout, part: PartId, to: Place, after: Layout) -> Bool {
  (every other, _ in after.spots { before.has(other) }) and every other, spot in before.spots {
    after.has(other)
      and after.spots[other].place
        == if other == part { to } else if spot.place == to { Place.shelf } else { spot.place }
  }
}

// Moves a part with everything inside it. Whatever was in its way goes to the shelf.
pub fn Layout.moved(self, part: PartId, to: Place) -> Layout {
  require @can_move(part, to)
  claim is_move(self, part, to, result)

  // All that's inside the part arrives with it.
  claim every other, _ in @spots {
    if @is_within(other, part) { result.spots[other].site == result.spots[part].site }
  }

  // Nothing else is disturbed, apart from what was in the way.
  claim every other, spot in @spots {
    @is_within(other, part)
      or (@displaced(part, to) is some(out) and @is_within(other, out))
      or result.spots[other] == spot
  }

  target = @spot_at(to)
  displaced = @displaced(part, to)
  var spots = Map<PartId, Spot>()
  for other, spot in @spots {
    invariant every done, new in spots {
      @has(done) and @ends_at(done, new, part, target, displaced)
    }

    invariant every done, _ in @spots { _rest.has(done) or spots.has(done) }

    spots[other] = if @is_within(other, part) {
      @carried(other, part, target)
    } else if displaced is some(out) and @is_within(other, out) {
      @carried(other, out, on_shelf)
    } else {
      spot
    }
  }

  prove every other, spot in spots { agrees_with_holder(spots, spot) } by {
    prove agrees_with_holder(@spots, @spots[other])
    if other == part {
      if to.outer_part() is some(outer) {
        prove if displaced is some(out) { not @is_within(outer, out) }
        prove spots[outer] == @spots[outer]
      }
    } else if @spots[other].place.outer_part() is some(outer) {
      prove spots.has(outer) and @ends_at(outer, spots[outer], part, target, displaced)
    }
  }

  Layout { spots }
}

// Where `part` ends up when `outer`, which it's within, goes to `target`.
fn Layout.carried(self, part: PartId, outer: PartId, target: Spot) -> Spot {
  require @has(part) and @is_within(part, outer)
  claim @is_carried(part, result, outer, target)

  if part == outer { return target }
  spot = @spots[part]
  Spot { ..spot, site: target.site, depth: target.depth + (spot.depth - @spots[outer].depth) }
}

spec fn Layout.is_carried(self, part: PartId, new: Spot, outer: PartId, target: Spot) -> Bool {
  @has(part)
    and @has(outer)
    and new.place == (if part == outer { target.place } else { @spots[part].place })
    and new.site == target.site
    and new.depth == target.depth + @spots[part].depth - @spots[outer].depth
}

spec fn Layout.ends_at(
  self,
  other: PartId,
  new: Spot,
  part: PartId,
  target: Spot,
  displaced: PartId?,
) -> Bool {
  if not @has(other) { return false }
  if @is_within(other, part) { return @is_carried(other, new, part, target) }
  if displaced is some(out) and @is_within(other, out) {
    return @is_carried(other, new, out, on_shelf)
  }

  new == @spots[other]
}

// `after` is `before` with whatever these positions held on the shelf. No part appears or vanishes,
// and every other part is attached to what it was.
pub spec fn is_emptying(before: Layout, slots: [Slot], after: Layout) -> Bool {
  (every part, _ in after.spots { before.has(part) }) and every part, spot in before.spots {
    after.has(part)
      and after.spots[part].place
        == if spot.place is :fitted(slot) and slots.has(slot) { Place.shelf } else { spot.place }
  }
}

// Sends whatever is in these positions to the shelf.
pub fn Layout.emptied(self, slots: [Slot]) -> Layout {
  claim is_emptying(self, slots, result)

  var layout = copy self
  for at, slot in slots {
    invariant is_emptying(self, slots[..at], layout)

    if layout.occupant(slot) is some(part) { layout = layout.moved(part, :shelf) }
  }

  layout
}

// A new part starts on the shelf.
pub fn Layout.add(edit self, part: PartId) {
  require not @has(part)

  @spots[part] = on_shelf
}

// Forgets a part that has nothing inside it.
pub fn Layout.remove(edit self, part: PartId) {
  proved require every _, spot in @spots { spot.place.outer_part() != part }
  claim every other, _ in old @spots { other == part or @has(other) }
  claim every other, spot in @spots { other != part and (old @spots).get(other) == spot }

  @spots.retain((other, _) => other != part)
}
