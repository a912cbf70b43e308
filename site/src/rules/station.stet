// All that the technician has recorded: the machines, their outlines, the parts and their types.
import json { Json }
import ./layout { Holder, Layout, MachineId, PartId, Place, Site, Slot }
import ./naming

part station_edits

pub type KindId = distinct Int

pub type Name = Text where not it.is_blank(), "can't be blank"

// This is a week, which is more than any one job takes.
pub const max_minutes = 10_080
pub type Minutes = Int where 1 <= it <= max_minutes, "must be from 1 to 10,080 minutes"

// A new type takes this long to remove, unless a time is given.
pub const default_minutes: Minutes = 30

pub table Shape | label: Str {
  generator     | "Generator"
  vehicle       | "Vehicle"
  other         | "Other plant"
}

// The machine with the lowest rank matters most.
pub data Machine { name: Name, shape: Shape, is_protected: Bool = false, rank: Int = 0 }

// A type of part, and how long one takes to remove.
pub data Kind { name: Name, minutes: Minutes }

pub data Position { name: Name, kind: KindId, is_required: Bool = true }
pub data Part { kind: KindId, is_failed: Bool = false, note: Text = "" }

pub type Station {
  pub readonly machines: Map<MachineId, Machine>,
  pub readonly kinds: Map<KindId, Kind>,
  // The two types in each pair can stand in for each other.
  pub readonly interchanges: List<(KindId, KindId)>,
  pub readonly positions: Map<Slot, Position>,
  pub readonly parts: Map<PartId, Part>,
  // Where the parts are, and where they should be again in spring.
  pub readonly now: Layout,
  pub readonly home: Layout,
  // The numbers of the parts that have gone, which may still be written on them.
  pub readonly struck_off: List<PartId> = [],
  // The failed parts whose places have been given to new ones.
  pub readonly replaced: List<PartId> = [],
}
  // Every part has a place now and a place in spring, and those places exist.
  claim every id, part in @parts { @now.has(id) and @home.has(id) and @kinds.has(part.kind) }
  claim every id, spot in @now.spots { @parts.has(id) and is_among(spot.place, @positions) }
  claim every id, spot in @home.spots { @parts.has(id) and is_among(spot.place, @positions) }
  claim every slot, position in @positions {
    @kinds.has(position.kind) and match slot.holder {
      :machine(machine) => @machines.has(machine)
      :part(part) => @parts.has(part)
    }
  }
  // A part that's sound, or that belongs in a position, never counts as replaced.
  claim every id in @replaced {
    @parts.has(id) and @parts[id].is_failed and @home.spots[id].place == :shelf
  }
  // No part is marked as replaced by the way, and a mark lasts for as long as it can.
  claim every method except [mark_replaced] {
    every id in @replaced { (old @replaced).has(id) }
  }
  claim every method {
    every id in old @replaced {
      if @parts.has(id) and @parts[id].is_failed and @home.spots[id].place == :shelf {
        @replaced.has(id)
      }
    }
  }
  // No part drops out of the records unless it's struck off.
  claim every method except [remove_part, forget] {
    every id, _ in old @parts { @parts.has(id) }
  }
  // No number is forgotten, and none is given to a second part.
  claim every method { @remembers(old self) }
  // Only these edits move a part or change its home, and each says just what it does to them.
  claim every method except [
    move,
    add_part,
    remove_positions,
    remove_machine,
    remove_part,
    forget,
  ] { identical(@now, old @now) }
  claim every method except [
    leave_in_place,
    rehome,
    mark_replaced,
    add_part,
    remove_positions,
    remove_machine,
    remove_part,
    forget,
  ] { identical(@home, old @home) }
  // No part is marked as sound, and no machine loses its protection, as a side effect.
  claim every method except [set_part] {
    every id, part in old @parts {
      if @parts.has(id) { @parts[id] == part }
    }
  }
  claim every method except [set_machine, remove_machine] {
    every id, machine in old @machines { @machines.get(id)?.is_protected == machine.is_protected }
  }
  // No position becomes optional, or is for another type, as a side effect.
  claim every method except [set_position] {
    every slot, position in old @positions {
      if @positions.has(slot) { @positions[slot] == position }
    }
  }
  // No two types become interchangeable as a side effect.
  claim every method except [set_interchanges] {
    every (a, b) in @interchanges {
      if a != b and @kinds.has(a) and @kinds.has(b) {
        (old @interchanges).has((a, b)) and (old @kinds).has(a) and (old @kinds).has(b)
      }
    }
  }

pub Station is Json

fn is_among(place: Place, positions: Map<Slot, Position>) -> Bool {
  :fitted(slot) = place else return true
  positions.has(slot)
}

spec fn Station.has_had(self, id: PartId) -> Bool { @parts.has(id) or @struck_off.has(id) }

// Each number that had been given is still on record, and none that was struck off is back in use.
spec fn Station.remembers(self, before: Station) -> Bool {
  every id: PartId {
    if before.has_had(id) {
      @has_had(id) and (before.parts.has(id) or not @parts.has(id))
    }
  }
}

// Every part is on the shelf or in a machine that exists. A spot has room for only one of those.
pub proof fn is_in_one_machine_or_on_the_shelf(station: Station, part: PartId) {
  require station.parts.has(part)
  decreases station.now.spots[part].depth
  claim station.now.has(part)
  claim if station.now.spots[part].site is :machine(machine) { station.machines.has(machine) }

  if station.now.spots[part].place.outer_part() is some(outer) {
    is_in_one_machine_or_on_the_shelf(station, outer)
  }
}

pub fn Station.new() -> Station {
  Station {
    machines: Map(),
    kinds: Map(),
    interchanges: [],
    positions: Map(),
    parts: Map(),
    now: Layout(),
    home: Layout(),
  }
}

pub fn Station.has_holder(self, holder: Holder) -> Bool {
  match holder {
    :machine(machine) => @machines.has(machine)
    :part(part) => @parts.has(part)
  }
}

// The machines, with the most important first.
pub fn Station.by_priority(self) -> List<MachineId> {
  claim is_permutation(result, @machines.keys())
  claim every later in 0..result.size {
    every earlier in 0..later {
      @machines[result[earlier]].rank <= @machines[result[later]].rank
    }
  }

  @machines.keys().sorted_by(machine => @machines[machine].rank)
}

pub fn Station.slots_of(self, holder: Holder) -> List<Slot> {
  @positions.keys().filter(slot => slot.holder == holder)
}

pub fn Station.site_of(self, part: PartId) -> Site { @now.spots[part].site }
pub fn Station.place_of(self, part: PartId) -> Place { @now.spots[part].place }
pub fn Station.kind_of(self, part: PartId) -> Kind { @kinds[@parts[part].kind] }

pub fn Station.is_protected(self, site: Site) -> Bool {
  site is :machine(id) and @machines.get(id) is some(machine) and machine.is_protected
}

// The parts that lie on the shelf by themselves, without those that are inside them.
pub fn Station.shelf(self) -> List<PartId> {
  @parts.keys().filter(part => @place_of(part) == :shelf)
}

pub fn Station.contents(self, outer: PartId) -> List<PartId> { @now.contents(outer) }

// A fit is never inferred: that A fits B, and B fits C, says nothing about A and C.
pub fn Station.are_interchangeable(self, a: KindId, b: KindId) -> Bool {
  a == b or @interchanges.has((a, b)) or @interchanges.has((b, a))
}

// The other types that can be exchanged with this one.
pub fn Station.stand_ins(self, kind: KindId) -> List<KindId> {
  @kinds.keys().filter(other => other != kind and @are_interchangeable(kind, other))
}

pub fn Station.fits(self, part: PartId, slot: Slot) -> Bool {
  @are_interchangeable(@parts[part].kind, @positions[slot].kind)
}

pub fn Station.can_move(self, part: PartId, to: Place) -> Bool {
  // A part can go to the shelf, or to any position that isn't inside it.
  claim result
    == (@parts.has(part)
      and if to is :fitted(slot) {
        @positions.has(slot) and not (slot.holder is :part(outer) and @now.is_within(outer, part))
      })

  is_among(to, @positions) and @now.can_move(part, to)
}

// Fitting a part is taken to be as slow as removing it. One that's loose needs no removing.
pub fn Station.minutes_to_move(self, part: PartId, to: Place) -> Int {
  handlings = [@place_of(part), to].count(place => place != :shelf)
  clearing = @now.displaced(part, to).map(outgoing => @kind_of(outgoing).minutes) else 0
  handlings * @kind_of(part).minutes + clearing
}

// The protected machine that this move would take a part out of, if there is one.
pub fn Station.protector(self, part: PartId, to: Place) -> MachineId? {
  if @site_of(part) is :machine(donor) and @is_protected(:machine(donor)) { return donor }
  :machine(receiver) = @site_of(try @now.displaced(part, to)) else return none
  if @is_protected(:machine(receiver)) { receiver } else { none }
}

// The two differ only in where the parts are now.
pub spec fn Station.has_records_of(self, other: Station) -> Bool {
  identical(@machines, other.machines)
    and identical(@kinds, other.kinds)
    and @interchanges == other.interchanges
    and identical(@positions, other.positions)
    and identical(@parts, other.parts)
    and identical(@home, other.home)
    and @struck_off == other.struck_off
    and @replaced == other.replaced
}

// Moves a part with everything inside it. Whatever was in its way goes to the shelf.
pub fn Station.move(edit self, part: PartId, to: Place) {
  require @can_move(part, to)
  claim layout.is_move(old @now, part, to, @now)
  claim @has_records_of(old self)

  @now = @now.moved(part, to)
}

pub fn Station.is_away(self, part: PartId) -> Bool { @place_of(part) != @home.spots[part].place }

// The station as it will be once every part is home.
pub fn Station.restored(self) -> Station {
  claim identical(result.now, @home) and result.has_records_of(self)

  Station { ..self, now: @home }
}

pub fn Station.can_leave_in_place(self, part: PartId) -> Bool {
  @now.has(part) and @home.can_move(part, @place_of(part))
}

// What Leave it does: it makes a part's present place its home. Any part that belonged there now
// belongs on the shelf.
pub fn Station.leave_in_place(edit self, part: PartId) {
  require @can_leave_in_place(part)
  claim layout.is_move(old @home, part, @now.spots[part].place, @home)
  claim identical(self, Station { ..old self, home: @home, replaced: @replaced })

  @rehome(part, @place_of(part))
}

// Gives a part another home. Any part that belonged there now belongs on the shelf.
pub fn Station.rehome(edit self, part: PartId, to: Place) {
  require is_among(to, @positions) and @home.can_move(part, to)
  claim layout.is_move(old @home, part, to, @home)
  claim identical(self, Station { ..old self, home: @home, replaced: @replaced })

  @home = @home.moved(part, to)
  if to != :shelf { @replaced.retain(other => other != part) }
}

// Records that a new part has this one's place. There's no sense in refitting a dead module, so a
// piece that has been taken out of it then belongs on the shelf.
pub fn Station.mark_replaced(edit self, part: PartId) {
  require @parts[part].is_failed and @home.spots[part].place == :shelf
  claim identical(self, Station { ..old self, home: @home, replaced: @replaced })
  claim every id: PartId { @replaced.has(id) == (id == part or (old @replaced).has(id)) }

  // Only a piece that's out of it loses its home, and all that belongs in it afterward is in it.
  claim every id, spot in (old @home).spots {
    @home.spots[id].place == spot.place
      or (@home.spots[id].place == :shelf
        and not @now.is_within(id, part)
        and spot.place.outer_part() is some(holder)
        and (old @home).is_within(holder, part)
        and @home.is_within(holder, part))
  }

  claim every id, _ in @parts {
    if @home.is_within(id, part) { @now.is_within(id, part) }
  }

  vacated = @positions.keys().filter(slot => @is_robbed(slot, part))
  home = @home.emptied(vacated)
  prove every id, _ in @parts { home.is_within(id, part) == @remains_in(id, part) } by {
    keeps_what_remains(self, part, vacated, home, id)
  }

  @home = home
  @replaced.push(part)
}

// The position's own piece has been taken out of the module. An assembly that has been taken out
// keeps its own pieces, so its positions don't count.
fn Station.is_robbed(self, slot: Slot, module: PartId) -> Bool {
  slot.holder is :part(holder)
    and @remains_in(holder, module)
    and @home.occupant(slot) is some(piece)
    and not @now.is_within(piece, module)
}

// The part belongs in the module, and neither it nor any assembly that it belongs in is out of it.
fn Station.remains_in(self, part: PartId, module: PartId) -> Bool {
  require @parts.has(part)
  decreases @home.spots[part].depth
  claim terminates
  claim if result {
    @home.is_within(part, module) and @now.is_within(part, module)
  }

  if part == module { return true }
  holder = @home.spots[part].place.outer_part() else return false
  @now.is_within(part, module) and @remains_in(holder, module)
}

proof fn keeps_what_remains(
  station: Station,
  module: PartId,
  vacated: [Slot],
  home: Layout,
  part: PartId,
) {
  require station.parts.has(part) and layout.is_emptying(station.home, vacated, home)
  require every slot, _ in station.positions {
    vacated.has(slot) == station.is_robbed(slot, module)
  }

  decreases station.home.spots[part].depth
  claim home.is_within(part, module) == station.remains_in(part, module)

  if station.home.spots[part].place.outer_part() is some(holder) {
    keeps_what_remains(station, module, vacated, home, holder)
  }
}
