// Adding to the records, correcting them and removing from them.
part of station

fn unused_number(used: [Int]) -> Int {
  claim not used.has(result)

  if (used.max() else 0).checked_add(1) is some(next) { return next }

  // An opened file may have the greatest number that there is.
  var lowest = 1
  while used.has(lowest) { lowest += 1 }
  lowest
}

// A new machine matters least, until it's given another rank.
pub fn Station.add_machine(edit self, name: Name, shape: Shape) -> MachineId {
  id = MachineId(unused_number(@machines.keys().map(machine => Int(machine))))

  // Of two machines with the same rank, the newer matters less.
  last = @machines.values().map(machine => machine.rank).max() else 0
  rank = last.checked_add(1) else last
  @machines[id] = Machine { name, shape, rank }
  id
}

pub fn Station.set_machine(edit self, id: MachineId, machine: Machine) {
  require @machines.has(id)
  claim every other: MachineId {
    @machines.get(other) == if other == id { some(machine) } else { (old @machines).get(other) }
  }

  @machines[id] = machine
}

pub fn Station.set_priorities(edit self, order: [MachineId]) {
  for rank, id in order {
    if @machines.get(id) is some(machine) { @set_machine(id, Machine { ..machine, rank }) }
  }
}

pub fn Station.add_kind(edit self, kind: Kind) -> KindId {
  // A second type that looked like a known one would quietly fit nothing.
  proved require every _, known in @kinds { naming.key(known.name) != naming.key(kind.name) }

  id = KindId(unused_number(@kinds.keys().map(other => Int(other))))
  @set_interchanges(id, [])  // An opened file may have a match that's left over from this number.
  @kinds[id] = kind
  id
}

pub fn Station.set_kind(edit self, id: KindId, kind: Kind) {
  require @kinds.has(id)

  @kinds[id] = kind
}

// Records just which other types this one can be exchanged with.
pub fn Station.set_interchanges(edit self, kind: KindId, others: [KindId]) {
  claim every other: KindId {
    @are_interchangeable(kind, other) == (other == kind or others.has(other))
  }

  claim every a: KindId {
    every b: KindId {
      if a != kind and b != kind {
        @are_interchangeable(a, b) == (old self).are_interchangeable(a, b)
      }
    }
  }

  @interchanges.retain(((a, b)) => a != kind and b != kind)
  for other in others { @interchanges.push((kind, other)) }
}

pub fn Station.add_position(edit self, holder: Holder, position: Position) -> Slot {
  require @has_holder(holder) and @kinds.has(position.kind)
  claim result.holder == holder and not (old @positions).has(result)
  claim every other: Slot {
    @positions.get(other)
      == if other == result { some(position) } else { (old @positions).get(other) }
  }

  slot = Slot { holder, number: unused_number(@slots_of(holder).map(other => other.number)) }
  @positions[slot] = position
  slot
}

pub fn Station.set_position(edit self, slot: Slot, position: Position) {
  require @positions.has(slot) and @kinds.has(position.kind)

  @positions[slot] = position
}

// Records a part that's on the shelf or in an empty position. That's its home too, unless another
// part has to come back there.
pub fn Station.add_part(edit self, part: Part, place: Place) -> PartId {
  require @kinds.has(part.kind) and is_among(place, @positions)
  claim identical(self, Station { ..old self, parts: @parts, now: @now, home: @home })
  claim not (old self).has_had(result) and @parts.get(result) == part
  claim every id, _ in @parts { id == result or (old @parts).has(id) }
  claim @now.spots[result].place == place
  spec is_spoken_for = any _, spot in (old @home).spots { spot.place == place }
  claim @home.spots[result].place == if is_spoken_for { Place.shelf } else { place }

  // Every other part keeps its home, and its place too, unless it was in the way.
  claim every id, spot in (old @home).spots { @home.spots[id].place == spot.place }
  claim every id, spot in (old @now).spots {
    @now.spots[id].place == if spot.place == place { Place.shelf } else { spot.place }
  }

  id = PartId(unused_number((@parts.keys() + @struck_off).map(other => Int(other))))
  var now = copy @now, home = copy @home
  now.add(id)
  home.add(id)
  @parts[id] = part
  @now = now.moved(id, place)
  @home = if home.displaced(id, place) is none { home.moved(id, place) } else { home }
  id
}

pub fn Station.set_part(edit self, id: PartId, part: Part) {
  require @parts.has(id) and @kinds.has(part.kind)
  claim every other: PartId {
    @parts.get(other) == if other == id { some(part) } else { (old @parts).get(other) }
  }

  @parts[id] = part
  if not part.is_failed { @replaced.retain(other => other != id) }
}

// Whatever these positions hold goes to the shelf, and so does the home of whatever belongs there.
pub fn Station.remove_positions(edit self, slots: [Slot]) {
  claim identical(self, Station { ..old self, positions: @positions, now: @now, home: @home })
  claim every slot: Slot {
    @positions.get(slot) == if slots.has(slot) { none } else { (old @positions).get(slot) }
  }

  claim layout.is_emptying(old @now, slots, @now) and layout.is_emptying(old @home, slots, @home)

  @now = @now.emptied(slots)
  @home = @home.emptied(slots)
  @positions.retain((slot, _) => not slots.has(slot))
}

// Every part that's left has the place and the home that it had, unless that was directly in
// something that has gone. Then it has the shelf. What's left keeps all of its positions.
spec fn Station.is_remainder_of(self, before: Station) -> Bool {
  (every id, _ in @parts {
    before.parts.has(id)
      and @now.spots[id].place == @what_is_left_of(before.now.spots[id].place)
      and @home.spots[id].place == @what_is_left_of(before.home.spots[id].place)
  })
    and every slot: Slot {
      @positions.get(slot)
        == if @has_holder(slot.holder) { before.positions.get(slot) } else { none }
    }
}

spec fn Station.what_is_left_of(self, place: Place) -> Place {
  if place is :fitted(slot) and not @has_holder(slot.holder) { Place.shelf } else { place }
}

// Its parts go to the shelf.
pub fn Station.remove_machine(edit self, id: MachineId) {
  claim identical(@parts, old @parts)
  claim every other: MachineId {
    @machines.get(other) == if other == id { none } else { (old @machines).get(other) }
  }

  claim @is_remainder_of(old self)

  @remove_positions(@slots_of(:machine(id)))
  @machines.retain((other, _) => other != id)
}

// Strikes a part from the records, with all that's inside it.
pub fn Station.remove_part(edit self, id: PartId) {
  claim identical(@machines, old @machines)
  claim every other, _ in old @parts { @parts.has(other) == not (old @now).is_within(other, id) }
  claim @is_remainder_of(old self)

  // No part that's left has moved. One that was borrowed from it only loses its home.
  claim every other, spot in @now.spots { spot.place == (old @now).spots[other].place }

  struck = @contents(id)
  for at, part in struck {
    invariant identical(@machines, old @machines) and @is_remainder_of(old self)
    invariant every other, it in old @parts {
      @parts.get(other) == if struck[..at].has(other) { none } else { some(it) }
    }

    @forget(part)
  }
}

fn Station.forget(edit self, id: PartId) {
  claim identical(@machines, old @machines)
  claim every other: PartId {
    @parts.get(other) == if other == id { none } else { (old @parts).get(other) }
  }

  claim @is_remainder_of(old self)

  @remove_positions(@slots_of(:part(id)))
  var now = copy @now, home = copy @home
  now.remove(id)
  home.remove(id)
  @parts.retain((other, _) => other != id)
  @replaced.retain(other => other != id)
  @struck_off.push(id)
  (@now, @home) = (now, home)
}

pub fn Station.uses_kind(self, kind: KindId) -> Bool {
  @parts.any((_, part) => part.kind == kind) or @positions.any((_, it) => it.kind == kind)
}

// Does nothing if a part or a position is of this type.
pub fn Station.remove_kind(edit self, id: KindId) {
  if @uses_kind(id) { return }
  @set_interchanges(id, [])
  @kinds.retain((other, _) => other != id)
}

// Every part that was there before has the record, the place and the home that it had.
pub spec fn leaves_parts_alone(before: Station, after: Station) -> Bool {
  every id, part in before.parts {
    after.parts.get(id) == part
      and after.now.spots[id].place == before.now.spots[id].place
      and after.home.spots[id].place == before.home.spots[id].place
  }
}

// Every position that was there before takes the types that it took.
spec fn keeps_fits(before: Station, after: Station) -> Bool {
  after.interchanges == before.interchanges
    and every slot, position in before.positions { after.positions.get(slot) == position }
}

// Parts and positions have been added, and those that were there are as they were.
pub spec fn is_addition(before: Station, after: Station) -> Bool {
  leaves_parts_alone(before, after) and keeps_fits(before, after)
}
