// Adding to the records, correcting them and removing from them.
part of station

fn unused_number(used: [Int]) -> Int {
  claim not used.has(result)

  (used.max() else 0) + 1
}

// A new machine matters least, until it's given another rank.
pub fn Station.add_machine(edit self, name: Name, shape: Shape) -> MachineId {
  id = MachineId(unused_number(@machines.keys().map(machine => Int(machine))))
  rank = unused_number(@machines.values().map(machine => machine.rank))
  @machines[id] = Machine { name, shape, rank }
  id
}

pub fn Station.set_machine(edit self, id: MachineId, machine: Machine) {
  require @machines.has(id)

  @machines[id] = machine
}

pub fn Station.set_priorities(edit self, order: [MachineId]) {
  for rank, id in order {
    if @machines.get(id) is some(machine) { @set_machine(id, Machine { ..machine, rank }) }
  }
}

pub fn Station.add_kind(edit self, kind: Kind) -> KindId {
  id = KindId(unused_number(@kinds.keys().map(other => Int(other))))
  @kinds[id] = kind
  id
}

pub fn Station.set_kind(edit self, id: KindId, kind: Kind) {
  require @kinds.has(id)

  @kinds[id] = kind
}

// Records just which other types this one can be exchanged with.
pub fn Station.set_interchanges(edit self, kind: KindId, others: [KindId]) {
  @interchanges.retain(((a, b)) => a != kind and b != kind)
  for other in others { @interchanges.push((kind, other)) }
}

pub fn Station.add_position(edit self, holder: Holder, position: Position) -> Slot {
  require @has_holder(holder) and @kinds.has(position.kind)

  slot = Slot { holder, number: unused_number(@slots_of(holder).map(other => other.number)) }
  @positions[slot] = position
  slot
}

pub fn Station.set_position(edit self, slot: Slot, position: Position) {
  require @positions.has(slot) and @kinds.has(position.kind)

  @positions[slot] = position
}

// Records a part that's on the shelf or in an empty position. That's its home too, unless another
// part has to come back there.
pub fn Station.add_part(edit self, part: Part, place: Place) -> PartId {
  require @kinds.has(part.kind) and is_among(place, @positions)

  id = PartId(unused_number(@parts.keys().map(other => Int(other))))
  var now = copy @now, home = copy @home
  now.add(id)
  home.add(id)
  @parts[id] = part
  @now = now.moved(id, place)
  @home = if home.displaced(id, place) is none { home.moved(id, place) } else { home }
  id
}

pub fn Station.set_part(edit self, id: PartId, part: Part) {
  require @parts.has(id) and @kinds.has(part.kind)

  @parts[id] = part
}

// Whatever these positions hold goes to the shelf, and so does the home of whatever belongs there.
pub fn Station.remove_positions(edit self, slots: [Slot]) {
  claim identical(self, Station { ..old self, positions: @positions, now: @now, home: @home })
  claim every slot, _ in @positions { (old @positions).has(slot) and not slots.has(slot) }

  @now = @now.emptied(slots)
  @home = @home.emptied(slots)
  @positions.retain((slot, _) => not slots.has(slot))
}

// Its parts go to the shelf.
pub fn Station.remove_machine(edit self, id: MachineId) {
  claim identical(@parts, old @parts)

  @remove_positions(@slots_of(:machine(id)))
  @machines.retain((other, _) => other != id)
}

// Strikes a part from the records, with all that's inside it.
pub fn Station.remove_part(edit self, id: PartId) {
  for part in @contents(id) { @forget(part) }
}

fn Station.forget(edit self, id: PartId) {
  @remove_positions(@slots_of(:part(id)))
  var now = copy @now, home = copy @home
  now.remove(id)
  home.remove(id)
  @parts.retain((other, _) => other != id)
  (@now, @home) = (now, home)
}

pub fn Station.uses_kind(self, kind: KindId) -> Bool {
  @parts.any((_, part) => part.kind == kind) or @positions.any((_, it) => it.kind == kind)
}

// Does nothing if a part or a position is of this type.
pub fn Station.remove_kind(edit self, id: KindId) {
  if @uses_kind(id) { return }
  @set_interchanges(id, [])
  @kinds.retain((other, _) => other != id)
}
