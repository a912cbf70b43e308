import ./helpers { home_of, station_of }
import ./new_parts
import ./outline

test "machines are listed by priority, and a new one comes last" {
  var station = Station()
  first = station.add_machine("First", :generator)
  second = station.add_machine("Second", :vehicle)
  station.set_priorities([second, first])
  third = station.add_machine("Third", :other)
  expect station.by_priority() == [second, first, third]
}

test "types are interchangeable both ways, but only as recorded" {
  var station = Station()
  a = station.add_kind(Kind { name: "A", minutes: 5 })
  b = station.add_kind(Kind { name: "B", minutes: 5 })
  c = station.add_kind(Kind { name: "C", minutes: 5 })
  station.set_interchanges(b, [a, c])
  expect station.are_interchangeable(a, b) and station.are_interchangeable(b, a)
  expect not station.are_interchangeable(a, c)
  station.set_interchanges(a, [])
  expect not station.are_interchangeable(a, b) and station.are_interchangeable(b, c)
}

test "a part that fills a borrowed part's position belongs on the shelf, until it's left in place" {
  var station = Station()
  truck = station.add_machine("Truck", :vehicle)
  kind = station.add_kind(Kind { name: "Battery", minutes: 5 })
  place = Place.fitted(station.add_position(:machine(truck), Position { name: "Battery", kind }))
  original = station.add_part(Part { kind }, place)
  station.move(original, :shelf)
  newcomer = station.add_part(Part { kind }, place)
  expect station.home.spots.map((_, spot) => spot.place) == [place, :shelf]
  expect station.shelf() == [original]

  station.leave_in_place(newcomer)
  expect station.home == station.now
}

// A truck with an engine, which has a pump.
fn truck_with_engine() -> (Station, MachineId, PartId, PartId) {
  var station = Station()
  truck = station.add_machine("Truck", :vehicle)
  kind = station.add_kind(Kind { name: "Iron", minutes: 5 })
  bay = station.add_position(:machine(truck), Position { name: "Engine", kind })
  engine = station.add_part(Part { kind }, :fitted(bay))
  mount = station.add_position(:part(engine), Position { name: "Pump", kind })
  pump = station.add_part(Part { kind }, :fitted(mount))
  (station, truck, engine, pump)
}

test "a removed machine's parts go to the shelf in one piece" {
  (start, truck, engine, pump) = truck_with_engine()
  var station = start
  station.remove_machine(truck)
  expect station.machines.is_empty() and station.shelf() == [engine]
  expect station.contents(engine) == [engine, pump] and station.home == station.now
}

test "a removed part takes its contents along, but not a piece that was borrowed from it" {
  (start, _, engine, pump) = truck_with_engine()
  var whole = copy start
  whole.remove_part(engine)
  expect whole.parts.is_empty() and whole.positions.size == 1

  var robbed = start
  robbed.move(pump, :shelf)
  robbed.remove_part(engine)
  expect robbed.parts.keys() == [pump] and robbed.home == robbed.now
}

test "only an unused type can be removed, and its interchanges go with it" {
  var station = truck_with_engine().0
  used = station.kinds.keys()[0]
  unused = station.add_kind(Kind { name: "Brass", minutes: 5 })
  station.set_interchanges(used, [unused])
  station.remove_kind(used)
  station.remove_kind(unused)
  expect station.kinds.keys() == [used] and station.interchanges.is_empty()
}

test "a machine can be added after one of the greatest possible rank, and comes last" {
  var station = Station()
  first = station.add_machine("First", :generator)
  station.set_machine(first, Machine { ..station.machines[first], rank: Int.max_value() })
  second = station.add_machine("Second", :vehicle)
  expect station.by_priority() == [first, second]
}

test "whatever numbers an opened file uses, one of everything can be added, and nothing is replaced" {
  number = each(Int.min_value(), -1, 0, 2, Int.max_value() - 1, Int.max_value())
  var small = Station()
  kind = small.add_kind(Kind { name: "Iron", minutes: 5 })
  holder = Holder.machine(small.add_machine("Truck", :vehicle))
  _ = small.add_part(Part { kind }, :fitted(small.add_position(holder, Position {
    name: "Bay",
    kind,
  })))

  // Each of its ids, its rank and its position's number is 1, and nothing else is.
  var station = json.decode<Station>(json.encode(small).replace("1", "{number}"))
  truck = MachineId(number)
  var order = [truck].list()
  for count in 2..=3 {
    order.push(station.add_machine("Sledge", :other))
    wood = station.add_kind(Kind { name: "Wood {count}", minutes: 5 })
    slot = station.add_position(:machine(truck), Position { name: "Seat", kind: wood })
    _ = station.add_part(Part { kind: wood }, :fitted(slot))
    expect station.by_priority() == order
    expect [station.kinds.size, station.positions.size, station.parts.size] == [count; 3]
  }
}

test "a new type matches nothing, even if an opened file had a match for a type that it lacked" {
  (start, _, engine, _) = truck_with_engine()
  text = json.encode(start).replace(`"interchanges":[]`, `"interchanges":[[1,2]]`)
  var station = json.decode<Station>(text)
  expect station.interchanges.size == 1
  wood = station.add_kind(Kind { name: "Wood", minutes: 5 })
  expect not station.are_interchangeable(wood, station.parts[engine].kind)
}

// Engine #1 is still in its machine, and has been replaced after these pieces went to the shelf.
fn replaced_without(pieces: [Int]) -> Station {
  var built = station_of([("A", "Engine (failed)\n  Pump\n    Seal\n  Pump (missing)")])
  for piece in pieces { built.move(PartId(piece), :shelf) }
  built.rehome(PartId(1), :shelf)
  built.mark_replaced(PartId(1))
  built
}

fn spares_of(built: Station) -> List<Int> { built.restored().shelf().map(part => Int(part)) }

test "what was taken out of a replaced module belongs on the shelf, and keeps its own pieces" {
  expect spares_of(replaced_without([])) == [1]
  expect spares_of(replaced_without([2])) == [1, 2]
  expect spares_of(replaced_without([3])) == [1, 3]
  expect spares_of(replaced_without([2, 3])) == [1, 2]
}

test "a piece that has only moved within a replaced module keeps its home" {
  var built = station_of([], shelf: "Engine (failed)\n  Pump\n  Pump (missing)")
  built.move(PartId(2), :fitted(Slot { ..home_of(built, 2), number: 2 }))
  built.mark_replaced(PartId(1))
  expect spares_of(built) == [1]
}

test "a part stays replaced until it's marked as sound, gets a position as its home or is struck off" {
  (start, engine) = (replaced_without([]), PartId(1))
  var edited = copy start, mended = copy start, left = copy start, struck = copy start
  edited.set_part(engine, Part { ..start.parts[engine], note: "Seized" })
  edited.move(engine, :shelf)
  edited.leave_in_place(engine)
  expect json.decode<Station>(json.encode(edited)).replaced == [engine]

  mended.set_part(engine, Part { ..start.parts[engine], is_failed: false })
  mended.set_part(engine, start.parts[engine])
  left.leave_in_place(engine)
  struck.remove_part(engine)
  for built in [mended, left, struck] { expect built.replaced.is_empty() }
}

test "a file can't say that a sound part is replaced, or one that belongs in a machine or isn't there" {
  text = json.encode(station_of([("A", "Pump (failed)")], shelf: "Pump\nPump (failed)"))
  opens = [1, 2, 3, 4].map(
    number => json.try_decode<Station>(text.replace(`"replaced":[]`, "\"replaced\":[{number}]"))
      is not none
  )
  expect opens == [false, false, true, false]
}

type Edit = add_spare | add_outline | copy_module(u8) | strike_off(u8) | remove_machine | reopen

test "however parts are recorded and struck off, no number is given twice" (edits: List<Edit>) {
  // An opened file may have any number, and this one's only part has `first`.
  first = each(1, 7, -1, Int.max_value() - 1, Int.max_value())
  var small = Station()
  _ = small.add_part(Part { kind: small.add_kind(Kind { name: "Iron", minutes: 5 }) }, :shelf)
  var station = json.decode<Station>(json.encode(small).replace("1", "{first}"))
  var given = Set.of([PartId(first)])
  spare = Part { kind: KindId(first) }

  for change in edits {
    before = copy station
    parts = before.parts.keys()
    match change {
      :add_spare => _ = station.add_part(spare, :shelf)
      :add_outline => {
        machine = station.add_machine("Truck", :vehicle)
        station = outline.with_outline(station, :machine(machine), "Engine\n  Pump")
      }
      :copy_module(which) if not parts.is_empty() => {
        module = before.parts[parts[Int(which) % parts.size]]
        _ = new_parts.record(edit station, module, :shelf)
      }
      :strike_off(which) if not parts.is_empty() =>
        station.remove_part(parts[Int(which) % parts.size])
      :remove_machine if station.by_priority().first() is some(machine) =>
        station.remove_machine(machine)
      :reopen => station = json.decode<Station>(json.encode(station))
      else => {}
    }

    for part, _ in station.parts {
      if not parts.has(part) { expect given.add(part) }
    }
  }
}
