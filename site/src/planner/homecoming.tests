// Compares spring's lists with models that read only the station's records.
import random
import ../rules/station { Part }
import ./model { running_in }
import ./random_stations { wintered }

// Each part is handled once as it comes out of a position, and once as it goes into another.
fn minutes_between(before: Station, after: Station) -> Int {
  before.parts.keys().sum(part => {
    (from, to) = (before.now.spots[part].place, after.now.spots[part].place)
    handlings = if from == to { 0 } else { Int(from != :shelf) + Int(to != :shelf) }
    handlings * before.kinds[before.parts[part].kind].minutes
  })
}

test "the list is made afresh after each Done, and in any order it takes the time that it first said" {
  set_time_limit(120s)
  var out_of_turn = 0
  for seed in 0..500 {
    start = wintered(seed)
    var built = copy start, rng = random.new(seed), spent = 0
    while errands(built).first() is some(first) {
      pressed = rng.choice(errands(built).filter(errand => errand.is_ready_in(built)))
        else panic("the first is ready")
      if pressed != first { out_of_turn += 1 }
      before = copy built
      built.move(pressed.part, pressed.to)
      expect pressed.minutes() == minutes_between(before, built)
      spent += pressed.minutes()
    }

    expect built.now == start.home
    expect spent == minutes_between(start, built)
    expect spent == errands(start).sum(errand => errand.minutes())
  }

  expect out_of_turn > 200
}

test "the forecast is what comes of following the list, and each stop has a move that's flagged" {
  var stops = 0
  for seed in 0..500 {
    start = wintered(seed)
    var built = copy start
    for errand in errands(start) { built.move(errand.part, errand.to) }
    (before, after, told) = (running_in(start), running_in(built), forecast(start))
    expect told.running == after
    expect told.down == start.by_priority().filter(machine => not after.has(machine))
    expect told.stopping == before.filter(machine => not after.has(machine))
    for machine in told.stopping { expect errands(start).any(it => it.takes_from(machine)) }
    stops += told.stopping.size
  }

  expect stops > 0
}

// The part that belongs on the shelf or directly in a machine, and has this one in it.
fn outermost(built: Station, part: PartId) -> PartId {
  :fitted(Slot { holder: :part(outer), .. }) = built.home.spots[part].place else return part
  outermost(built, outer)
}

// A line for each part to order, in no particular order.
fn order_by_model(built: Station) -> List<(KindId, Place)> {
  var lines = List<(KindId, Place)>()
  var served = List<Place>()
  for id, part in built.parts {
    home = built.home.spots[id].place
    match home {
      :shelf => if part.is_failed and not built.replaced.has(id) { lines.push((part.kind, home)) }
      :fitted(slot) => if model.is_good(built, id, slot) { served.push(home) }
    }
  }

  for slot, position in built.positions {
    if slot.holder is :part(part) and built.replaced.has(outermost(built, part)) { continue }
    if not served.has(:fitted(slot)) { lines.push((position.kind, :fitted(slot))) }
  }

  lines
}

fn order_of(built: Station) -> List<(KindId, Place)> {
  shortages(built)
    .map((kind, places) => places.map(place => (kind, place)))
    .flat_map(lines => lines)
}

test "the order for the ship agrees with a model, wherever the parts are for now" {
  for seed in 0..500 {
    built = wintered(seed)
    (order, expected) = (order_of(built), order_by_model(built))
    expect order.size == expected.size
    for line in expected {
      expect order.count(other => other == line) == expected.count(other => other == line)
    }

    expect shortages(built).all((_, places) => not places.is_empty())
  }
}

test "once everything is home and the order has been fitted, every machine runs" {
  for seed in 0..500 {
    var built = wintered(seed)
    order = order_of(built)
    for errand in errands(built) { built.move(errand.part, errand.to) }
    for (kind, place) in order { _ = built.add_part(Part { kind }, place) }
    for machine, _ in built.machines { expect model.is_complete(built, :machine(machine)) }
  }
}
