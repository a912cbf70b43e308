// Compares deliveries to random stations with a model that's written from the owner's words. The
// model keeps only each part's home, and shares no code with the delivery or the order.
import random
import ../rules/layout { Holder, PartId, Place, Slot }
import ../rules/station { KindId, Station }
import ./delivery { Lot, ordered, receive }
import ./homecoming { errands }
import ./model { running_in }
import ./plan { plan_for }
import ./random_stations { wintered }

// Only `built`'s records and present places are read, and never its homes or marks.
data Ledger { built: Station, homes: Map<PartId, Place>, replaced: Set<PartId> }

// A line of the order. Lines with lower ranks are served first.
data Want { rank: List<Int>, kind: KindId, place: Place, owner: PartId? }

fn Ledger.owner_of(self, slot: Slot) -> PartId? {
  @homes.keys().first_where(part => @homes[part] == :fitted(slot))
}

// The position and those round it at home, with the outermost first.
fn Ledger.way_to(self, slot: Slot) -> List<Slot> {
  if slot.holder is :part(part) and @homes[part] is :fitted(outer) {
    return @way_to(outer) + [slot]
  }

  [slot]
}

fn Ledger.belongs_in(self, part: PartId, outer: PartId) -> Bool {
  @homes[part] is :fitted(slot) and @way_to(slot).any(it => it.holder == :part(outer))
}

fn Ledger.order(self) -> List<Want> {
  var wants = List<Want>()
  for slot, position in @built.positions {
    (way, owner) = (@way_to(slot), @owner_of(slot))
    if owner is some(part) and model.is_good(@built, part, slot) { continue }
    var rank = List<Int>()
    match way[0].holder {
      :part(spare) if @replaced.has(spare) => continue
      :part(spare) => rank = [2, Int(spare)]
      :machine(machine) => rank = [
        Int(way.any(it => not @built.positions[it].is_required)),
        @built.machines[machine].rank,
      ]
    }

    rank.extend(way.map(it => it.number))
    wants.push(Want { rank, kind: position.kind, place: :fitted(slot), owner })
  }

  for id, part in @built.parts {
    if part.is_failed and @homes[id] == :shelf and not @replaced.has(id) {
      wants.push(Want { rank: [2, Int(id)], kind: part.kind, place: :shelf, owner: id })
    }
  }

  wants.sorted_by(want => want.rank)
}

fn Ledger.give(edit self, part: PartId, slot: Slot) {
  if @owner_of(slot) is some(former) { @homes[former] = :shelf }
  @homes[part] = :fitted(slot)
}

// Returns how many spares stayed.
fn Ledger.keep_spares(edit self) -> Int {
  order = @order()
  for part, spot in copy @built.now.spots {
    :fitted(slot) = spot.place else continue
    if @homes[part] == :shelf
        and model.is_good(@built, part, slot)
        and order.any(want => want.place == spot.place)
        and @way_to(slot)[0].holder != :part(part) {
      @give(part, slot)
      return 1 + @keep_spares()
    }
  }

  0
}

// Returns how many of its pieces became spares.
fn Ledger.replace(edit self, dead: PartId) -> Int {
  _ = @replaced.add(dead)
  taken = @homes.keys().filter(it => @belongs_in(it, dead) and not @built.now.is_within(it, dead))
  outermost = taken.filter(piece => not taken.any(other => @belongs_in(piece, other)))
  for piece in outermost { @homes[piece] = :shelf }
  outermost.size
}

// How often each of the rarer rules has applied.
data Tally { kept_first: Int = 0, freed: Int = 0, kept_last: Int = 0 }

fn ledger_after(start: Station, built: Station, edit tally: Tally) -> Ledger {
  var ledger = Ledger {
    built,
    homes: Map.of(
      built.parts.keys(),
      part => (part, start.home.spots.get(part)?.place else built.place_of(part)),
    ),
    replaced: Set.of(start.replaced),
  }

  var waiting = built.shelf().filter(part => not start.parts.has(part))

  tally.kept_first += ledger.keep_spares()
  while ledger.order().first_where(it => waiting.any(part => built.parts[part].kind == it.kind))
      is some(want) {
    at = waiting.find_where(part => built.parts[part].kind == want.kind) else panic("one was found")
    part = waiting.remove(at)
    if want.place is :fitted(slot) { ledger.give(part, slot) }
    if want.owner is some(owner) and built.parts[owner].is_failed {
      tally.freed += ledger.replace(owner)
    }
  }

  tally.kept_last += ledger.keep_spares()
  ledger
}

// A winter at random, which may end with the plan's swaps, under any order of priority.
fn awaiting_the_ship(seed: Int) -> Station {
  var built = wintered(seed), rng = random.new(seed), machines = built.by_priority()
  rng.shuffle(edit machines)
  built.set_priorities(machines)
  if rng.below(4) > 0 { plan_for(built).after } else { built }
}

fn some_of(lots: [Lot], edit rng: random.Rng) -> List<Lot> {
  lots.map(lot => Lot { ..lot, quantity: rng.below(lot.quantity + 1) })
}

test "two deliveries in a row, of any size, give the homes and the marks that the model does" {
  set_time_limit(120s)
  var tally = Tally {}
  for seed in 0..1500 {
    var built = awaiting_the_ship(seed), rng = random.new(seed)
    for _ in 0..2 {
      (start, came) = (copy built, some_of(ordered(built), edit rng))
      receive(edit built, came)
      expected = ledger_after(start, built, edit tally)
      for part, home in expected.homes { expect built.home.spots[part].place == home }
      expect Set.of(built.replaced) == expected.replaced

      // Just what came was added, and nothing else has moved or been mended.
      added = built.shelf().filter(part => not start.parts.has(part))
      expect added.map(part => built.parts[part].kind)
        == came.flat_map(lot => List.filled(lot.quantity, lot.kind))
      for id, part in start.parts {
        expect built.parts[id] == part and built.now.spots[id] == start.now.spots[id]
      }
    }
  }

  expect tally.kept_first > 100 and tally.freed > 50 and tally.kept_last > 5
}

test "once the whole order has come, the spring list gets every outlined machine running" {
  set_time_limit(120s)
  for seed in 0..1500 {
    var built = awaiting_the_ship(seed), rng = random.new(seed)
    if rng.below(2) == 0 {
      receive(edit built, some_of(ordered(built), edit rng))
      built = plan_for(built).after
    }

    receive(edit built, ordered(built))
    for errand in errands(built) { built.move(errand.part, errand.to) }
    expect running_in(built)
      == built.by_priority().filter(it => not model.required(built, :machine(it)).is_empty())
  }
}
