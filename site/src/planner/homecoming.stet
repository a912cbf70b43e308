// What spring brings: the moves that put everything back, and the parts to order for them.
import ../rules/condition { works }
import ../rules/layout { Layout, MachineId, PartId, Place, Slot }
import ../rules/spring
import ../rules/station { KindId, Station }

// A move on the spring list, with how things stand just before it.
pub type Errand {
  pub readonly key part: PartId,
  pub readonly to: Place,
  pub readonly before: Station,
}
  // It's possible, and sends a stray part to its own home.
  claim @before.can_move(@part, @to)
  claim @to == @before.home.spots[@part].place and @to != @before.now.spots[@part].place

spec fn Errand.leads_to(self, after: Layout) -> Bool {
  layout.is_move(@before.now, @part, @to, after)
}

pub fn Errand.minutes(self) -> Int { @before.minutes_to_move(@part, @to) }

// The machine that the part comes out of, and the one that gives up a part to make room for it.
pub fn Errand.takes_from(self, machine: MachineId) -> Bool {
  claim if @before.now.moved(@part, @to) returns after {
    result == any id, spot in @before.now.spots {
      spot.site == :machine(machine) and after.spots[id] != spot
    }
  }

  @before.site_of(@part) == :machine(machine)
    or (@before.now.displaced(@part, @to) is some(outgoing)
      and @before.site_of(outgoing) == :machine(machine))
}

// It isn't ready while an earlier errand has yet to make it read true.
pub fn Errand.is_ready_in(self, station: Station) -> Bool {
  claim if result {
    station.can_move(@part, @to) and layout.is_same_move(station.now, @before.now, @part, @to)
  }

  // So the first on the list is always ready.
  claim if identical(station, @before) { result }

  station.can_move(@part, @to) and station.now.agrees_on_move(@before.now, @part, @to)
}

pub fn errands(station: Station) -> List<Errand> {
  // The list starts from this station, and each errand from where the one before it ended.
  claim if result.first() is some(first) { identical(first.before, station) }
  claim every at in 1..result.size { result[at - 1].leads_to(result[at].before.now) }
  claim every errand in result { errand.before.has_records_of(station) }

  // After the last, every part is home.
  claim if result.last() is some(last) {
    last.leads_to(station.home)
  } else {
    every id, spot in station.now.spots { spot.place == station.home.spots[id].place }
  }

  // No part is on it twice.
  claim every later in 0..result.size {
    every earlier in 0..later { result[earlier].part != result[later].part }
  }

  var found = List<Errand>(), state = copy station
  steps = spring.returns(station.now, station.home)
  for at, step in steps {
    invariant found.size == at and state.has_records_of(station)
    invariant if at == 0 { identical(state, station) } else { identical(found[0].before, station) }
    invariant identical(state.now, spring.reached(station.now, steps[..at]))
    invariant every done, errand in found {
      errand.part == steps[done].part
        and errand.to == steps[done].to
        and identical(errand.before.now, steps[done].before)
        and errand.before.has_records_of(station)
    }

    found.push(Errand { part: step.part, to: step.to, before: state })
    state.move(step.part, step.to)
  }

  found
}

// The page lists the errands afresh after each Done, and they may be done out of turn. Wherever
// the parts are by then, an errand gets its own part home, and takes none from its home.
pub proof fn errand_only_helps(errand: Errand, station: Station, after: Layout) {
  require errand.before.has_records_of(station)
  require layout.is_move(station.now, errand.part, errand.to, after)
  claim every id, spot in station.home.spots {
    if id == errand.part or station.now.spots[id].place == spot.place {
      after.spots[id].place == spot.place
    }
  }
}

// How the machines will stand at the end of the list. Each list has the most important first.
pub data Forecast {
  running: List<MachineId>,
  down: List<MachineId>,
  // Those that will be down, though they run now.
  stopping: List<MachineId>,
}

pub fn forecast(station: Station) -> Forecast {
  claim result.running.size == station.machines.keys().count(it => works(station.restored(), it))
  claim every machine, _ in station.machines {
    result.running.has(machine) == works(station.restored(), machine)
      and result.down.has(machine) == not works(station.restored(), machine)
      and result.stopping.has(machine) == (result.down.has(machine) and works(station, machine))
  }

  (home, machines) = (station.restored(), station.by_priority())
  down = machines.filter(machine => not condition.is_working(home, machine))
  Forecast {
    running: machines.filter(machine => not down.has(machine)),
    down,
    stopping: down.filter(machine => condition.is_working(station, machine)),
  }
}

// The forecast is for the station as `restored` gives it, and that's what the last errand leaves.
pub proof fn forecast_comes_true(station: Station, end: Station, machine: MachineId) {
  require station.machines.has(machine) and end.has_records_of(station)
  require errands(station).last() is some(last) and last.leads_to(end.now)
  claim forecast(station).running.has(machine) == works(end, machine)

  last = errands(station).last() else return
  prove last.leads_to(station.home) and last.leads_to(end.now)
  condition.places_decide_working(end, station.restored(), machine)
}

// For each type, the places that will lack a good part once everything is home. A failed spare is
// among them, so that the shelf is restocked. Nothing is wanted for a part that has been replaced.
pub fn shortages(station: Station) -> Map<KindId, List<Place>> {
  // Each such position is listed once, under the type that it's for, and no other is.
  claim every kind: KindId {
    every slot: Slot {
      times_listed(result, kind, :fitted(slot))
        == Int(station.positions.get(slot)?.kind == kind and is_wanting(station, slot))
    }
  }

  claim every kind: KindId {
    times_listed(result, kind, :shelf)
      == station.parts.keys().count(id => is_failed_spare(station, id, kind))
  }

  home = station.restored()
  var wanted = Map<KindId, List<Place>>()
  for slot, position in home.positions {
    invariant every kind: KindId {
      times_listed(wanted, kind, :shelf) == 0 and every other: Slot {
        times_listed(wanted, kind, :fitted(other)) == Int(
          not _rest.has(other)
            and station.positions.get(other)?.kind == kind
            and is_wanting(station, other)
        )
      }
    }

    if is_on_order(station, slot) { wanted.get_or_insert(position.kind, []).push(:fitted(slot)) }
  }

  spares = home.shelf()
  spec for_positions = wanted
  for at, part in spares {
    invariant every kind: KindId {
      times_listed(wanted, kind, :shelf)
          == spares[..at].count(id => is_failed_spare(station, id, kind))
        and every slot: Slot {
          times_listed(wanted, kind, :fitted(slot))
            == times_listed(for_positions, kind, :fitted(slot))
        }
    }

    if home.parts[part].is_failed and not home.replaced.has(part) {
      wanted.get_or_insert(home.parts[part].kind, []).push(:shelf)
    }
  }

  wanted
}

// Whether the order has a part for this position.
pub fn is_on_order(station: Station, slot: Slot) -> Bool {
  require station.positions.has(slot)
  claim result == is_wanting(station, slot)

  if station.home.occupant(slot) is some(part)
      and not station.parts[part].is_failed
      and station.fits(part, slot) {
    return false
  }

  :part(holder) = slot.holder else return true
  not station.replaced.any(dead => station.home.is_within(holder, dead))
}

spec fn times_listed(wanted: Map<KindId, List<Place>>, kind: KindId, place: Place) -> Int {
  places = wanted.get(kind) else return 0
  places.count(other => other == place)
}

// Once everything is home, the position will lack a good part, and won't be inside a replaced one.
pub spec fn is_wanting(station: Station, slot: Slot) -> Bool {
  not condition.holds_good_part(station.restored(), slot) and every dead in station.replaced {
    not (slot.holder is :part(holder) and station.home.is_within(holder, dead))
  }
}

spec fn is_failed_spare(station: Station, id: PartId, kind: KindId) -> Bool {
  station.parts.get(id) is some(part)
    and part.kind == kind
    and part.is_failed
    and station.home.spots[id].place == :shelf
    and not station.replaced.has(id)
}
