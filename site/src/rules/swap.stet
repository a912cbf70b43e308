// One proposed move. This file keeps the third rule: no proposal takes anything from a machine
// marked as protected. Other files can only get a Swap from `propose`, so a plan can't break the
// rule however it was found.
import ./condition
import ./layout { MachineId, PartId, Place }
import ./station { Station }

pub type Swap {
  pub readonly part: PartId,
  pub readonly to: Place,
  pub readonly before: Station,
  pub readonly after: Station,
}
  // The part moves, what was in its way goes to the shelf, and no other record changes.
  claim layout.is_move(@before.now, @part, @to, @after.now)
  claim @after.has_records_of(@before)
  claim keeps_protected(@before, @after)
  // Only a sound part is fitted, and only where it's compatible.
  claim if @to is :fitted(slot) { condition.holds_good_part(@after, slot) }
  claim may_be_proposed(@before, @part, @to)

// Every part of a protected machine stays just where it is, even one that has failed.
pub spec fn keeps_protected(before: Station, after: Station) -> Bool {
  every id, spot in before.now.spots {
    if spot.site is :machine(machine)
        and before.machines.get(machine) is some(owner)
        and owner.is_protected {
      after.now.spots.get(id) == spot
    }
  }
}

// The protected machines that a change would take a part from, whatever kind of change it is.
pub fn robbed_machines(before: Station, after: Station) -> List<MachineId> {
  claim result.is_empty() == keeps_protected(before, after)

  before.machines.keys().filter(
    machine => before.machines[machine].is_protected
      and before.now.spots.any(
        (id, spot) => spot.site == :machine(machine) and after.now.spots.get(id) != spot
      )
  )
}

// The spring list flags a move that has a protector, so one that it doesn't flag is harmless.
pub proof fn unflagged_move_keeps_protected(
  station: Station,
  part: PartId,
  to: Place,
  after: Station,
) {
  require station.can_move(part, to) and station.protector(part, to) is none
  require identical(after.now, station.now.moved(part, to))
  claim keeps_protected(station, after)
}

// These are the only reasons to refuse a move.
spec fn may_be_proposed(station: Station, part: PartId, to: Place) -> Bool {
  station.can_move(part, to)
    and not station.is_protected(station.now.spots[part].site)
    and not (any _, spot in station.now.spots {
      spot.place == to and station.is_protected(spot.site)
    })
    and if to is :fitted(slot) {
      not station.parts[part].is_failed
        and station.are_interchangeable(station.parts[part].kind, station.positions[slot].kind)
    }
}

// Returns none if the move is impossible, or isn't one that may be proposed.
pub fn propose(station: Station, part: PartId, to: Place) -> Swap? {
  claim (result is not none) == may_be_proposed(station, part, to)
  claim if result is some(swap) {
    swap.part == part and swap.to == to and identical(swap.before, station)
  }

  if not station.can_move(part, to) or station.protector(part, to) is not none { return none }
  if to is :fitted(slot) and (station.parts[part].is_failed or not station.fits(part, slot)) {
    return none
  }

  var after = copy station
  after.move(part, to)
  Swap { part, to, before: station, after }
}

// The same swap, if it can be made now just as it reads. It can't while it waits for an earlier
// one.
pub fn Swap.ready_in(self, station: Station) -> Swap? {
  claim if result is some(ready) {
    identical(ready.before, station)
      and ready.part == @part
      and ready.to == @to
      and layout.is_same_move(station.now, @before.now, @part, @to)
  }

  // So a plan's first swap is always ready.
  claim if identical(station, @before) { result is not none }

  again = try propose(station, @part, @to)
  if station.now.agrees_on_move(@before.now, @part, @to) { again } else { none }
}

// What Done does. The station may have changed since the swap was planned, so this starts from the
// station as it is, and does nothing unless the swap is ready there.
pub fn Swap.make_in(self, edit station: Station) {
  claim if @ready_in(old station) is none {
    identical(station, old station)
  } else {
    layout.is_move(old station.now, @part, @to, station.now)
  }

  // Whenever it was planned, it undoes no later edit, and heeds the protection that's set now.
  claim station.has_records_of(old station) and keeps_protected(old station, station)

  if @ready_in(station) is some(ready) { station = ready.after }
}

// The first swap starts from `start`, each of the others from where the one before it ended, and
// the last ends at `end`.
pub spec fn follow_on(start: Station, swaps: [Swap], end: Station) -> Bool {
  (every at, swap in swaps { identical(swap.before, reached(start, swaps[..at])) })
    and identical(end, reached(start, swaps))
}

spec fn reached(start: Station, swaps: [Swap]) -> Station {
  if swaps.is_empty() { start } else { swaps[swaps.size - 1].after }
}

// Nothing leaves a protected machine at any point in such a series, even to come back later.
pub proof fn series_keeps_protected(start: Station, swaps: [Swap], end: Station) {
  require follow_on(start, swaps, end)
  decreases swaps.size
  claim every swap in swaps { keeps_protected(start, swap.after) }
  claim keeps_protected(start, end) and end.has_records_of(start)

  if swaps.last() is some(last) {
    series_keeps_protected(start, swaps[..swaps.size - 1], last.before)
  }
}

pub proof fn series_join(
  start: Station,
  first: [Swap],
  middle: Station,
  second: [Swap],
  end: Station,
) {
  require follow_on(start, first, middle) and follow_on(middle, second, end)
  claim follow_on(start, first + second, end)
}
