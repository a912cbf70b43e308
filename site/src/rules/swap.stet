// One proposed move. This file keeps the third rule: no proposal takes anything from a machine
// marked as protected. Other files can only get a Swap from `propose`, so a plan can't break the
// rule however it was found.
import ./condition
import ./layout { PartId, Place }
import ./station { Station }

pub type Swap {
  pub readonly part: PartId,
  pub readonly to: Place,
  pub readonly before: Station,
  pub readonly after: Station,
}
  // The part moves, what was in its way goes to the shelf, and no other record changes.
  claim layout.is_move(@before.now, @part, @to, @after.now)
  claim @after.has_records_of(@before)
  // Every part of a protected machine stays just where it is, even one that has failed.
  claim every id, spot in @before.now.spots {
    if spot.site is :machine(machine)
        and @before.machines.get(machine) is some(owner)
        and owner.is_protected {
      @after.now.spots.get(id) == spot
    }
  }
  // Only a sound part is fitted, and only where it's compatible.
  claim if @to is :fitted(slot) { condition.holds_good_part(@after, slot) }

// Returns none if the move is impossible, or isn't one that may be proposed.
pub fn propose(station: Station, part: PartId, to: Place) -> Swap? {
  claim if result is some(swap) {
    swap.part == part and swap.to == to and identical(swap.before, station)
  }

  // It isn't refused without one of these reasons.
  claim result is not none
    or not station.can_move(part, to)
    or station.is_protected(station.now.spots[part].site)
    or (any _, spot in station.now.spots { spot.place == to and station.is_protected(spot.site) })
    or (to is :fitted(slot) and (station.parts[part].is_failed or not station.fits(part, slot)))

  if not station.can_move(part, to) or station.protector(part, to) is not none { return none }
  if to is :fitted(slot) and (station.parts[part].is_failed or not station.fits(part, slot)) {
    return none
  }

  var after = copy station
  after.move(part, to)
  Swap { part, to, before: station, after }
}

// The same swap, if it can be made now just as it reads. It can't while it waits for an earlier
// one.
pub fn Swap.ready_in(self, station: Station) -> Swap? {
  again = try propose(station, @part, @to)
  if station.now.agrees_on_move(@before.now, @part, @to) { again } else { none }
}
