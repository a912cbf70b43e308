// Where a part can be put by hand, and where a drop would put it.
import ./condition
import ./layout { PartId, Place, Site, Slot }
import ./station { Station }

// The other positions that a part fits.
pub fn destinations(station: Station, part: PartId) -> List<Slot> {
  station.positions.keys().filter(slot => {
    station.fits(part, slot)
      and station.can_move(part, :fitted(slot))
      and station.place_of(part) != :fitted(slot)
  })
}

// `under` is the position beneath the pointer, if any. A drop anywhere else on another machine
// finds the position there that most needs the part. It's none if the part would stay where it is.
pub fn landing(station: Station, part: PartId, site: Site, under: Slot?) -> Place? {
  slots = destinations(station, part)
  if under is some(slot) {
    if slots.has(slot) { return :fitted(slot) }
    if station.place_of(part) == :fitted(slot) { return none }
  }

  if site == :shelf {
    return if station.place_of(part) == :shelf { none } else { Place.shelf }
  }

  if site == station.site_of(part) { return none }
  there = slots.filter(slot => station.now.spot_at(:fitted(slot)).site == site)
  :fitted(try there.min_by(slot => reluctance(station, slot)))
}

// An empty position is filled first, and a good part is the last to be pushed out.
fn reluctance(station: Station, slot: Slot) -> Int {
  occupant = station.now.occupant(slot) else return 0
  if condition.fault_at(station, slot) is not none { return 1 }
  if condition.faults(station, :part(occupant)).is_empty() { 3 } else { 2 }
}
