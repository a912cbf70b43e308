// The steps of the proof that a delivery keeps good homes.
part of delivery

// Each is sound, and is on the shelf with no other home.
spec fn are_unplaced(station: Station, parts: [PartId]) -> Bool {
  every part in parts {
    station.parts.has(part)
      and not station.parts[part].is_failed
      and station.now.spots[part].place == :shelf
      and station.home.spots[part].place == :shelf
  }
}

// Only homes and marks have changed, and what was replaced earlier has been left alone.
spec fn is_rehoming(before: Station, after: Station) -> Bool {
  identical(after.parts, before.parts)
    and identical(after.now, before.now)
    and identical(after.positions, before.positions)
    and after.interchanges == before.interchanges
    and keeps_good_homes(before, after)
    and keeps_replaced_whole(before, after)
    and every dead in before.replaced { after.replaced.has(dead) }
}

spec fn keeps_replaced_whole(before: Station, after: Station) -> Bool {
  every dead in before.replaced {
    every id, _ in before.parts {
      if before.home.is_within(id, dead) { after.home.is_within(id, dead) }
    }
  }
}

proof fn rehomings_join(first: Station, middle: Station, last: Station) {
  require is_rehoming(first, middle) and is_rehoming(middle, last)
  claim is_rehoming(first, last)
}

proof fn addition_then_rehoming(first: Station, middle: Station, last: Station) {
  require is_addition(first, middle) and is_rehoming(middle, last)
  claim keeps_good_homes(first, last)
}

// It's a rehoming when a sound spare gets a position that's on the order.
proof fn filling_is_rehoming(before: Station, part: PartId, slot: Slot, after: Station) {
  require before.positions.has(slot) and is_wanting(before, slot)
  require before.parts.has(part)
    and not before.parts[part].is_failed
    and before.home.spots[part].place == :shelf
  require layout.is_move(before.home, part, :fitted(slot), after.home)
  require identical(after.parts, before.parts) and identical(after.now, before.now)
  require identical(after.positions, before.positions) and after.interchanges == before.interchanges
  require every dead in before.replaced { after.replaced.has(dead) }
  claim is_rehoming(before, after)

  prove every dead in before.replaced {
    every id, _ in before.parts {
      if before.home.is_within(id, dead) { after.home.is_within(id, dead) }
    }
  } by {
    if before.home.is_within(id, dead) { layout.stays_within(before.home, after.home, id, dead) }
  }
}

// Taking pieces' homes from one replaced module takes none from another.
proof fn marking_leaves_others_alone(before: Station, part: PartId, after: Station) {
  require before.home.spots[part].place == :shelf and not before.replaced.has(part)
  require every id, spot in before.home.spots {
    after.home.has(id)
      and (after.home.spots[id].place == spot.place or before.home.is_within(id, part))
  }

  claim keeps_replaced_whole(before, after)

  prove every dead in before.replaced {
    every id, _ in before.parts {
      if before.home.is_within(id, dead) { after.home.is_within(id, dead) }
    }
  } by {
    prove every piece, _ in before.parts {
      not (before.home.is_within(piece, dead) and before.home.is_within(piece, part))
    } by {
      if before.home.is_within(piece, dead) and before.home.is_within(piece, part) {
        layout.has_one_outermost(before.home, piece, dead, part)
      }
    }

    if before.home.is_within(id, dead) { layout.stays_within(before.home, after.home, id, dead) }
  }
}

spec fn Need.is_open_in(self, station: Station) -> Bool {
  match self {
    :position(slot) => station.positions.has(slot) and is_wanting(station, slot)
    :failed_spare(part) => not station.replaced.has(part)
  }
}

spec fn are_open(station: Station, listed: [Need]) -> Bool {
  every need in listed { need.is_open_in(station) }
}
