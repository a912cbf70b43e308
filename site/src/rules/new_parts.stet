// Recording a new part. The page can't know what's inside one, so it copies the positions of a part
// that's already on record, which is called its pattern.
import ./layout { PartId, Place, Slot }
import ./station { KindId, Part, Position, Station, is_addition }

// Records a part with its pattern's positions. They hold sound pieces, or else are all empty.
pub fn record(edit station: Station, part: Part, place: Place, has_pieces: Bool = true) -> PartId {
  claim station.parts.get(result) == part and station.now.spots[result].place == place
  claim if place == :shelf {
    is_addition(old station, station) and station.home.spots[result].place == :shelf
  }

  claim if not has_pieces and pattern_for(old station, part.kind) is some(pattern) {
    every slot, position in old station.positions {
      if slot.holder == :part(pattern) { has_empty(station, result, position) }
    }
  }

  pattern = pattern_for(station, part.kind) else return station.add_part(part, place)

  // The new part's own pieces mustn't become patterns while it's being recorded.
  source = copy station
  added = station.add_part(part, place)
  if has_pieces {
    copy_pieces(source, pattern, edit station, added)
  } else {
    copy_positions(source, pattern, edit station, added)
  }

  added
}

// The pattern for a new part of this type. It's none if no such part has positions.
pub fn pattern_for(station: Station, kind: KindId) -> PartId? {
  claim if result is some(pattern) {
    station.parts.get(pattern)?.kind == kind and width_of(station, pattern) > 0
  }

  // No part of the type has more positions, or as many and a lower number.
  claim every id, part in station.parts {
    if part.kind == kind and width_of(station, id) > 0 {
      result is some(pattern)
        and (width_of(station, id) < width_of(station, pattern)
          or (width_of(station, id) == width_of(station, pattern) and Int(pattern) <= Int(id)))
    }
  }

  station.positions.keys()
    .filter_map(slot => Place.fitted(slot).outer_part())
    .filter(part => station.parts[part].kind == kind)
    .min_by(part => (-width_of(station, part), Int(part)))
}

// The pattern for what goes in a copy of this position. That's its own part, even while it's lent,
// or else one that's there now. `around` is the patterns that are being copied already.
pub fn pattern_at(station: Station, slot: Slot, around: [PartId]) -> PartId? {
  [station.home.occupant(slot), station.now.occupant(slot)]
    .filter_map(part => part)
    .first_where(part => station.fits(part, slot) and not around.has(part))
}

// How many positions are directly inside the part.
fn width_of(station: Station, part: PartId) -> Int { station.slots_of(:part(part)).size }

// Gives `part` the positions that `pattern` has in `source`, with nothing in them.
fn copy_positions(source: Station, pattern: PartId, edit station: Station, part: PartId) {
  claim identical(station.parts, old station.parts) and is_addition(old station, station)
  claim every slot, position in source.positions {
    if slot.holder == :part(pattern) { has_empty(station, part, position) }
  }

  positions = source.slots_of(:part(pattern)).map(slot => source.positions[slot])
  for at, position in positions {
    invariant every done in positions[..at] { has_empty(station, part, done) }

    _ = station.add_position(:part(part), position)
  }
}

// The part has a position just like this one, and it holds nothing.
spec fn has_empty(station: Station, part: PartId, position: Position) -> Bool {
  any slot, own in station.positions {
    slot.holder == :part(part)
      and own == position
      and every _, spot in station.now.spots { spot.place != :fitted(slot) }
  }
}

// Gives `part` the positions that `pattern` has in `source`, with a sound part in each. A piece
// that this leaves with no positions follows its own type's pattern, unless it's inside a new part
// of that type. `outer_kinds` has the types of the new parts that `part` is inside.
fn copy_pieces(
  source: Station,
  pattern: PartId,
  edit station: Station,
  part: PartId,
  around: [PartId] = [],
  outer_kinds: [KindId] = [],
) {
  claim is_addition(old station, station)

  (patterns, kinds) = (around + [pattern], outer_kinds + [station.parts[part].kind])
  for slot in source.slots_of(:part(pattern)) {
    invariant is_addition(old station, station)

    position = source.positions[slot]
    piece = station.add_part(
      Part { kind: position.kind },
      :fitted(station.add_position(:part(part), position)),
    )
    if pattern_at(source, slot, patterns) is some(inner) and width_of(source, inner) > 0 {
      copy_pieces(source, inner, edit station, piece, around: patterns, outer_kinds: kinds)
    } else if not kinds.has(position.kind) and pattern_for(source, position.kind) is some(own) {
      copy_pieces(source, own, edit station, piece, outer_kinds: kinds)
    }
  }
}
