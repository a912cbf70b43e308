// Compares what's inside new parts, on random stations, with the owner's rule for guessing it.
import ../rules/layout { PartId, Slot }
import ../rules/station { KindId, Part, Position, Station }
import ./delivery { Lot, receive }
import ./random_stations { wintered }

// A position, and those that are inside its part.
data Piece { position: Position, inside: List<Piece> }

fn slots_in(built: Station, part: PartId) -> List<Slot> {
  built.positions.keys().filter(slot => slot.holder == :part(part))
}

fn pieces_in(built: Station, part: PartId) -> List<Piece> {
  slots_in(built, part).map(slot => {
    (position, held) = (built.positions[slot], built.now.occupant(slot) else panic("it's empty"))
    expect built.parts[held] == Part { kind: position.kind }
    Piece { position, inside: pieces_in(built, held) }
  })
}

// What's inside a new part of this type, which is itself inside new parts of the `outer` types.
fn guessed(built: Station, kind: KindId, outer: [KindId]) -> List<Piece> {
  var best: PartId? = none
  for part in built.parts.keys().sorted_by(it => Int(it)) {
    most = best.map(it => slots_in(built, it).size) else 0
    if built.parts[part].kind == kind and slots_in(built, part).size > most { best = part }
  }

  followed(built, [best else return []], outer + [kind])
}

// Each piece follows the one that belongs in the last pattern's position, or else the one that's
// there, so long as that fits and isn't being followed already.
fn followed(built: Station, patterns: [PartId], outer: [KindId]) -> List<Piece> {
  slots_in(built, patterns[patterns.size - 1]).map(slot => {
    position = built.positions[slot]
    var inside = List<Piece>()
    for layout in [built.home, built.now] {
      part = layout.occupant(slot) else continue
      if not built.fits(part, slot) or patterns.has(part) { continue }
      inside = followed(built, patterns + [part], outer + [position.kind])
      break
    }

    if inside.is_empty() and not outer.has(position.kind) {
      inside = guessed(built, position.kind, outer)
    }

    Piece { position, inside }
  })
}

fn has_positions(built: Station, kind: KindId) -> Bool {
  built.parts.any((id, part) => part.kind == kind and not slots_in(built, id).is_empty())
}

test "a new part of any type holds what the rule says, and no new piece is needlessly bare" {
  set_time_limit(120s)
  var deep = 0
  for seed in 0..600 {
    start = wintered(seed)
    for kind, _ in start.kinds {
      var built = copy start
      receive(edit built, [Lot { kind, quantity: 1 }])
      added = built.parts.keys().filter(part => not start.parts.has(part))
      for part in added.filter(it => slots_in(built, it).is_empty()) {
        own = built.parts[part].kind
        expect not has_positions(start, own)
          or added.any(
            outer => outer != part
              and built.parts[outer].kind == own
              and built.now.is_within(part, outer)
          )
      }

      expect pieces_in(built, added[0]) == guessed(start, kind, [])
      if added.any(part => built.now.spots[part].depth > 1) { deep += 1 }
    }
  }

  // Most random stations could be trivial, and then this would show little.
  expect deep > 200
}
