// Random stations, for the tests that compare the planner with a model. A seed always gives the
// same one.
import random
import ../rules/helpers { interchange, protect, station_of }
import ../rules/layout { Holder, MachineId, Place }
import ../rules/outline
import ../rules/station { Part, Station }
import ./model { most_parts }

// The types that a position may be for, by its depth. A pump may also be directly in a machine.
const kinds_by_depth: List<List<Text>> = [["E1", "E2", "P1"], ["P1", "P2", "P3"], ["Seal"]]

fn random_outline(edit rng: random.Rng, depth: Int, most: Int) -> Text {
  var text = ""
  for _ in 0..rng.below(most + 1) {
    kinds = kinds_by_depth[depth]
    state = ["failed", "missing", "", "", "", "", "", ""][rng.below(8)]
    need = if rng.below(7) == 0 { "optional" } else { "" }
    text.add(
      "{"  ".repeat(depth)}{kinds[rng.below(kinds.size)]} ({1 + rng.below(60)} min, {state}, {need})\n"
    )
    if state != "missing" and depth < 2 { text.add(random_outline(edit rng, depth + 1, 2 - depth)) }
  }

  text
}

// `width` is the most positions that a machine has directly.
pub fn random_station(seed: u32, width: Int = 2) -> Station {
  var rng = random.new(seed)
  outlines = List.filled_by(4, _ => random_outline(edit rng, 0, width))
  every_kind = "E1 (missing)\nE2 (missing)\nP1 (missing)\nP2 (missing)\nP3 (missing)\n"
  var built = station_of(
    [("A", outlines[0]), ("B", outlines[1]), ("C", outlines[2])],
    shelf: every_kind + outlines[3],
  )
  if rng.below(3) > 0 { interchange(edit built, "E1", ["E2"]) }
  if rng.below(3) > 0 { interchange(edit built, "P2", ["P1", "P3"]) }

  // This lets an engine hold an engine.
  if rng.below(6) == 0 { interchange(edit built, "E2", ["P3"]) }
  for number in 1..=3 {
    if rng.below(5) == 0 { protect(edit built, number) }
  }

  // Some parts are already out of place, and may not fit where they are.
  (parts, slots) = (built.parts.keys(), built.positions.keys())
  for _ in 0..(if parts.is_empty() or slots.is_empty() { 0 } else { rng.below(3) }) {
    (part, to) = (parts[rng.below(parts.size)], Place.fitted(slots[rng.below(slots.size)]))
    if built.can_move(part, to) { built.move(part, to) }
  }

  built
}

// A random station after a winter of moves, failures, spares and parts that were left where they
// are. Some of its failed spares have been replaced.
pub fn wintered(seed: Int) -> Station {
  var built = random_station(u32(seed), width: 3), rng = random.new(seed)
  for _ in 0..rng.below(12) {
    part = rng.choice(built.parts.keys()) else break
    place = rng.choice(built.positions.keys()).map(slot => Place.fitted(slot)) else Place.shelf
    match rng.below(8) {
      0 => built.set_part(part, Part { ..built.parts[part], is_failed: true })
      1 => if built.can_leave_in_place(part) { built.leave_in_place(part) }
      2 => _ = built.add_part(Part { kind: built.parts[part].kind }, :shelf)
      3 => built.move(part, :shelf)
      else => if built.can_move(part, place) { built.move(part, place) }
    }
  }

  for part in built.restored().shelf() {
    if built.parts[part].is_failed and rng.below(3) == 0 { built.mark_replaced(part) }
  }

  built
}

// This is enough for the random machines, and too little for the puzzle.
pub const patience = 40

// Four injectors are needed, and there are only nozzles for two. A count doesn't show that, since
// one spare needs none, so the search has to try them all.
const puzzle = "Injector\n  Nozzle (missing)\n".repeat(4)
  + "Injector (optional)\n  Nozzle (missing)\n".repeat(3)
  + "Injector (optional)\n"
  + "Nozzle (optional)\n".repeat(2)

pub const puzzling = MachineId(4)

// The fourth machine can't run, and also has random positions, for which the others compete. It's
// none if there are too many parts for the model.
pub fn puzzling_station(seed: Int) -> Station? {
  var built = random_station(u32(seed)), rng = random.new(-1 - seed)
  holder = Holder.machine(built.add_machine("Puzzle", :other))
  built = outline.with_outline(built, holder, random_outline(edit rng, 0, 2))
  if built.parts.size > most_parts { return none }
  built = outline.with_outline(built, holder, puzzle)
  if rng.below(8) == 0 { protect(edit built, 4) }

  var order = built.by_priority()
  rng.shuffle(edit order)
  built.set_priorities(order)
  built
}
