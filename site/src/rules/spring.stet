// The list for putting everything back. It's worked out from where the parts are and where they
// belong, so a part that has been lent on three times still goes home in one move.
import ./layout { Layout, PartId, Place }

// One move on the list, with how things stand before and after it.
pub type Return {
  pub readonly part: PartId,
  pub readonly to: Place,
  pub readonly before: Layout,
  pub readonly after: Layout,
}
  claim layout.is_move(@before, @part, @to, @after)
  claim @before.can_move(@part, @to) and identical(@after, @before.moved(@part, @to))

// Outer parts go home before the pieces inside them, so no step undoes an earlier one. Within a
// level, parts that are in use come out before those from the shelf go back in their place.
pub fn returns(now: Layout, home: Layout) -> List<Return> {
  proved require every part, _ in home.spots { now.has(part) }

  // Each step starts from where the one before it ended, and sends a stray part to its own home.
  claim every at, step in result {
    identical(step.before, reached(now, result[..at]))
      and home.spots.get(step.part) is some(spot)
      and step.to == spot.place
      and step.before.spots.get(step.part) is some(was)
      and was.place != step.to
  }

  // At the end, every part is home.
  claim every part, spot in home.spots { reached(now, result).spots.get(part)?.place == spot.place }

  // No part is moved twice.
  claim every later in 0..result.size {
    every earlier in 0..later { result[earlier].part != result[later].part }
  }

  order =
    home.spots.keys().sorted_by(part => (home.spots[part].depth, now.spots[part].place == :shelf))
  var steps = List<Return>(), state = copy now
  for at, part in order {
    invariant identical(state, reached(now, steps))
    invariant every other, _ in home.spots { state.has(other) }
    invariant every done in order[..at] { state.spots[done].place == home.spots[done].place }
    invariant every step in steps { order[..at].has(step.part) }

    to = home.spots[part].place
    if state.spots[part].place == to { continue }

    // The move is always possible, since all that's round the part's home is already in place.
    prove state.can_move(part, to) by {
      if to.outer_part() is some(outer) { is_outside(state, home, outer, part) }
    }

    after = state.moved(part, to)
    steps.push(Return { part, to, before: state, after })
    state = after
  }

  steps
}

pub spec fn reached(start: Layout, steps: [Return]) -> Layout {
  if steps.is_empty() { start } else { steps[steps.size - 1].after }
}

// Once the levels above a part's home are back in place, none of their parts is inside it.
proof fn is_outside(state: Layout, home: Layout, outer: PartId, part: PartId) {
  require home.has(outer) and home.has(part) and home.spots[outer].depth < home.spots[part].depth
  require every other, spot in home.spots {
    state.has(other)
      and if spot.depth < home.spots[part].depth { state.spots[other].place == spot.place }
  }

  decreases home.spots[outer].depth
  claim not state.is_within(outer, part)

  if home.spots[outer].place.outer_part() is some(next) { is_outside(state, home, next, part) }
}
