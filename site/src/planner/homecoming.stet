// What spring brings: the moves that put everything back, and the parts to order for them.
import ../rules/condition
import ../rules/layout { PartId, Place }
import ../rules/spring
import ../rules/station { KindId, Station }

// A move on the spring list, with how things stand just before it.
pub data Errand { key part: PartId, to: Place, before: Station }

pub fn Errand.minutes(self) -> Int { @before.minutes_to_move(@part, @to) }

// It isn't ready while an earlier errand has yet to make it read true.
pub fn Errand.is_ready_in(self, station: Station) -> Bool {
  station.can_move(@part, @to) and station.now.agrees_on_move(@before.now, @part, @to)
}

pub fn errands(station: Station) -> List<Errand> {
  var found = List<Errand>(), state = copy station
  for step in spring.returns(station.now, station.home) {
    found.push(Errand { part: step.part, to: step.to, before: state })
    state.move(step.part, step.to)
  }

  found
}

// For each type, the places that will lack a good part once everything is home. A failed spare is
// among them, so that the shelf is restocked.
pub fn shortages(station: Station) -> Map<KindId, List<Place>> {
  home = station.restored()
  var wanted = Map<KindId, List<Place>>()
  for slot, position in home.positions {
    if condition.fault_at(home, slot) is not none {
      wanted.get_or_insert(position.kind, []).push(:fitted(slot))
    }
  }

  for part in home.shelf() {
    if home.parts[part].is_failed { wanted.get_or_insert(home.parts[part].kind, []).push(:shelf) }
  }

  wanted
}
