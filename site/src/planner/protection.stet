// Whether a protected machine could run if its parts were free to move, and which would have to.
import ../rules/condition
import ../rules/layout { MachineId, PartId, Slot }
import ../rules/station { Machine, Station }
import ./plan { Plan }
import ./search { Answer, Fitting, dislodges }
import ./stock { Stock }

// A station with one machine's protection lifted.
pub type Trial {
  station: Station,
  machine: MachineId,
  own_parts: List<PartId>,
  // The machine's positions, and those of the more important ones that the plan runs.
  slots: List<Slot>,
  stock: Stock,
  // The stock without what's kept for unsettled machines, if there are any.
  unreserved: Stock?,
}

pub fn Trial.new(station: Station, plan: Plan, machine: MachineId) -> Trial {
  var lifted = copy station
  lifted.set_machine(machine, Machine { ..station.machines[machine], is_protected: false })
  stock = Stock(lifted)
  var slots = List<Slot>(), unreserved: Stock? = none
  for other in station.by_priority() {
    if other == machine or condition.is_working(plan.after, other) {
      slots.extend(stock.needs_of(:machine(other)))
    }

    if other == machine { break }
    if plan.unsettled.has(other) {
      unreserved = (unreserved else stock).reserving(lifted, plan.after, other)
    }
  }

  own_parts = station.parts.keys().filter(part => station.site_of(part) == :machine(machine))
  Trial { station: lifted, machine, own_parts, slots, stock, unreserved }
}

// The quickest repair in which these parts stay where they are. It gives up if the machine wouldn't
// be settled, as when it could only run on what's kept for another.
pub fn Trial.quickest(self, staying: [PartId] = []) -> Answer {
  places = Map.of(staying, part => (part, @station.place_of(part)))
  unreserved = @unreserved else return @search_in(@stock.fixing(places))
  answer = @search_in(unreserved.fixing(places))
  if answer is :impossible and @search_in(@stock.fixing(places)) is not :impossible {
    return :gave_up
  }

  answer
}

fn Trial.search_in(self, stock: Stock) -> Answer {
  search.quickest(stock, @slots, search.usual_patience)
}

// The parts that have to come out, given the quickest repair. That may move some only to save time,
// and then it's worked out again with those staying. It's none if the search can't tell.
pub fn Trial.parts_to_shelve(self, quickest: Fitting) -> List<PartId>? {
  faulty =
    condition.faults(@station, :machine(@machine)).filter_map(slot => @station.now.occupant(slot))
  var repair = copy quickest, staying = List<PartId>()
  loop {
    moved = @moved_by(repair)
    var needless = List<(Int, PartId)>(), is_sure = true
    for part in moved {
      // If this stayed, so would a faulty part in a required position.
      if faulty.any(piece => @station.now.is_within(piece, part)) { continue }
      match @quickest_moving(moved.filter(other => other != part)) {
        :found(slower) => needless.push((slower.minutes, part))
        :gave_up => is_sure = false
        :impossible => {}
      }
    }

    if needless.is_empty() {
      return if is_sure { moved } else { none }
    }

    // They may not all be able to stay, so those that cost the least time by it come first.
    for (_, part) in needless.sorted_by(it => it.0) {
      rest = moved.filter(other => other != part and not staying.has(other))
      if @quickest_moving(rest) is :found(_) {
        staying.extend(@own_parts.filter(outer => @station.now.is_within(part, outer)))
      }
    }

    :found(next) = @quickest(staying: staying) else return none
    repair = next
  }
}

// The machine's parts that leave their positions, without those that are inside one of them.
fn Trial.moved_by(self, repair: Fitting) -> List<PartId> {
  moved = @own_parts.filter(part => {
    place = @station.place_of(part)
    repair.parts.any((slot, chosen) => dislodges(slot, chosen, part, place))
  })

  moved.filter(
    part => not moved.any(outer => outer != part and @station.now.is_within(part, outer))
  )
}

// The quickest repair that moves only these of the machine's parts, and what's inside them.
fn Trial.quickest_moving(self, parts: [PartId]) -> Answer {
  left = @own_parts.filter(part => not parts.any(outer => @station.now.is_within(part, outer)))
  @quickest(staying: left)
}
