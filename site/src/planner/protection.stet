// Whether a protected machine could run if its parts were free to move, and which would have to.
import ../rules/condition
import ../rules/layout { MachineId, PartId, Slot }
import ../rules/station { Machine, Station }
import ./plan { Plan }
import ./search { Answer, Fitting, dislodges }
import ./stock { Stock }

// A station with one machine's protection lifted.
pub type Trial {
  station: Station,
  machine: MachineId,
  own_parts: List<PartId>,
  // The machine's positions, and those of the more important ones that the plan runs.
  slots: List<Slot>,
  stock: Stock,
  // The same stock, reserving what's kept for more important unsettled machines, if there are any.
  with_reserves: Stock?,
}

pub fn Trial.new(station: Station, plan: Plan, machine: MachineId) -> Trial {
  var lifted = copy station
  lifted.set_machine(machine, Machine { ..station.machines[machine], is_protected: false })
  stock = Stock(lifted)
  var slots = List<Slot>(), with_reserves: Stock? = none
  for other in station.by_priority() {
    if other == machine or condition.is_working(plan.after, other) {
      slots.extend(stock.needs_of(:machine(other)))
    }

    if other == machine { break }
    if plan.unsettled.has(other) {
      with_reserves = (with_reserves else stock).reserving(lifted, plan.after, other)
    }
  }

  own_parts = station.parts.keys().filter(part => station.site_of(part) == :machine(machine))
  Trial { station: lifted, machine, own_parts, slots, stock, with_reserves }
}

// The quickest repair in which these parts stay where they are. It gives up if the machine wouldn't
// be settled, as when it could only run on what's kept for another.
pub fn Trial.quickest(self, staying: [PartId] = []) -> Answer {
  places = Map.of(staying, part => (part, @station.place_of(part)))
  with_reserves = @with_reserves else return @search_in(@stock.fixing(places))
  answer = @search_in(with_reserves.fixing(places))
  if answer is :impossible and @search_in(@stock.fixing(places)) is not :impossible {
    return :gave_up
  }

  answer
}

fn Trial.search_in(self, stock: Stock) -> Answer {
  search.quickest(stock, @slots, search.usual_patience)
}

// The parts that have to come out, given the quickest repair. That may move some only to save time,
// and then it's worked out again with those staying. It's none if the search can't tell.
pub fn Trial.parts_to_shelve(self, quickest: Fitting) -> List<PartId>? {
  faulty =
    condition.faults(@station, :machine(@machine)).filter_map(slot => @station.now.occupant(slot))
  var moved = @moved_by(quickest), staying = List<PartId>()

  // A repair moves no part that's staying, and each pass has one more of the moved parts stay. So
  // there can't be more passes than the machine has parts.
  loop {
    (needless, is_sure) = @needless_among(moved, faulty)
    if needless.is_empty() {
      return if is_sure { moved } else { none }
    }

    @let_stay(needless, moved, edit staying)
    :found(repair) = @quickest(staying: staying) else return none
    moved = @moved_by(repair)
  }
}

// The parts that could each stay if the rest were moved, with those that cost the least time by it
// first. The Bool is false if the search gave up on any part.
fn Trial.needless_among(self, moved: [PartId], faulty: [PartId]) -> (List<PartId>, Bool) {
  var needless = List<(Int, PartId)>(), is_sure = true
  for part in moved {
    // If this stayed, so would a faulty part in a required position.
    if faulty.any(piece => @station.now.is_within(piece, part)) { continue }
    match @quickest_moving(moved.filter(other => other != part)) {
      :found(slower) => needless.push((slower.minutes, part))
      :gave_up => is_sure = false
      :impossible => {}
    }
  }

  (needless.sorted_by(((minutes, _)) => minutes).map(((_, part)) => part), is_sure)
}

// Each needless part stays, with the modules that it's in, if it can along with those before it.
// The first always can, since that's the search which showed it to be needless.
fn Trial.let_stay(self, needless: [PartId], moved: [PartId], edit staying: List<PartId>) {
  for part in needless {
    rest = moved.filter(other => other != part and not staying.has(other))
    if @quickest_moving(rest) is :found(_) {
      staying.extend(@own_parts.filter(outer => @station.now.is_within(part, outer)))
    }
  }
}

// The machine's parts that leave their positions, without those that are inside one of them.
fn Trial.moved_by(self, repair: Fitting) -> List<PartId> {
  moved = @own_parts.filter(part => {
    place = @station.place_of(part)
    repair.parts.any((slot, chosen) => dislodges(slot, chosen, part, place))
  })

  moved.filter(
    part => not moved.any(outer => outer != part and @station.now.is_within(part, outer))
  )
}

// The quickest repair that moves only these of the machine's parts, and what's inside them.
fn Trial.quickest_moving(self, parts: [PartId]) -> Answer {
  left = @own_parts.filter(part => not parts.any(outer => @station.now.is_within(part, outer)))
  @quickest(staying: left)
}
