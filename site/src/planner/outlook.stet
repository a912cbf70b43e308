// What a plan means for each machine.
import ../rules/condition
import ../rules/layout { MachineId, PartId, Slot }
import ../rules/station { Machine, Station }
import ./plan { Plan }
import ./search
import ./stock { Stock }

pub type Outlook =
  | not_outlined
  | keeps_running
  | repaired(swaps: Int)
  // It runs now, but a more important machine needs its parts.
  | sacrificed
  // It could run but for its protection. The faulty parts in these positions would have to come
  // out.
  | blocked(List<Slot>)
  // It can't run while it's protected, and might not be settled if it weren't.
  | perhaps_blocked
  // No part is left for these positions. If there are none, the parts just don't go round.
  | short_of(List<Slot>)
  // The search gave up on it, or else it's held back by what's kept for a more important machine.
  // It stops if it runs now, but has to lend its parts.
  | undecided(is_held_back: Bool, stops: Bool)
  // The whole plan failed its check.
  | withheld

pub fn outlook_for(station: Station, plan: Plan, machine: MachineId) -> Outlook {
  claim if result is :keeps_running | :repaired(_) { condition.works(plan.after, machine) }

  // So parts are kept for any machine that's shown as not settled.
  claim if result is :undecided(_, _) { plan.undecided.has(machine) }

  if not condition.is_outlined(station, machine) { return :not_outlined }
  if plan.jobs.first_where(job => job.machine == machine) is some(job) {
    return :repaired(job.steps.size)
  }

  if condition.is_working(plan.after, machine) { return :keeps_running }
  stops = condition.is_working(station, machine)
  if plan.undecided.has(machine) {
    return :undecided(is_held_back: plan.held_back.has(machine), stops: stops)
  }

  if stops { return :sacrificed }
  if plan.is_withheld { return :withheld }

  faults = condition.faults(station, :machine(machine))
  if station.is_protected(:machine(machine)) {
    could_run = could_run_unprotected(station, plan, machine) else return :perhaps_blocked
    if could_run {
      return :blocked(faults.filter(slot => station.now.occupant(slot) is not none))
    }
  }

  spares = station.parts.keys().filter(part => is_spare(plan.after, part, machine))
  :short_of(faults.filter(slot => not spares.any(part => station.fits(part, slot))))
}

// Whether the machine could run along with the more important ones that will, if its parts were
// free to move. It's none if the machine wouldn't be settled then.
fn could_run_unprotected(station: Station, plan: Plan, machine: MachineId) -> Bool? {
  var lifted = copy station
  lifted.set_machine(machine, Machine { ..station.machines[machine], is_protected: false })
  stock = Stock(lifted)
  var slots = List<Slot>(), unreserved = copy stock
  for other in station.by_priority() {
    if other == machine or condition.is_working(plan.after, other) {
      slots.extend(stock.needs_of(:machine(other)))
    }

    if other == machine { break }
    if plan.undecided.has(other) { unreserved = unreserved.reserving(lifted, plan.after, other) }
  }

  match search.quickest(unreserved, slots, search.usual_patience) {
    :found(_) => true
    :impossible if plan.undecided.is_empty() => false
    :impossible if search.quickest(stock, slots, search.usual_patience) is :impossible => false
    else => none
  }
}

// The part is sound and may be taken, and neither a running machine nor `seeker` needs it where it
// is.
fn is_spare(station: Station, part: PartId, seeker: MachineId) -> Bool {
  if station.parts[part].is_failed or station.is_protected(station.site_of(part)) { return false }
  (:machine(owner), :fitted(slot)) =
    (station.site_of(part), station.place_of(part)) else return true
  is_in_use = owner == seeker or condition.is_working(station, owner)
  not (is_in_use and condition.depends_on(station, :machine(owner), slot))
}
