// What a plan means for each machine.
import ../rules/condition
import ../rules/layout { MachineId, PartId, Slot }
import ../rules/station { Station }
import ./plan { Plan }
import ./protection { Trial }

pub type Outlook =
  | not_outlined
  | keeps_running
  | repaired(swaps: Int)
  // It runs now, but a more important machine needs its parts.
  | sacrificed
  // It could run but for its protection. These parts would have to come out, or it's none if the
  // search can't tell which.
  | blocked(List<PartId>?)
  // It can't run while it's protected, and might not be settled if it weren't.
  | perhaps_blocked
  // No part is left for these positions. If there are none, the parts just don't go round.
  | short_of(List<Slot>)
  // The search gave up on it, or else it's held back by what's kept for a more important machine.
  // It stops if it runs now, but has to lend its parts.
  | unsettled(is_held_back: Bool, stops: Bool)
  // The whole plan failed its check.
  | withheld

pub fn outlook_for(station: Station, plan: Plan, machine: MachineId) -> Outlook {
  claim if result is :keeps_running | :repaired(_) { condition.works(plan.after, machine) }

  // So parts are kept for any machine that's shown as not settled.
  claim if result is :unsettled(_, _) { plan.unsettled.has(machine) }

  if not condition.is_outlined(station, machine) { return :not_outlined }
  if plan.jobs.first_where(job => job.machine == machine) is some(job) {
    return :repaired(job.steps.size)
  }

  if condition.is_working(plan.after, machine) { return :keeps_running }
  stops = condition.is_working(station, machine)
  if plan.unsettled.has(machine) {
    return :unsettled(is_held_back: plan.held_back.has(machine), stops: stops)
  }

  if stops { return :sacrificed }
  if plan.is_withheld { return :withheld }

  if station.is_protected(:machine(machine)) {
    trial = Trial(station, plan, machine)
    match trial.quickest() {
      :found(repair) => return :blocked(trial.parts_to_shelve(repair))
      :gave_up => return :perhaps_blocked
      :impossible => {}
    }
  }

  faults = condition.faults(station, :machine(machine))
  spares = station.parts.keys().filter(part => is_spare(plan.after, part, machine))
  :short_of(faults.filter(slot => not spares.any(part => station.fits(part, slot))))
}

// The part is sound and may be taken, and neither a running machine nor `seeker` needs it where it
// is.
fn is_spare(station: Station, part: PartId, seeker: MachineId) -> Bool {
  if station.parts[part].is_failed or station.is_protected(station.site_of(part)) { return false }
  (:machine(owner), :fitted(slot)) =
    (station.site_of(part), station.place_of(part)) else return true
  is_in_use = owner == seeker or condition.is_working(station, owner)
  not (is_in_use and condition.depends_on(station, :machine(owner), slot))
}
