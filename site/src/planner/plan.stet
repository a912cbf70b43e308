// Decides which machines can run, in order of priority, and lists the swaps that it takes.
import ../rules/condition
import ../rules/layout { MachineId, Slot }
import ../rules/station { Station }
import ../rules/swap { Swap, follow_on, keeps_protected }
import ./reasons { Baseline, Reason }
import ./rehearsal { Rehearsal }
import ./search { Fitting }
import ./stock { Stock }

pub data Step { swap: Swap, minutes: Int, reason: Reason? }

// The steps that get one machine running.
pub data Job { key machine: MachineId, steps: List<Step> }

// Other files can only get a Plan from `plan_for`, so these hold whatever the search does.
pub type Plan {
  before: ProofOnly<Station>,
  pub readonly jobs: List<Job>,
  pub readonly after: Station,
  // If the search gave up on a machine, this has that one and all that matter less.
  pub readonly undecided: List<MachineId>,
  pub readonly is_quickest: Bool,
  // What the search found didn't pass its check, so no swap is proposed.
  pub readonly is_withheld: Bool = false,
}
  // The swaps lead from `before` to `after`, in the order that they're listed.
  claim follow_on(@before, swaps_of(@jobs), @after)
  // No work is proposed for a machine that would still be down.
  claim every job in @jobs { condition.works(@after, job.machine) }

spec fn swaps_of(jobs: [Job]) -> [Swap] { jobs.flat_map(job => job.steps.map(step => step.swap)) }

pub fn Job.minutes(self) -> Int { @steps.sum(step => step.minutes) }
pub fn Plan.minutes(self) -> Int { @jobs.sum(job => job.minutes()) }
pub fn Plan.steps(self) -> List<Step> { @jobs.flat_map(job => job.steps) }

// The machines that are to run, their own positions, and the quickest way to fill those.
data Choice {
  running: List<MachineId> = [],
  slots: List<Slot> = [],
  fitting: Fitting = Fitting {},
  undecided: List<MachineId> = [],
}

pub fn plan_for(station: Station, patience: Int = search.usual_patience) -> Plan {
  claim identical(result.before, station)

  // At no point does a part leave a machine that's protected now, and no other record changes.
  claim every job in result.jobs {
    every step in job.steps { keeps_protected(station, step.swap.after) }
  }

  claim keeps_protected(station, result.after) and result.after.has_records_of(station)

  stock = Stock(station)
  made = plan_from(station, stock, choose(station, stock, patience))
  proof swap.series_keeps_protected(station, swaps_of(made.jobs), made.after)
  made
}

// If a swap is refused, or a machine that was to run doesn't, the search has a bug.
fn plan_from(station: Station, stock: Stock, choice: Choice) -> Plan {
  claim identical(result.before, station)

  var rehearsal = Rehearsal(station, stock, choice.fitting, choice.running)
  baseline = Baseline { station, stock, slots: choice.slots, minutes: choice.fitting.minutes }
  var jobs = List<Job>()
  for machine in choice.running {
    invariant follow_on(station, swaps_of(jobs), rehearsal.station)
    invariant every job in jobs { choice.running.has(job.machine) }

    spec so_far = rehearsal.station
    swaps = rehearsal.repair(machine) else return withheld_plan(station)
    steps = swaps.map(swap => Step {
      swap,
      minutes: swap.before.minutes_to_move(swap.part, swap.to),
      reason: baseline.reason_for(swap),
    })

    proof swap.series_join(station, swaps_of(jobs), so_far, swaps, rehearsal.station)
    if not steps.is_empty() { jobs.push(Job { machine, steps }) }
  }

  if not choice.running.all(machine => condition.is_working(rehearsal.station, machine)) {
    return withheld_plan(station)
  }

  Plan {
    before: proof_only(station),
    jobs,
    after: rehearsal.station,
    undecided: choice.undecided,
    is_quickest: choice.fitting.is_quickest,
  }
}

// A panic would blank the board, and again after every reload, since the station is saved. Nor are
// the earlier jobs kept, as they may strip a machine that a later one was to mend.
fn withheld_plan(station: Station) -> Plan {
  Plan {
    before: proof_only(station),
    jobs: [],
    after: station,
    undecided: [],
    is_quickest: true,
    is_withheld: true,
  }
}

// A machine runs if it can do so along with all the more important ones that can. Those are
// planned afresh each time, so a slower repair of theirs is accepted if it lets this one run too.
fn choose(station: Station, stock: Stock, patience: Int) -> Choice {
  var choice = Choice {}
  machines = station.by_priority().filter(machine => condition.is_outlined(station, machine))
  for at, machine in machines {
    slots = choice.slots + stock.needs_of(:machine(machine))
    match search.quickest(stock, slots, patience) {
      :found(fitting) => {
        choice.running.push(machine)
        (choice.slots, choice.fitting) = (slots, fitting)
      }
      :impossible => {}
      // To go on might strip this machine for a lesser one, when it could have run.
      :gave_up => return Choice { ..choice, undecided: machines[at..] }
    }
  }

  choice
}
