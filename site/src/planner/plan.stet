// Decides which machines can run, in order of priority, and lists the swaps that it takes.
import ../rules/condition
import ../rules/layout { MachineId, Slot }
import ../rules/station { Station }
import ../rules/swap { Swap }
import ./reasons { Baseline, Reason }
import ./rehearsal { Rehearsal }
import ./search { Fitting }
import ./stock { Stock }

pub data Step { swap: Swap, minutes: Int, reason: Reason? }

// The steps that get one machine running.
pub data Job { key machine: MachineId, steps: List<Step> }

pub data Plan {
  jobs: List<Job>,
  after: Station,
  // If the search gave up on a machine, this has that one and all that matter less.
  undecided: List<MachineId>,
  is_quickest: Bool,
}

pub fn Job.minutes(self) -> Int { @steps.sum(step => step.minutes) }
pub fn Plan.minutes(self) -> Int { @jobs.sum(job => job.minutes()) }
pub fn Plan.steps(self) -> List<Step> { @jobs.flat_map(job => job.steps) }

// The machines that are to run, their own positions, and the quickest way to fill those.
data Choice {
  running: List<MachineId> = [],
  slots: List<Slot> = [],
  fitting: Fitting = Fitting {},
  undecided: List<MachineId> = [],
}

pub fn plan_for(station: Station, patience: Int = search.usual_patience) -> Plan {
  stock = Stock(station)
  choice = choose(station, stock, patience)
  var rehearsal = Rehearsal(station, stock, choice.fitting, choice.running)
  baseline = Baseline { station, stock, slots: choice.slots, minutes: choice.fitting.minutes }
  var jobs = List<Job>()
  for machine in choice.running {
    steps = rehearsal.repair(machine).map(swap => Step {
      swap,
      minutes: swap.before.minutes_to_move(swap.part, swap.to),
      reason: baseline.reason_for(swap),
    })

    if not steps.is_empty() { jobs.push(Job { machine, steps }) }
  }

  Plan {
    jobs,
    after: rehearsal.station,
    undecided: choice.undecided,
    is_quickest: choice.fitting.is_quickest,
  }
}

// A machine runs if it can do so along with all the more important ones that can. Those are
// planned afresh each time, so a slower repair of theirs is accepted if it lets this one run too.
fn choose(station: Station, stock: Stock, patience: Int) -> Choice {
  var choice = Choice {}
  machines = station.by_priority().filter(machine => condition.is_outlined(station, machine))
  for at, machine in machines {
    slots = choice.slots + stock.needs_of(:machine(machine))
    match search.quickest(stock, slots, patience) {
      :found(fitting) => {
        choice.running.push(machine)
        (choice.slots, choice.fitting) = (slots, fitting)
      }
      :impossible => {}
      // To go on might strip this machine for a lesser one, when it could have run.
      :gave_up => return Choice { ..choice, undecided: machines[at..] }
    }
  }

  choice
}
