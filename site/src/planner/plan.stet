// Decides which machines can run, in order of priority, and lists the swaps that it takes.
import ../rules/condition
import ../rules/layout { MachineId, Slot }
import ../rules/reserve { respects_reserves, spares_unsettled }
import ../rules/station { Station }
import ../rules/swap { Swap, follow_on, keeps_protected }
import ./reasons { Baseline, Reason }
import ./rehearsal { Rehearsal }
import ./search { Fitting }
import ./stock { Stock }

pub data Step { swap: Swap, minutes: Int, reason: Reason? }

// The steps that get one machine running.
pub data Job { key machine: MachineId, steps: List<Step> }

// Other files can only get a Plan from `plan_for`, so these hold whatever the search does.
pub type Plan {
  before: ProofOnly<Station>,
  pub readonly jobs: List<Job>,
  pub readonly after: Station,
  // The machines that aren't settled. Those that are held back can't run without what's kept for a
  // more important one, and the search gave up on the rest.
  pub readonly unsettled: List<MachineId>,
  pub readonly held_back: List<MachineId>,
  pub readonly is_quickest: Bool,
  // What the search found didn't pass its check, so no swap is proposed.
  pub readonly is_withheld: Bool = false,
}
  // The swaps lead from `before` to `after`, in the order that they're listed.
  claim follow_on(@before, swaps_of(@jobs), @after)
  // No work is proposed for a machine that would still be down.
  claim every job in @jobs { condition.works(@after, job.machine) }
  // No swap for a lesser machine moves a part that an unsettled one holds or could use.
  claim every job in @jobs {
    every step in job.steps {
      spares_unsettled(@before, @unsettled, job.machine, step.swap)
    }
  }

spec fn swaps_of(jobs: [Job]) -> [Swap] { jobs.flat_map(job => job.steps.map(step => step.swap)) }

pub fn Job.minutes(self) -> Int { @steps.sum(step => step.minutes) }
pub fn Plan.minutes(self) -> Int { @jobs.sum(job => job.minutes()) }
pub fn Plan.steps(self) -> List<Step> { @jobs.flat_map(job => job.steps) }

// The running machines' own positions, and the quickest way to fill those from this stock. Each
// machine that isn't settled ends a round, and the next has less to choose from.
data Round { stock: Stock, slots: List<Slot> = [], fitting: Fitting = Fitting {} }

data Choice {
  running: List<MachineId> = [],
  latest: Round,
  earlier: List<Round> = [],
  unsettled: List<MachineId> = [],
  held_back: List<MachineId> = [],
}

pub fn plan_for(station: Station, patience: Int = search.usual_patience) -> Plan {
  claim identical(result.before, station)

  // At no point does a part leave a machine that's protected now, and no other record changes.
  claim every job in result.jobs {
    every step in job.steps { keeps_protected(station, step.swap.after) }
  }

  claim keeps_protected(station, result.after) and result.after.has_records_of(station)

  made = plan_from(station, choose(station, patience))
  proof swap.series_keeps_protected(station, swaps_of(made.jobs), made.after)
  made
}

// If a swap is refused or moves what's kept, or a machine that was to run doesn't, the search has a
// bug.
fn plan_from(station: Station, choice: Choice) -> Plan {
  claim identical(result.before, station)

  var rehearsal = choice.rehearsal(station)
  var jobs = List<Job>()
  for machine in choice.running {
    invariant follow_on(station, swaps_of(jobs), rehearsal.station)
    invariant every job in jobs { choice.running.has(job.machine) }
    invariant every job in jobs {
      every step in job.steps {
        spares_unsettled(station, choice.unsettled, job.machine, step.swap)
      }
    }

    spec so_far = rehearsal.station
    swaps = rehearsal.repair(machine) else return withheld_plan(station)
    if swaps.is_empty() { continue }
    if not respects_reserves(station, choice.unsettled, machine, swaps) {
      return withheld_plan(station)
    }

    steps = swaps.map(swap => Step {
      swap,
      minutes: swap.before.minutes_to_move(swap.part, swap.to),
      reason: choice.reason_for(station, swap),
    })

    proof swap.series_join(station, swaps_of(jobs), so_far, swaps, rehearsal.station)
    jobs.push(Job { machine, steps })
  }

  if not choice.running.all(machine => condition.is_working(rehearsal.station, machine)) {
    return withheld_plan(station)
  }

  Plan {
    before: proof_only(station),
    jobs,
    after: rehearsal.station,
    unsettled: choice.unsettled,
    held_back: choice.held_back,
    is_quickest: choice.latest.fitting.is_quickest
      and choice.earlier.all(round => round.fitting.is_quickest),
  }
}

fn Choice.rehearsal(self, station: Station) -> Rehearsal {
  Rehearsal(station, @latest.stock, @latest.fitting, @running)
}

// The reason comes from the first round that chose the swap, since later ones may have had no
// choice.
fn Choice.reason_for(self, station: Station, swap: Swap) -> Reason? {
  :fitted(slot) = swap.to else return none
  round = @earlier.first_where(it => it.fitting.parts.get(slot) == swap.part) else @latest
  baseline = Baseline {
    station,
    stock: round.stock,
    slots: round.slots,
    minutes: round.fitting.minutes,
  }

  baseline.reason_for(swap)
}

// A panic would blank the board, and again after every reload, since the station is saved. Nor are
// the earlier jobs kept, as they may strip a machine that a later one was to mend.
fn withheld_plan(station: Station) -> Plan {
  Plan {
    before: proof_only(station),
    jobs: [],
    after: station,
    unsettled: [],
    held_back: [],
    is_quickest: true,
    is_withheld: true,
  }
}

// A machine runs if it can do so along with all the more important ones that can. Those are
// planned afresh each time, so a slower repair of theirs is accepted if it lets this one run too.
fn choose(station: Station, patience: Int) -> Choice {
  stock = Stock(station)
  var choice = Choice { latest: Round { stock } }
  for machine in station.by_priority() {
    if not condition.is_outlined(station, machine) { continue }
    slots = choice.latest.slots + stock.needs_of(:machine(machine))
    match search.quickest(choice.latest.stock, slots, patience) {
      :found(fitting) => {
        choice.running.push(machine)
        (choice.latest.slots, choice.latest.fitting) = (slots, fitting)
      }
      :gave_up => choice.mark_unsettled(station, machine)
      :impossible => {
        // It might run if nothing were kept for other machines.
        if choice.unsettled.is_empty() { continue }
        if search.quickest(stock, slots, patience) is :impossible { continue }
        choice.held_back.push(machine)
        choice.mark_unsettled(station, machine)
      }
    }
  }

  choice
}

// The machine might have run. So whatever the plan does by now with the parts that it holds or
// could use is final, and not even a more important machine's repair is changed to take more of
// them.
fn Choice.mark_unsettled(edit self, station: Station, machine: MachineId) {
  // If a swap is refused here, the plan's own check has the last word.
  var rehearsal = @rehearsal(station)
  for other in @running { _ = rehearsal.repair(other) }

  @unsettled.push(machine)
  @earlier.push(@latest)
  @latest.stock = @latest.stock.reserving(station, rehearsal.station, machine)
}
