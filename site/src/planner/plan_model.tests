// Compares plans for small random stations with the model.
import random
import ../rules/helpers { with_protection_lifted }
import ../rules/layout { MachineId }
import ../rules/station { Station }
import ./model { best_for, is_complete, is_guarded, most_parts }
import ./outlook { outlook_for }
import ./plan { Plan }
import ./random_stations { random_station }

// `order` is the priorities as they were given, so the model doesn't depend on how they're kept.
fn checked_plan(built: Station, order: [MachineId]) -> Plan {
  (running, minutes) = best_for(built, order)
  made = plan.plan_for(built)
  expect made.is_quickest and made.unsettled.is_empty() and not made.is_withheld
  expect made.minutes() == minutes
  expect made.jobs.map(job => job.machine)
    == running.filter(machine => made.jobs.any(job => job.machine == machine))

  // After each job, its machine runs, and so do all the more important ones that can.
  var state = copy built
  for job in made.jobs {
    for step in job.steps {
      expect step.swap.before == state and not is_guarded(state, step.swap.part)
      state.move(step.swap.part, step.swap.to)
    }

    at = running.find(job.machine) else panic("only a machine that can run has a job")
    expect running[..at + 1].all(machine => is_complete(state, :machine(machine)))
  }

  expect state == made.after and running.all(machine => is_complete(state, :machine(machine)))
  for part, spot in built.now.spots {
    if is_guarded(built, part) { expect state.now.spots[part] == spot }
  }

  // Each machine's card says whether it will run, and if not, whether its protection is to blame.
  for at, machine in order {
    outlook = outlook_for(built, made, machine)
    expect (outlook is :keeps_running | :repaired(_)) == running.has(machine)
    if running.has(machine) { continue }

    lifted = with_protection_lifted(built, machine)
    ahead = order[..at].filter(other => running.has(other))
    could_run = lifted != built and best_for(lifted, ahead + [machine]).0.has(machine)
    expect (outlook is :blocked(_)) == could_run
  }

  made
}

const orders: List<List<MachineId>> = [
  [1, 2, 3],
  [1, 3, 2],
  [2, 1, 3],
  [2, 3, 1],
  [3, 1, 2],
  [3, 2, 1],
].map(numbers => numbers.map(number => MachineId(number)))

test "a plan runs the most important machines that can run, in the least time" {
  set_time_limit(120s)
  var with_work = 0, with_a_choice = 0
  for seed in 0..1500 {
    var built = random_station(u32(seed))
    if built.parts.size > most_parts { continue }
    as_added = checked_plan(built, orders[0])
    if not as_added.jobs.is_empty() { with_work += 1 }

    var does_order_matter = false
    for order in orders[1..] {
      built.set_priorities(order)
      if checked_plan(built, order).minutes() != as_added.minutes() { does_order_matter = true }
    }

    if does_order_matter { with_a_choice += 1 }
  }

  // Most random stations could be trivial, and then this would show little.
  expect with_work > 250 and with_a_choice > 100
}

fn running_after(made: Plan) -> List<MachineId> {
  made.after.machines.keys().filter(machine => is_complete(made.after, :machine(machine)))
}

// Follows a plan to its end, pressing any Done that's enabled. The page plans afresh after each,
// which must not cost a machine, or waste any of the work so far. It returns how many were pressed
// out of turn.
fn follow_plan(start: Station, seed: Int, plan_for: fn(Station) -> Plan) -> Int {
  var rng = random.new(seed), built = copy start, made = plan_for(start), out_of_turn = 0
  expect not made.is_withheld
  while made.steps().first() is some(first) {
    expect first.swap.ready_in(built) is not none
    pressed = rng.choice(made.steps().filter(step => step.swap.ready_in(built) is not none))
      else panic("the first is ready")
    if pressed != first { out_of_turn += 1 }
    built = (pressed.swap.ready_in(built) else panic("it's ready")).after

    next = plan_for(built)
    expect not next.is_withheld
    expect running_after(next) == running_after(made)
    expect next.minutes() == made.minutes() - pressed.minutes
    made = next
  }

  expect made.after == built
  out_of_turn
}

test "a plan that's worked out again after each Done is still the best, and loses no time" {
  set_time_limit(120s)
  var out_of_turn = 0
  for seed in 0..1500 {
    var built = random_station(u32(seed))
    if built.parts.size > most_parts { continue }
    order = orders[seed % orders.size]
    built.set_priorities(order)
    out_of_turn += follow_plan(built, seed, now => checked_plan(now, order))
  }

  expect out_of_turn > 100
}

test "planning again after each Done loses nothing on stations too large for the model either" {
  set_time_limit(120s)
  var out_of_turn = 0
  for seed in 0..600 {
    var built = random_station(u32(seed), width: 4)
    built.set_priorities(orders[seed % orders.size])
    out_of_turn += follow_plan(built, seed, now => plan.plan_for(now))
  }

  expect out_of_turn > 100
}

test "no plan is withheld, however early the search is cut short" {
  set_time_limit(120s)
  var cut_short = 0
  for seed in 0..1500 {
    var built = random_station(u32(seed), width: 4)
    built.set_priorities(orders[seed % orders.size])
    made = plan.plan_for(built, patience: 1 + seed / 6 % 8)
    expect not made.is_withheld
    if not made.is_quickest and not made.jobs.is_empty() { cut_short += 1 }
  }

  expect cut_short > 50
}
