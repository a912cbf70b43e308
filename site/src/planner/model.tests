// Compares plans for small random stations with a model that tries every arrangement of the parts.
// The model reads only the station's records, and shares no code with the planner or the rules.
import random
import ../rules/condition
import ../rules/helpers { interchange, protect, station_of }
import ../rules/layout { Holder, MachineId, PartId, Place, Slot }
import ../rules/station { Machine, Station }
import ./outlook { outlook_for }
import ./plan { Plan }

// The types that a position may be for, by its depth. A pump may also be directly in a machine.
const kinds_by_depth: List<List<Text>> = [["E1", "E2", "P1"], ["P1", "P2", "P3"], ["Seal"]]

pub fn random_outline(edit rng: random.Rng, depth: Int, most: Int) -> Text {
  var text = ""
  for _ in 0..rng.below(most + 1) {
    kinds = kinds_by_depth[depth]
    state = ["failed", "missing", "", "", "", "", "", ""][rng.below(8)]
    need = if rng.below(7) == 0 { "optional" } else { "" }
    text.add(
      "{"  ".repeat(depth)}{kinds[rng.below(kinds.size)]} ({1 + rng.below(60)} min, {state}, {need})\n"
    )
    if state != "missing" and depth < 2 { text.add(random_outline(edit rng, depth + 1, 2 - depth)) }
  }

  text
}

// `width` is the most positions that a machine has directly.
pub fn random_station(seed: u32, width: Int = 2) -> Station {
  var rng = random.new(seed)
  outlines = List.filled_by(4, _ => random_outline(edit rng, 0, width))
  every_kind = "E1 (missing)\nE2 (missing)\nP1 (missing)\nP2 (missing)\nP3 (missing)\n"
  var built = station_of(
    [("A", outlines[0]), ("B", outlines[1]), ("C", outlines[2])],
    shelf: every_kind + outlines[3],
  )
  if rng.below(3) > 0 { interchange(edit built, "E1", ["E2"]) }
  if rng.below(3) > 0 { interchange(edit built, "P2", ["P1", "P3"]) }

  // This lets an engine hold an engine.
  if rng.below(6) == 0 { interchange(edit built, "E2", ["P3"]) }
  for number in 1..=3 {
    if rng.below(5) == 0 { protect(edit built, number) }
  }

  // Some parts are already out of place, and may not fit where they are.
  (parts, slots) = (built.parts.keys(), built.positions.keys())
  for _ in 0..(if parts.is_empty() or slots.is_empty() { 0 } else { rng.below(3) }) {
    (part, to) = (parts[rng.below(parts.size)], Place.fitted(slots[rng.below(slots.size)]))
    if built.can_move(part, to) { built.move(part, to) }
  }

  built
}

pub fn required(built: Station, holder: Holder) -> List<Slot> {
  built.positions.filter((slot, position) => slot.holder == holder and position.is_required).keys()
}

pub fn is_good(built: Station, part: PartId, slot: Slot) -> Bool {
  (has, wants) = (built.parts[part].kind, built.positions[slot].kind)
  not built.parts[part].is_failed
    and (has == wants
      or built.interchanges.any(pair => pair == (has, wants) or pair == (wants, has)))
}

pub fn is_complete(built: Station, holder: Holder) -> Bool {
  required(built, holder).all(
    slot => built.now.spots.any(
      (part, spot) => spot.place == :fitted(slot)
        and is_good(built, part, slot)
        and is_complete(built, :part(part))
    )
  )
}

// The rule that's proved goes outward from each position, and this model goes inward.
test "a machine counts as working just when the model finds it complete" {
  var working = 0
  for seed in 0..1500 {
    built = random_station(u32(seed), width: 3)
    for machine, _ in built.machines {
      holder = Holder.machine(machine)
      works = not required(built, holder).is_empty() and is_complete(built, holder)
      expect condition.is_working(built, machine) == works
      working += Int(works)
    }
  }

  expect working > 500
}

pub fn is_guarded(built: Station, part: PartId) -> Bool {
  built.now.spots[part].site is :machine(machine) and built.machines[machine].is_protected
}

// The time to reach an arrangement. It's none if that would move a protected machine's part, or
// leave one that's in `fixed` anywhere else.
fn minutes_for(built: Station, chosen: [(Slot, PartId)], fixed: Map<PartId, Place>) -> Int? {
  var total = 0
  for part, spot in built.now.spots {
    is_pushed_out = chosen.any(((slot, _)) => spot.place == :fitted(slot))
    place = chosen.first_where(pair => pair.1 == part).map(pair => Place.fitted(pair.0))
      else (if is_pushed_out { Place.shelf } else { spot.place })
    if fixed.get(part) is some(due) and place != due { return none }
    if place == spot.place { continue }
    if is_guarded(built, part) { return none }
    minutes = built.kinds[built.parts[part].kind].minutes
    if spot.place != :shelf { total += minutes }
    if place != :shelf { total += minutes }
  }

  total
}

pub fn least_minutes(
  built: Station,
  open: [Slot],
  chosen: [(Slot, PartId)],
  fixed: Map<PartId, Place> = Map(),
) -> Int? {
  slot = open.first() else return minutes_for(built, chosen, fixed)
  built.parts.keys()
    .filter(part => is_good(built, part, slot) and chosen.all(pair => pair.1 != part))
    .filter_map(
      part => least_minutes(
        built,
        open[1..] + required(built, :part(part)),
        chosen + [(slot, part)],
        fixed: fixed,
      )
    )
    .min()
}

// The machines that should run, with the most important first, and the least time that takes.
fn best_for(built: Station, order: [MachineId]) -> (List<MachineId>, Int) {
  var running = List<MachineId>(), slots = List<Slot>(), minutes = 0
  for machine in order {
    own = required(built, :machine(machine))
    if own.is_empty() { continue }
    minutes = least_minutes(built, slots + own, []) else continue
    running.push(machine)
    slots.extend(own)
  }

  (running, minutes)
}

// `order` is the priorities as they were given, so the model doesn't depend on how they're kept.
fn checked_plan(built: Station, order: [MachineId]) -> Plan {
  (running, minutes) = best_for(built, order)
  made = plan.plan_for(built)
  expect made.is_quickest and made.undecided.is_empty() and not made.is_withheld
  expect made.minutes() == minutes
  expect made.jobs.map(job => job.machine)
    == running.filter(machine => made.jobs.any(job => job.machine == machine))

  // After each job, its machine runs, and so do all the more important ones that can.
  var state = copy built
  for job in made.jobs {
    for step in job.steps {
      expect step.swap.before == state and not is_guarded(state, step.swap.part)
      state.move(step.swap.part, step.swap.to)
    }

    at = running.find(job.machine) else panic("only a machine that can run has a job")
    expect running[..at + 1].all(machine => is_complete(state, :machine(machine)))
  }

  expect state == made.after and running.all(machine => is_complete(state, :machine(machine)))
  for part, spot in built.now.spots {
    if is_guarded(built, part) { expect state.now.spots[part] == spot }
  }

  // Each machine's card says whether it will run, and if not, whether its protection is to blame.
  for at, machine in order {
    outlook = outlook_for(built, made, machine)
    expect (outlook is :keeps_running | :repaired(_)) == running.has(machine)
    if running.has(machine) { continue }

    var lifted = copy built
    lifted.set_machine(machine, Machine { ..built.machines[machine], is_protected: false })
    ahead = order[..at].filter(other => running.has(other))
    could_run = lifted != built and best_for(lifted, ahead + [machine]).0.has(machine)
    expect (outlook is :blocked(_)) == could_run
  }

  made
}

const orders: List<List<MachineId>> = [
  [1, 2, 3],
  [1, 3, 2],
  [2, 1, 3],
  [2, 3, 1],
  [3, 1, 2],
  [3, 2, 1],
].map(numbers => numbers.map(number => MachineId(number)))

// The model would take too long with more.
pub const most_parts = 14

test "a plan runs the most important machines that can run, in the least time" {
  set_time_limit(120s)
  var with_work = 0, with_a_choice = 0
  for seed in 0..1500 {
    var built = random_station(u32(seed))
    if built.parts.size > most_parts { continue }
    as_added = checked_plan(built, orders[0])
    if not as_added.jobs.is_empty() { with_work += 1 }

    var does_order_matter = false
    for order in orders[1..] {
      built.set_priorities(order)
      if checked_plan(built, order).minutes() != as_added.minutes() { does_order_matter = true }
    }

    if does_order_matter { with_a_choice += 1 }
  }

  // Most random stations could be trivial, and then this would show little.
  expect with_work > 250 and with_a_choice > 100
}

fn running_after(made: Plan) -> List<MachineId> {
  made.after.machines.keys().filter(machine => is_complete(made.after, :machine(machine)))
}

// Follows a plan to its end, pressing any Done that's enabled. The page plans afresh after each,
// which must not cost a machine, or waste any of the work so far. It returns how many were pressed
// out of turn.
fn follow_plan(start: Station, seed: Int, plan_for: fn(Station) -> Plan) -> Int {
  var rng = random.new(seed), built = copy start, made = plan_for(start), out_of_turn = 0
  expect not made.is_withheld
  while made.steps().first() is some(first) {
    expect first.swap.ready_in(built) is not none
    pressed = rng.choice(made.steps().filter(step => step.swap.ready_in(built) is not none))
      else panic("the first is ready")
    if pressed != first { out_of_turn += 1 }
    built = (pressed.swap.ready_in(built) else panic("it's ready")).after

    next = plan_for(built)
    expect not next.is_withheld
    expect running_after(next) == running_after(made)
    expect next.minutes() == made.minutes() - pressed.minutes
    made = next
  }

  expect made.after == built
  out_of_turn
}

test "a plan that's worked out again after each Done is still the best, and loses no time" {
  set_time_limit(120s)
  var out_of_turn = 0
  for seed in 0..1500 {
    var built = random_station(u32(seed))
    if built.parts.size > most_parts { continue }
    order = orders[seed % orders.size]
    built.set_priorities(order)
    out_of_turn += follow_plan(built, seed, now => checked_plan(now, order))
  }

  expect out_of_turn > 100
}

test "planning again after each Done loses nothing on stations too large for the model either" {
  set_time_limit(120s)
  var out_of_turn = 0
  for seed in 0..600 {
    var built = random_station(u32(seed), width: 4)
    built.set_priorities(orders[seed % orders.size])
    out_of_turn += follow_plan(built, seed, now => plan.plan_for(now))
  }

  expect out_of_turn > 100
}

test "no plan is withheld, however early the search is cut short" {
  set_time_limit(120s)
  var cut_short = 0
  for seed in 0..1500 {
    var built = random_station(u32(seed), width: 4)
    built.set_priorities(orders[seed % orders.size])
    made = plan.plan_for(built, patience: 1 + seed / 6 % 8)
    expect not made.is_withheld
    if not made.is_quickest and not made.jobs.is_empty() { cut_short += 1 }
  }

  expect cut_short > 50
}
