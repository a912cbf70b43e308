// The proposed swaps, machine by machine, and what has to wait for the ship.
import ../planner/outlook { Outlook }
import ../planner/plan { Job, Step }
import ../planner/reasons { Reason }
import ../records
import ../rules/condition
import ../rules/layout { PartId, Slot }
import ../rules/station { Station }
import ../words
import ./route { Route }
import ./spotlight

pub view PlanPanel() {
  jobs = records.plan.jobs

  <aside class="plan" aria-label="Plan" tabindex="0">
    <p class="eyebrow">"The plan"</p>
    <Summary/>
    for at, job in jobs {
      <JobSteps job={job} first_number={jobs[..at].sum(earlier => earlier.steps.size) + 1}/>
    }
    <Stranded/>
  </aside>
}

view Summary() {
  (made, total) = (records.plan, records.current.machines.size)
  running = records.running_count(made.after)

  <header>
    if total == 0 {
      <h2>"Nothing to plan yet"</h2>
      <p>"Add a machine and mark what has failed. The swaps will appear here."</p>
    } else if made.jobs.is_empty() {
      <h2>"{running} of {total} running"</h2>
      <p>
        if running == total {
          "Nothing needs borrowing."
        } else if made.unsettled.is_empty() and not made.is_withheld {
          "No more can run, as priorities and protection stand."
        } else {
          "No swaps were found."
        }
      </p>
    } else {
      <h2>"{running} of {total} can run"</h2>
      <p>
        "{made.steps().size.with_noun("swap", "swaps")}, {words.duration(made.minutes())} of work"
      </p>
    }
    if not made.is_quickest {
      <p>"There were too many ways to try them all, so a quicker one may exist."</p>
    }
  </header>
}

view JobSteps(job: Job, first_number: Int) {
  machine = records.current.machines.get(job.machine) else return

  <section class="job">
    <h3>{machine.name} " " <small>{words.duration(job.minutes())}</small></h3>
    <ol>
      for at, step in job.steps key (step.swap.part, step.swap.to) {
        <StepCard step={step} number={first_number + at}/>
      }
    </ol>
  </section>
}

view StepCard(step: Step, number: Int) {
  swap = step.swap
  name = words.part_name(swap.before, swap.part)
  is_ready = swap.ready_in(records.current) is not none

  <li
    class="step"
    on.pointerenter={spotlight.show(swap.part, swap.to)}
    on.focusin={spotlight.show(swap.part, swap.to)}
    on.pointerleave={spotlight.hide()}
    on.focusout={spotlight.hide()}
  >
    <span class="step-number">{number}</span>
    <h4>{name} " " <small>{words.duration(step.minutes)}</small></h4>
    <button
      class="small"
      class.primary={number == 1}
      aria-label="Done with swap {number}"
      disabled={not is_ready}
      data-tip={if not is_ready { "An earlier swap comes first." }}
      on.click={
        spotlight.hide()
        records.make_swap(swap)
      }
    >
      "Done"
    </button>
    <div class="detail">
      <Route station={swap.before} part={swap.part} to={swap.to}/>
      if step.reason is some(reason) { <Why station={swap.before} reason={reason}/> }
      if swap.to == :shelf {
        <p class="why">"It has to come out before its module goes into a protected machine."</p>
      } else if condition.has_unrecorded_pieces(swap.before, swap.part) {
        <p class="why caution">
          <strong>"Its pieces aren't recorded, "</strong>"and should be checked first."
        </p>
      }
    </div>
  </li>
}

view Why(station: Station, reason: Reason) {
  <p class="why">
    match reason {
      :whole_module(otherwise) => {
        <strong>"Whole module. "</strong>
        if otherwise is :slower(minutes) {
          "Mending the old one would take " <Extra minutes={minutes}/>
        } else {
          "The pieces to mend the old one can't be spared."
        }
      }
      :small_piece(module, otherwise) => {
        whole = station.kind_of(module).name
        <strong>"Small piece. "</strong>
        if otherwise is :slower(minutes) {
          "Changing the whole {whole} would take " <Extra minutes={minutes}/>
        } else {
          "No whole {whole} can be spared."
        }
      }
    }
  </p>
}

view Extra(minutes: Int) {
  <span class="extra">
    if minutes == 0 { "just as long." } else { "{words.duration(minutes)} more." }
  </span>
}

view Stranded() {
  station = records.current
  stranded =
    station.by_priority().filter_map(id => { (id, try explain(station, records.outlooks[id])) })

  if stranded.is_empty() { return }

  <section class="stranded">
    <h3>"Left down"</h3>
    <ul>
      for (id, why) in stranded key id {
        <li><strong>{station.machines[id].name}</strong> " " <span>{why}</span></li>
      }
    </ul>
  </section>
}

// Why a machine won't be running, or none if it will.
fn explain(station: Station, outlook: Outlook) -> Text? {
  match outlook {
    :not_outlined | :keeps_running | :repaired(_) => none
    :sacrificed => why_it_stops
    :blocked(none) => "It's protected, and could run if it weren't. The search couldn't tell which parts have to come out."
    :blocked(some(parts)) => "It's protected, so no swap takes out its {numbered(station, parts)}. Move that to the shelf yourself, or lift the protection."
    :perhaps_blocked =>
      "It can't run while it's protected. The search couldn't tell whether lifting that would help."
    :short_of([]) => "There aren't enough sound parts to mend all of it."
    :short_of(slots) => "Nothing can be spared for its {names(station, slots)}."
    :unsettled(is_held_back, true) => "{why_it_stops} {why_unsettled(is_held_back)}"
    :unsettled(is_held_back, false) => why_unsettled(is_held_back)
    :withheld => "The plan failed its own check, which is a fault in this page. You can still move parts by hand."
  }
}

const why_it_stops = "It runs now, but a more important machine needs its parts."

table why_unsettled(is_held_back: Bool) -> Str {
  true  => "It's not settled, since it can't run without moving parts that are kept for a more important machine which isn't settled."
  false => "There were too many ways to try, so the search stopped before settling this one."
}

fn names(station: Station, slots: [Slot]) -> Text {
  words.listed(slots.map(slot => station.positions[slot].name))
}

// Each of these fitted parts as its row shows it, by its position and its number.
fn numbered(station: Station, parts: [PartId]) -> Text {
  words.listed(parts.map(part => {
    :fitted(slot) = station.place_of(part) else panic("it's in a machine")
    "{station.positions[slot].name} {words.tag(part)}"
  }))
}
