// One machine on the board.
import icons { Icon }
import ../forms/forms
import ../lines
import ../planner/outlook { Outlook }
import ../records
import ../rules/condition
import ../rules/layout { MachineId }
import ../rules/station { Machine }
import ./assembly { Assembly }
import ./portrait { Portrait }

pub view MachineCard(id: MachineId) {
  station = records.current
  machine = station.machines.get(id) else return
  shown = lines.inside(station, :machine(id))

  <article
    class="machine"
    style.min-width="{assembly.least_width(shown)}rem"
    aria-label={machine.name}
    data-site={Int(id)}
  >
    <Portrait shape={machine.shape} is_working={condition.is_working(station, id)}/>
    <div class="corner">
      <span class="priority">"Priority {(station.by_priority().find(id) else 0) + 1}"</span>
      <ProtectButton id={id} machine={machine}/>
    </div>
    <header>
      <h2>{machine.name}</h2>
      <button
        class="rename ghost icon small"
        aria-label="Edit {machine.name}"
        data-tip="Rename or remove"
        on.click={forms.open(:machine(id))}
      >
        <Icon name={icons.pencil}/>
      </button>
      <Condition id={id}/>
      <p class="outlook">{outlook_text(records.outlooks[id])}</p>
    </header>
    <Assembly label="Parts of {machine.name}" shown={shown}/>
    <button
      class="add ghost small"
      aria-label="Add a position to {machine.name}"
      on.click={forms.open(:new_position(:machine(id)))}
    >
      <Icon name={icons.plus}/>"Add a position"
    </button>
  </article>
}

view ProtectButton(id: MachineId, machine: Machine) {
  fn toggle() {
    changed = Machine { ..machine, is_protected: not machine.is_protected }
    records.change((edit station) => station.set_machine(id, changed))
  }

  <button
    class="protect plain"
    aria-label="Protect {machine.name}"
    aria-pressed={machine.is_protected}
    data-tip={
      if machine.is_protected {
        "The plan takes nothing from it"
      } else {
        "Stop the plan from taking its parts"
      }
    }
    on.click={toggle()}
  >
    if machine.is_protected {
      <Icon name={icons.lock}/><span>"Protected"</span>
    } else {
      <Icon name={icons.lock_open}/>
    }
  </button>
}

view Condition(id: MachineId) {
  station = records.current

  if condition.is_working(station, id) {
    <p class="status success">"Running"</p>
  } else if condition.is_outlined(station, id) {
    <p class="status danger">
      "Down, {condition.faults(station, :machine(id)).size.with_noun("fault", "faults")}"
    </p>
  } else {
    <p class="status">"No required positions"</p>
  }
}

fn outlook_text(outlook: Outlook) -> Text {
  match outlook {
    :not_outlined => "Add what it needs to run"
    :keeps_running => "Keeps running"
    :repaired(swaps) => "Runs after {swaps.with_noun("swap", "swaps")}"
    :sacrificed => "Stops, to lend its parts"
    :blocked(_) => "Held up by its protection"
    :perhaps_blocked => "Can't run while protected"
    :short_of(_) => "Waits for the ship"
    :unsettled(_, true) => "Stops, to lend its parts. Not settled by the plan"
    :unsettled(_, false) | :withheld => "Not settled by the plan"
  }
}
