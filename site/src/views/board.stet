// The machines side by side, and the shelf below them.
import icons { Icon }
import extra/sortable { Sortable }
import ../forms/forms
import ../records
import ../rules/layout { MachineId }
import ../rules/station { Station }
import ./carrying
import ./file_menu
import ./legend { Legend }
import ./machine_card { MachineCard }
import ./portrait { Portrait }
import ./shelf { Shelf }
import ./spotlight

pub view Board() {
  <div class="board" on.touchmove={if carrying.drag.is_lifted { event.prevent_default() }}>
    if records.current.machines.is_empty() {
      <NoMachines/>
    } else {
      <Guide/>
      <div class="yard"><Machines/></div>
    }
    <Shelf/>
    <Legend/>
    <spotlight.Arrow/>
    <carrying.Load/>
  </div>
}

view Guide() {
  <header class="guide">
    <p>
      if records.is_example { <strong>"An example, at midwinter. "</strong> }
      "Drag a part to move it, or click it to mark it as failed. Machines on the left come first."
    </p>
    if records.is_example {
      <button class="small" on.click={file_menu.switch_to(Station(), "an empty station")}>
        "Start your own"
      </button>
    }
    <button class="small" on.click={forms.open(:new_machine)}>
      <Icon name={icons.plus}/>"Add a machine"
    </button>
  </header>
}

view NoMachines() {
  <div class="empty">
    <div class="picture"><Portrait shape={:vehicle} is_working={false}/></div>
    <h2>"No machines yet"</h2>
    <p>"Add each one that's broken, and any that could lend its parts."</p>
    <button class="primary" on.click={forms.open(:new_machine)}>
      <Icon name={icons.plus}/>"Add a machine"
    </button>
  </div>
}

view Machines() {
  <Sortable
    class="machines"
    label="Machines, with the most important first"
    items={records.current.by_priority().map(id => (id, records.current.machines[id].name))}
    id={machine => machine.0}
    name={machine => machine.1}
    flow={:across}
    by_handle_only
    on.move={reorder(value)}
  >
    view row(machine) { <MachineCard id={machine.0}/> }
  </Sortable>
}

fn reorder(move: sortable.Move<MachineId>) {
  var order = records.current.by_priority()
  move.apply(edit order, id => id)
  records.change((edit station) => station.set_priorities(order))
}
