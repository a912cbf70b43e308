// The machines side by side, and the shelf below them.
import icons { Icon }
import extra/sortable { Sortable }
import ../forms/forms
import ../lines
import ../records
import ../rules/layout { MachineId, Place }
import ../rules/station { Station }
import ../words
import ./assembly { Assembly }
import ./carrying
import ./file_menu
import ./machine_card { MachineCard }
import ./spotlight

pub view Board() {
  <div class="board" on.touchmove={if carrying.drag.is_lifted { event.prevent_default() }}>
    <header class="guide">
      <p>
        "Drag a part to move it, with everything inside. Click one to mark it as failed. Machines on the left come first."
      </p>
      if records.is_example {
        <button class="ghost small" on.click={file_menu.switch_to(Station(), "an empty station")}>
          "Start your own"
        </button>
      }
      <button class="small" on.click={forms.open(:new_machine)}>
        <Icon name={icons.plus}/>"Add a machine"
      </button>
    </header>
    <div class="yard">
      if records.current.machines.is_empty() {
        <div class="empty">
          <h2>"No machines yet"</h2>
          <p>"Add each one that's broken, and any that could lend its parts."</p>
        </div>
      }
      <Sortable
        class="machines"
        label="Machines, with the most important first"
        items={records.current.by_priority().map(id => (id, records.current.machines[id].name))}
        id={machine => machine.0}
        name={machine => machine.1}
        flow={:across}
        by_handle_only
        on.move={reorder(value)}
      >
        view row(machine) { <MachineCard id={machine.0}/> }
      </Sortable>
    </div>
    <Shelf/>
    <spotlight.Arrow/>
    <carrying.Load/>
  </div>
}

fn reorder(move: sortable.Move<MachineId>) {
  var order = records.current.by_priority()
  move.apply(edit order, id => id)
  records.change((edit station) => station.set_priorities(order))
}

view Shelf() {
  station = records.current

  <section
    class="shelf"
    class.landing={carrying.landing == Place.shelf}
    aria-label="Shelf"
    data-site="shelf"
  >
    <header>
      <h2>"Shelf"</h2>
      <p>
        if station.shelf().is_empty() { "Nothing here yet. " }
        "Spares, and whatever has come out of a machine."
      </p>
      <button class="ghost small" on.click={forms.open(:new_part(:shelf))}>
        <Icon name={icons.plus}/>"Add a spare"
      </button>
    </header>
    <ul>
      for part in station.shelf() {
        <li>
          <Assembly label={words.part_name(station, part)} shown={lines.of_loose(station, part)}/>
        </li>
      }
    </ul>
  </section>
}
