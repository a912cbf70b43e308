// The list for putting everything back, and the order for the supply ship.
import fields
import icons { Icon }
import extra/data_table { Table, TableRow, column }
import ../forms/forms
import ../planner/homecoming { Errand, Forecast }
import ../records
import ../rules/layout { MachineId }
import ../words
import ./carrying
import ./route { Route }

pub view SpringList() {
  errands = homecoming.errands(records.current)
  forecast = homecoming.forecast(records.current)

  <div class="sheet">
    <header>
      <hgroup>
        <h2>"Putting everything back"</h2>
        <p class="summary">
          if errands.is_empty() {
            "Every part is where it belongs. Whatever you borrow will be listed here."
          } else {
            "{errands.size.with_noun("move", "moves")}, {words.duration(errands.sum(errand => errand.minutes()))} of work"
          }
        </p>
      </hgroup>
      <div class="row">
        if not homecoming.shortages(records.current).is_empty() {
          <button on.click={forms.open(:delivery)}>
            <Icon name={icons.ship}/>"The ship has come"
          </button>
        }
        <button on.click={Window.print()}><Icon name={icons.printer}/>"Print"</button>
      </div>
    </header>
    if not errands.is_empty() { <Outcome forecast={forecast}/> }
    <ol tabindex="-1">
      for at, errand in errands {
        <ErrandCard errand={errand} number={at + 1} stopping={forecast.stopping}/>
      }
    </ol>
  </div>
  <Order/>
}

fn names_of(machines: [MachineId]) -> Text {
  words.listed(machines.map(machine => records.current.machines[machine].name))
}

view Outcome(forecast: Forecast) {
  <p class="forecast">
    <strong>
      "{forecast.running.size} of {records.current.machines.size} will run after these moves."
    </strong>
    if not forecast.down.is_empty() { " {names_of(forecast.down)} won't." }
  </p>
  if not forecast.stopping.is_empty() {
    verb = if forecast.stopping.size == 1 { "runs" } else { "run" }
    <p class="alert warning">
      "{names_of(forecast.stopping)} {verb} now, and won't after these moves."
    </p>
  }
}

view ErrandCard(errand: Errand, number: Int, stopping: List<MachineId>) {
  (station, part) = (errand.before, errand.part)
  name = words.part_name(station, part)
  is_ready = errand.is_ready_in(records.current)
  can_stay = records.current.can_leave_in_place(part)
    and records.current.place_of(part) == station.place_of(part)

  <li class="errand">
    <span class="step-number">{number}</span>
    <div class="detail">
      <h3>{name} " " <small>{words.duration(errand.minutes())}</small></h3>
      <Route station={station} part={part} to={errand.to}/>
      if station.replaced.has(part) {
        <span class="badge">"Replaced"</span>
      } else if station.parts[part].is_failed {
        <span class="badge danger">"Failed: mend or replace it first"</span>
      }
      if station.protector(part, errand.to) is some(machine) {
        <span class="badge warning">"{station.machines[machine].name} is protected"</span>
      }
      for machine in stopping.filter(it => errand.takes_from(it)) {
        <span class="badge warning stops">
          "Takes from {station.machines[machine].name}, which will stop"
        </span>
      }
    </div>
    <div class="buttons">
      <button
        class="ghost small"
        aria-label="Leave {name} where it is"
        data-tip="Make its present place its home"
        disabled={not can_stay}
        on.click={records.change((edit it) => it.leave_in_place(part))}
      >
        "Leave it"
      </button>
      <button
        class="small"
        class.primary={number == 1}
        aria-label="Done with {name}"
        disabled={not is_ready}
        on.click={carrying.move(part, errand.to)}
      >
        "Done"
      </button>
    </div>
  </li>
}

data OrderLine { id: Int, name: Text, quantity: Int, places: Text }
OrderLine is fields.Fields

fn order_lines() -> List<OrderLine> {
  home = records.current.restored()
  homecoming.shortages(home).map((kind, places) => OrderLine {
    id: Int(kind),
    name: home.kinds[kind].name,
    quantity: places.size,
    places: places.map(place => words.path(home, place)).join("; "),
  })
}

view Order() {
  live rows = order_lines()
  live columns = [
    column("name", "Type", width: 180),
    column("quantity", "Quantity", width: 110),
    column("places", "For", cell_class: "wrap"),
  ]
  live table =
    data_table.table(@rows, row => "{row.id}", @columns, default_sort: "name", is_paged: false)

  <div class="sheet">
    <hgroup>
      <h2>"To order from the ship"</h2>
      <p>
        "What will be failed, missing or of the wrong type once every part is home, and hasn't been replaced."
      </p>
    </hgroup>
    <Table table={@table} label="Parts to order" empty="Nothing needs ordering.">
      // The table's own body has only the rows in view, and those are all that Print would get.
      view body() {
        for index, row in @table.page key row.id {
          <TableRow table={@table} index={index} row={row}/>
        }
      }
    </Table>
  </div>
}
