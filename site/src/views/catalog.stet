// The types of part, with their times and what can stand in for each.
import fields
import extra/data_table { DataTable, column }
import ../forms/forms
import ../records
import ../rules/station { KindId, Station }
import ../words

data KindRow { id: Int, name: Text, minutes: Int, stand_ins: Text, sound: Int, failed: Int }
KindRow is fields.Fields

fn row_for(station: Station, kind: KindId) -> KindRow {
  parts = station.parts.values().filter(part => part.kind == kind)
  KindRow {
    id: Int(kind),
    name: station.kinds[kind].name,
    minutes: station.kinds[kind].minutes,
    stand_ins: station.stand_ins(kind).map(other => station.kinds[other].name).join(", "),
    sound: parts.count(part => not part.is_failed),
    failed: parts.count(part => part.is_failed),
  }
}

pub view Catalog() {
  live rows = records.current.kinds.keys().map(kind => row_for(records.current, kind))
  live columns = [
    column("name", "Type"),
    column("stand_ins", "Interchangeable with", cell_class: "wrap"),
    column("minutes", "Time to remove"),
    column("sound", "Sound"),
    column("failed", "Failed"),
  ]
  live table =
    data_table.table(@rows, row => "{row.id}", @columns, default_sort: "name", is_paged: false)

  <div class="sheet">
    <hgroup>
      <h2>"Part types"</h2>
      <p>
        "Choose a type to change its time, or what can stand in for it. Fitting a part is taken to be as slow as removing it. "
        "A match works both ways, but isn't passed along: record each pair that you've checked."
      </p>
    </hgroup>
    <DataTable
      table={@table}
      label="Part types"
      empty="Types appear here as you outline your machines."
    >
      view cell(row, field) {
        match field {
          "name" => <button class="link row-link" on.click={forms.open(:kind(KindId(row.id)))}>
            {row.name}
          </button>
          "minutes" => "{words.duration(row.minutes)}"
          else => "{@table.cell_text(row, field)}"
        }
      }
    </DataTable>
  </div>
}
