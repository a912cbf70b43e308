// Adds a position to a machine or a part, or changes one.
import ../records
import ../rules/kind_names
import ../rules/layout { Holder, Slot }
import ../rules/naming
import ../rules/station { Name, Part, Position }
import ../words
import ./forms { Frame, merged, merged_as }
import ./kind_field { KindEntry, KindField }

table Holding | label: Str {
  sound       | "A sound part"
  failed      | "A failed part"
  nothing     | "Nothing"
}

pub view PositionForm(holder: Holder, slot: Slot?) {
  live saved = records.current.positions.get(try slot)

  var name: Text = @saved?.name else ""
  var entry = KindEntry { name: @saved.map(it => records.current.kinds[it.kind].name) else "" }
  var is_required = @saved?.is_required else true
  var holding = Holding.sound
  var at_opening = (@name, @entry.name, @is_required)

  live valid_name = Name.of(naming.tidy(@name))
  live valid_kind = @entry.read(records.current, usual_name: @name)

  fn save() {
    (some(title), some(entered)) = (@valid_name, @valid_kind) else return
    records.change((edit station) => {
      if slot is some(existing) {
        (first_name, kind_name, was_required) = @at_opening
        now = station.positions[existing]
        position = Position {
          name: merged_as(first_name, @name, now.name, () => title),
          kind: merged_as(
            kind_name,
            @entry.name,
            now.kind,
            () => kind_names.find_or_add(edit station, entered),
          ),
          is_required: merged(was_required, @is_required, now.is_required),
        }

        return station.set_position(existing, position)
      }

      kind = kind_names.find_or_add(edit station, entered)
      added =
        station.add_position(holder, Position { name: title, kind, is_required: @is_required })
      if @holding != :nothing {
        _ = station.add_part(Part { kind, is_failed: @holding == :failed }, :fitted(added))
      }
    })
  }

  <Frame
    title={if slot is none { "Add a position" } else { "Edit the position" }}
    detail="In {words.holder_path(records.current, holder)}"
    accept={if slot is none { "Add" } else { "Save" }}
    is_valid={@valid_name is not none and @valid_kind is not none}
    on.submit={save()}
  >
    <label>"Name" <input autofocus placeholder="Such as Left track" value={edit @name}/></label>
    <KindField entry={edit @entry} usual_name={@name}/>
    if slot is none {
      <label>
        "It now holds"
        <select value={edit @holding}>
          for choice in Holding.all { <option value={choice.name}>{choice.label}</option> }
        </select>
      </label>
    }
    <label><input type="checkbox" checked={edit @is_required}/>"Required for running"</label>
  </Frame>
}
