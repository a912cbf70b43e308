// Records a part that's on the shelf or in an empty position, or corrects one.
import unicode
import ../records
import ../rules/kind_names
import ../rules/layout { PartId, Place }
import ../rules/new_parts
import ../rules/station { Part, Station }
import ../words
import ./forms { Frame, merged, merged_as }
import ./kind_field { KindEntry, KindField }

pub view PartForm(place: Place, id: PartId?) {
  live saved = records.current.parts.get(try id)

  var entry = KindEntry { name: likely_kind(records.current, place, id) }
  var note: Text = @saved?.note else ""
  var is_failed = @saved?.is_failed else false
  var has_pieces = true
  var at_opening = (@entry.name, @note, @is_failed)

  live valid_kind = @entry.read(records.current)
  live pattern: PartId? = if id is none {
    new_parts.pattern_for(records.current, try kind_names.find(records.current, @entry.name))
  } else {
    none
  }

  fn save() {
    entered = @valid_kind else return
    records.change((edit station) => {
      if id is some(existing) {
        (kind_name, first_note, was_failed) = @at_opening
        now = station.parts[existing]
        part = Part {
          kind: merged_as(
            kind_name,
            @entry.name,
            now.kind,
            () => kind_names.find_or_add(edit station, entered),
          ),
          is_failed: merged(was_failed, @is_failed, now.is_failed),
          note: merged(first_note, unicode.trim(@note), now.note),
        }

        return station.set_part(existing, part)
      }

      kind = kind_names.find_or_add(edit station, entered)
      part = Part { kind, is_failed: @is_failed, note: unicode.trim(@note) }
      _ = new_parts.record(edit station, part, place, has_pieces: @has_pieces)
    })
  }

  <Frame
    title={if id is some(part) { "Edit part {words.tag(part)}" } else { "Record a part" }}
    detail={words.path(records.current, place)}
    accept={if id is none { "Add" } else { "Save" }}
    is_valid={@valid_kind is not none}
    on.submit={save()}
  >
    <KindField entry={edit @entry} autofocus={true}/>
    <label>"Note" <input placeholder="A serial number, or what's wrong" value={edit @note}/></label>
    <label><input type="checkbox" checked={edit @is_failed}/>"It has failed"</label>
    if @pattern is some(pattern) {
      <label>
        <input type="checkbox" aria-describedby="pieces-help" checked={edit @has_pieces}/>
        "It has sound pieces, outlined as in {words.tag(pattern)}"
      </label>
      <small id="pieces-help" class="muted">
        "If this is unticked, it has the same positions, and they're all empty."
      </small>
    }
  </Frame>
}

fn likely_kind(station: Station, place: Place, id: PartId?) -> Text {
  if id is some(part) { return station.kind_of(part).name }
  :fitted(slot) = place else return ""
  station.kinds[station.positions[slot].kind].name
}
