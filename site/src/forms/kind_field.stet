// A field for a type of part, which may be a known one or a new one.
import text_search
import widgets/combobox { Combobox }
import ../records
import ../rules/naming
import ../rules/outline
import ../rules/station { Kind, KindId, Minutes, Name, Station }

pub data KindEntry { name: Text = "", minutes: Minutes? = outline.default_minutes }

// The type that's been entered. `usual_name` stands in for a blank field.
pub fn KindEntry.read(self, station: Station, usual_name: Str = "") -> Kind? {
  typed = if @name.is_blank() { usual_name } else { @name[..] }
  name = try Name.of(naming.tidy(typed))
  if outline.find_kind(station, typed) is some(known) { return station.kinds[known] }
  Kind { name, minutes: try @minutes }
}

pub fn find_or_add(edit station: Station, kind: Kind) -> KindId {
  outline.find_kind(station, kind.name) else station.add_kind(kind)
}

// Whether a type's name is among the suggestions for what's been typed.
pub fn is_found(name: Str, typed: Str) -> Bool {
  text_search.contains(naming.tidy(name), naming.tidy(typed))
}

pub view KindField(edit entry: KindEntry, usual_name: Str = "", autofocus: Bool = false) {
  name = if @entry.name.is_blank() { usual_name } else { @entry.name[..] }
  known: List<Text> = records.current.kinds.map((_, kind) => kind.name)

  <label>
    "Type of part"
    <Combobox
      text={@entry.name}
      options={known.filter(option => is_found(option, @entry.name)).sorted()}
      no_options=""
      placeholder={usual_name}
      autofocus={autofocus}
      on.input={@entry.name = value}
      on.pick={@entry.name = value}
    >
      view row(option) { {option} }
    </Combobox>
  </label>
  if not name.is_blank() and outline.find_kind(records.current, name) is none {
    <label>
      "Minutes to remove this new type"
      <input inputmode="numeric" required value={edit @entry.minutes}/>
    </label>
  }
}
