// A field for a type of part, which may be a known one or a new one.
import text_search
import widgets/combobox { Combobox }
import ../records
import ../rules/kind_names
import ../rules/naming
import ../rules/station { Kind, Minutes, Name, Station, default_minutes }

pub data KindEntry { name: Text = "", minutes: Minutes? = default_minutes }

// `usual_name` stands in for a blank field.
fn KindEntry.name_or(self, usual_name: Str) -> Text {
  if @name.is_blank() { usual_name } else { @name }
}

// The type as it's been typed. It's none if it has no name, or is new and has no time.
pub fn KindEntry.read(self, station: Station, usual_name: Str = "") -> Kind? {
  name = try Name.of(@name_or(usual_name))
  known_minutes = kind_names.find(station, name).map(known => station.kinds[known].minutes)
  Kind { name, minutes: known_minutes else try @minutes }
}

// Whether a type's name is among the suggestions for what's been typed.
pub fn is_found(name: Str, typed: Str) -> Bool {
  text_search.contains(naming.tidy(name), naming.tidy(typed))
}

pub view KindField(edit entry: KindEntry, usual_name: Str = "", autofocus: Bool = false) {
  name = @entry.name_or(usual_name)
  known: List<Text> = records.current.kinds.map((_, kind) => kind.name)

  <label>
    "Type of part"
    <Combobox
      text={@entry.name}
      options={known.filter(option => is_found(option, @entry.name)).sorted()}
      no_options=""
      placeholder={usual_name}
      autofocus={autofocus}
      on.input={@entry.name = value}
      on.pick={@entry.name = value}
    >
      view row(option) { {option} }
    </Combobox>
  </label>
  if not name.is_blank() and kind_names.find(records.current, name) is none {
    <label>
      "Minutes to remove this new type"
      <input inputmode="numeric" required value={edit @entry.minutes}/>
    </label>
  }
}
