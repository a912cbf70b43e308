// Changes a type of part: its name, its time, and which other types can stand in for it.
import widgets/combobox { MultiSelect, Option }
import ../records
import ../rules/kind_names
import ../rules/naming
import ../rules/station { Kind, KindId, Minutes, Name }
import ./forms { Frame, merged, merged_as }
import ./kind_field { is_found }

pub view KindForm(id: KindId) {
  var at_opening = records.current.kinds[id]
  var first_stand_ins = records.current.stand_ins(id)
  var name: Text = @at_opening.name
  var minutes: Minutes? = @at_opening.minutes
  var chosen = @first_stand_ins.map(option_for)
  var search = ""

  // A type may always keep the name that it has, even if that's like another's.
  live is_taken = @name != @at_opening.name and kind_names.is_taken(records.current, id, @name)
  live valid_kind: Kind? = if @is_taken {
    none
  } else {
    Kind { name: try Name.of(naming.tidy(@name)), minutes: try @minutes }
  }

  live others = records.current.kinds.keys().filter(other => other != id)

  fn save() {
    (entered, now) = (@valid_kind else return, records.current.kinds[id])
    kind = Kind {
      name: merged_as(@at_opening.name, @name, now.name, () => entered.name),
      minutes: merged(@at_opening.minutes, entered.minutes, now.minutes),
    }

    picked = @others.filter(
      other => merged(
        @first_stand_ins.has(other),
        @chosen.any(option => option.value == option_for(other).value),
        records.current.are_interchangeable(id, other),
      )
    )
    records.change((edit station) => {
      station.set_kind(id, kind)
      station.set_interchanges(id, picked)
    })
  }

  <Frame title="Edit the type" accept="Save" is_valid={@valid_kind is not none} on.submit={save()}>
    <label>"Name" <input value={edit @name}/></label>
    if @is_taken {
      <small class="danger" role="alert">"Another type has that name."</small>
    }
    <label>
      "Minutes to remove" <input autofocus required inputmode="numeric" value={edit @minutes}/>
    </label>
    <div class="stack" style.gap="6px">
      <label for="stand-ins">"Interchangeable with"</label>
      <MultiSelect
        id="stand-ins"
        chosen={@chosen}
        options={@others.map(option_for).filter(option => is_found(option.label, @search))}
        on.search={@search = value}
        on.change={@chosen = value}
      />
    </div>
    if not records.current.uses_kind(id) {
      <div>
        <button
          type="button"
          class="danger small"
          on.click={records.change((edit station) => station.remove_kind(id))}
        >
          "Remove this unused type"
        </button>
      </div>
    }
  </Frame>
}

fn option_for(kind: KindId) -> Option {
  Option { value: "{Int(kind)}", label: records.current.kinds[kind].name }
}
