// Adds a machine with its whole outline, or renames or removes one.
import json { Json }
import storage
import ../records
import ../rules/layout { MachineId }
import ../rules/naming
import ../rules/outline { Mistake }
import ../rules/station { Kind, Machine, Name, Shape, Station }
import ./forms { Frame, merged, merged_as }

const example_outline = """
  Engine: K3 diesel (240 min)
    Fuel pump (50 min, failed)
    Starter (missing)
  Block heater (optional)
  """

data Draft { name: Text = "", shape: Shape = :generator, text: Text = "" }
Draft is Json

// An outline takes long to type, so it's kept until it's added or canceled.
live draft = storage.slot("new-machine", Draft {}, area: :unsent)

pub view NewMachineForm() {
  var name = @draft.value.name
  var shape = @draft.value.shape
  var text = @draft.value.text

  task keep_draft {
    restart on @name, @shape, @text

    @draft.set(Draft { name: @name, shape: @shape, text: @text })
  }

  live valid_name = Name.of(naming.tidy(@name))
  live attempt = with_machine(records.current, @valid_name else "Unnamed", @shape, @text)

  fn copy_outline(machine: MachineId) {
    @text = outline.write(records.current, :machine(machine))
    @shape = records.current.machines[machine].shape
  }

  fn save() {
    :read(changed) = @attempt else return
    records.change((edit station) => station = copy changed)
    @draft.set(Draft {})
  }

  <Frame
    title="Add a machine"
    accept="Add"
    is_valid={@valid_name is not none and @attempt is :read(_)}
    on.submit={save()}
    on.discard={@draft.set(Draft {})}
  >
    <Identity name={edit @name} shape={edit @shape}/>
    <label>
      "Outline"
      <textarea
        class="outline"
        rows="7"
        spellcheck="false"
        aria-describedby="outline-help"
        placeholder={example_outline}
        value={edit @text}
      ></textarea>
    </label>
    <small id="outline-help" class="muted">
      "Write a line for each position, and indent the pieces of an assembly. A type can follow a colon. "
      "In brackets, put a time such as 45 min, or failed, missing or optional."
    </small>
    if @text.is_blank() and not records.current.machines.is_empty() {
      <div class="models">
        "Same as"
        for id in records.current.by_priority() {
          <button type="button" class="small" on.click={copy_outline(id)}>
            {records.current.machines[id].name}
          </button>
        }
      </div>
    } else {
      <Verdict attempt={@attempt}/>
    }
  </Frame>
}

type Attempt = read(Station) | mistaken(Mistake)

fn with_machine(station: Station, name: Name, shape: Shape, text: Str) -> Attempt {
  var changed = copy station
  machine = changed.add_machine(name, shape)
  :read(outline.with_outline(changed, :machine(machine), text) catch mistake {
    return :mistaken(mistake)
  })
}

// New types are named, since a misspelled one would quietly fit nothing. So are changed times.
view Verdict(attempt: Attempt) {
  station = records.current

  match attempt {
    :mistaken(mistake) => <p class="verdict danger" role="alert">
      "Line {mistake.line_number}: {mistake.reason}"
    </p>
    :read(changed) => {
      added = changed.kinds.filter((id, _) => not station.kinds.has(id)).values()
      retimed = changed.kinds
        .filter((id, kind) => station.kinds.get(id) is some(was) and was != kind)
        .values()
      <p class="verdict" role="status">
        "{(changed.positions.size - station.positions.size).with_noun("position", "positions")}."
        if not added.is_empty() { " New types: {described(added)}." }
        if not retimed.is_empty() { " New times, for every machine: {described(retimed)}." }
      </p>
    }
  }
}

fn described(kinds: [Kind]) -> Text {
  kinds.map(kind => "{kind.name} ({kind.minutes} min)").join(", ")
}

pub view MachineForm(id: MachineId) {
  var at_opening = records.current.machines[id]
  var name: Text = @at_opening.name
  var shape = @at_opening.shape

  live valid_name = Name.of(naming.tidy(@name))

  fn save() {
    (entered, now) = (@valid_name else return, records.current.machines[id])
    changed = Machine {
      ..now,
      name: merged_as(@at_opening.name, @name, now.name, () => entered),
      shape: merged(@at_opening.shape, @shape, now.shape),
    }

    records.change((edit station) => station.set_machine(id, changed))
  }

  fn remove() {
    notice = "Removed {records.current.machines[id].name}. Its parts are on the shelf."
    records.change((edit station) => station.remove_machine(id), notice: notice)
  }

  <Frame
    title="Edit the machine"
    accept="Save"
    is_valid={@valid_name is not none}
    on.submit={save()}
  >
    <Identity name={edit @name} shape={edit @shape}/>
    <div>
      <button type="button" class="danger small" on.click={remove()}>
        "Remove it, and shelve its parts"
      </button>
    </div>
  </Frame>
}

view Identity(edit name: Text, edit shape: Shape) {
  <div class="identity">
    <label>"Name" <input autofocus value={edit @name}/></label>
    <label>
      "Picture"
      <select value={edit @shape}>
        for choice in Shape.all { <option value={choice.name}>{choice.label}</option> }
      </select>
    </label>
  </div>
}
