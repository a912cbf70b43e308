// What can be done with one line of an outline. It's also how a part is moved without dragging.
import icons { Icon }
import widgets/menus { ContextMenu, MenuItem, Submenu }
import ../forms/forms
import ../lines { Line }
import ../planner/optional
import ../records
import ../rules/dropping
import ../rules/layout { PartId, Place, Slot }
import ../rules/station { Part }
import ../rules/swap { Swap }
import ../words
import ./carrying

pub view LineMenu(line: Line, on.close) {
  <ContextMenu
    anchor={:element("[data-line={line.id}]")}
    popup_label={line.label}
    on.close={on.close()}
  >
    if line.part is some(part) {
      <About part={part}/>
      <PartItems id={part}/>
    }
    if line.place is :fitted(slot) {
      if line.part is not none {
        <hr/>
      } else {
        <p class="about">
          "Takes: {records.current.kinds[records.current.positions[slot].kind].name}"
        </p>
      }
      <PositionItems slot={slot}/>
    }
  </ContextMenu>
}

view About(part: PartId) {
  station = records.current
  note = station.parts[part].note

  <p class="about">
    <strong>{words.part_name(station, part)}</strong>
    <span>"{words.duration(station.kind_of(part).minutes)} to remove"</span>
    if note != "" { <q>{note}</q> }
  </p>
}

view PartItems(id: PartId) {
  part = records.current.parts[id]

  <MenuItem on.click={toggle_failed(id)}>
    if part.is_failed {
      <Icon name={icons.circle_check}/>"Mark as sound"
    } else {
      <Icon name={icons.circle_x}/>"Mark as failed"
    }
  </MenuItem>
  <Destinations part={id}/>
  <MenuItem on.click={forms.open(:new_position(:part(id)))}>
    <Icon name={icons.list_plus}/>"Add a position inside…"
  </MenuItem>
  <MenuItem on.click={forms.open(:part(id))}><Icon name={icons.pencil}/>"Edit the part…"</MenuItem>
  <MenuItem on.click={strike_off(id)}>
    <Icon name={icons.trash_2}/>"Strike off the records"
  </MenuItem>
}

view Destinations(part: PartId) {
  station = records.current
  slots = dropping.destinations(station, part).map(slot => Place.fitted(slot))
  places = if station.place_of(part) == :shelf { slots } else { [Place.shelf] + slots }

  if places.is_empty() { return }

  <Submenu>
    view label() { <Icon name={icons.arrow_right_left}/>"Move to" }
    for place in places key place {
      <MenuItem on.click={carrying.move(part, place)}>{words.path(station, place)}</MenuItem>
    }
  </Submenu>
}

view PositionItems(slot: Slot) {
  if optional.is_open(records.current, slot) { <Proposal slot={slot}/> }
  if records.current.now.occupant(slot) is none {
    <MenuItem on.click={forms.open(:new_part(:fitted(slot)))}>
      <Icon name={icons.package_plus}/>"Record a part here…"
    </MenuItem>
  }
  <MenuItem on.click={forms.open(:position(slot))}>
    <Icon name={icons.square_pen}/>"Edit the position…"
  </MenuItem>
  <MenuItem on.click={remove_position(slot)}>
    <Icon name={icons.list_x}/>"Remove the position"
  </MenuItem>
}

view Proposal(slot: Slot) {
  if optional.proposal_for(records.current, records.plan, slot) is some(move) {
    <MenuItem on.click={take_proposal(move)}>
      <Icon name={icons.hand_helping}/><span class="offer">{offer(move)}</span>
    </MenuItem>
  } else {
    <MenuItem disabled><Icon name={icons.hand_helping}/>"Nothing to borrow"</MenuItem>
  }
}

fn offer(move: Swap) -> Text {
  station = move.before
  name = words.part_name(station, move.part)
  time = words.duration(station.minutes_to_move(move.part, move.to))
  match station.site_of(move.part) {
    :shelf => "Fit {name} from the shelf, {time}"
    :machine(donor) => "Borrow {name} from {station.machines[donor].name}, {time}"
  }
}

fn take_proposal(move: Swap) {
  notice = carrying.shelving_notice(records.current.now.displaced(move.part, move.to))
  records.change((edit station) => move.make_in(edit station), notice: notice)
}

fn toggle_failed(id: PartId) {
  records.change((edit station) => {
    part = station.parts[id]
    station.set_part(id, Part { ..part, is_failed: not part.is_failed })
  })
}

fn strike_off(part: PartId) {
  name = words.part_name(records.current, part)
  inside = records.current.contents(part).size - 1
  notice = if inside == 0 {
    "Struck off {name}."
  } else {
    "Struck off {name}, with {inside.with_noun("part", "parts")} inside."
  }

  records.change((edit station) => station.remove_part(part), notice: notice)
}

fn remove_position(slot: Slot) {
  notice = carrying.shelving_notice(records.current.now.occupant(slot))
  records.change((edit station) => station.remove_positions([slot]), notice: notice)
}
