// The lines of an outline on the board.
import ./rules/layout { Holder, PartId, Place, Slot }
import ./rules/station { Station }
import ./words

// A position, which may be empty, or a part that's loose on the shelf.
pub data Line { id: Text, parent: Text?, depth: Int, label: Text, place: Place, part: PartId? }

// The id of the line that shows a position.
pub fn slot_id(slot: Slot) -> Text {
  match slot.holder {
    :machine(machine) => "machine-{Int(machine)}-{slot.number}"
    :part(part) => "part-{Int(part)}-{slot.number}"
  }
}

// The id of the line that shows a part.
pub fn part_id(station: Station, part: PartId) -> Text {
  :fitted(slot) = station.place_of(part) else return "loose-{Int(part)}"
  slot_id(slot)
}

// A line for each position in a machine or a part, each followed by those inside it.
pub fn inside(station: Station, holder: Holder, parent: Line? = none) -> List<Line> {
  var lines = List<Line>()
  for slot in station.slots_of(holder) {
    line = Line {
      id: slot_id(slot),
      parent: parent?.id,
      depth: parent.map(outer => outer.depth + 1) else 0,
      label: station.positions[slot].name,
      place: :fitted(slot),
      part: station.now.occupant(slot),
    }

    lines.push(line)
    if line.part is some(held) { lines.extend(inside(station, :part(held), parent: line)) }
  }

  lines
}

pub fn of_loose(station: Station, part: PartId) -> List<Line> {
  id = part_id(station, part)
  top = Line { id, parent: none, depth: 0, label: station.kind_of(part).name, place: :shelf, part }
  [top] + inside(station, :part(part), parent: top)
}
