// How the page names parts, places and times.
import ./rules/layout { Holder, PartId, Place, Slot }
import ./rules/station { Station }

pub fn duration(minutes: Int) -> Text {
  match (minutes / 60, minutes % 60) {
    (0, rest) => "{rest} min"
    (hours, 0) => "{hours} h"
    (hours, rest) => "{hours} h {rest} min"
  }
}

expect [0, 59, 60, 135].map(duration) == ["0 min", "59 min", "1 h", "2 h 15 min"]

// The number to write on a part, which tells it from others of its type.
pub fn tag(part: PartId) -> Text { "#{Int(part)}" }

pub fn part_name(station: Station, part: PartId) -> Text {
  "{station.kind_of(part).name} {tag(part)}"
}

// Such as "Generator 1 › Engine › Starter", or "Shelf › Alternator #5 › Rotor".
pub fn path(station: Station, place: Place) -> Text {
  :fitted(slot) = place else return "Shelf"
  "{holder_path(station, slot.holder)} › {station.positions[slot].name}"
}

pub fn holder_path(station: Station, holder: Holder) -> Text {
  match holder {
    :machine(machine) => station.machines[machine].name
    :part(part) if station.place_of(part) == :shelf => "Shelf › {part_name(station, part)}"
    :part(part) => path(station, station.place_of(part))
  }
}

pub fn listed(names: [Text]) -> Text {
  if names.size < 2 { return names.join("") }
  "{names[..names.size - 1].join(", ")} and {names[names.size - 1]}"
}

expect listed(["a"]) == "a" and listed(["a", "b", "c"]) == "a, b and c"
