// A machine's outline as indented text, which is the quickest way to enter a whole one:
//
//     Engine: Kestrel diesel (240 min)
//       Fuel pump (45 min, failed)
//     Cab heater (optional, missing)
//
// A line names a position, and then its type of part if that has another name. Empty brackets after
// the names say that they're just as written, as in "Mains failed lamp () (10 min)". A colon with
// no type after it is dropped, unless those brackets come straight after it.
import unicode
import ./kind_names
import ./layout { Holder, PartId, Slot }
import ./naming
import ./new_parts
import ./station { Kind, Minutes, Name, Part, Position, Station, leaves_parts_alone }

pub data Mistake { line_number: Int, reason: Text }

data Line {
  indent: Int,
  position: Name,
  // This has the spaces that it was typed with, since `kind_names` decides what they mean.
  kind: Name,
  minutes: Minutes? = none,
  is_required: Bool = true,
  is_failed: Bool = false,
  is_missing: Bool = false,
}

// A line that later ones may be indented under. A missing part can't hold anything.
data Level { indent: Int, holder: Holder? }

// Returns the station with the outline's positions and parts added to `root`.
pub fn with_outline(station: Station, root: Holder, text: Str) -> Station {
  claim if succeeds { leaves_parts_alone(station, result) }

  var changed = copy station
  var levels = [Level { indent: -1, holder: root }].list()
  for index, written in text.lines() {
    if written.is_blank() { continue }
    line_number = index + 1
    line = read_line(written, line_number)
    levels.retain(level => level.indent < line.indent)
    holder = levels[levels.size - 1].holder
      else fail Mistake { line_number, reason: "Nothing can be inside a part that's missing." }
    levels.push(Level { indent: line.indent, holder: add_line(edit changed, holder, line) })
  }

  changed
}

fn add_line(edit station: Station, holder: Holder, line: Line) -> Holder? {
  claim leaves_parts_alone(old station, station)

  kind = kind_names.find_or_add_outlined(edit station, line.kind)
  if line.minutes is some(minutes) {
    station.set_kind(kind, Kind { ..station.kinds[kind], minutes })
  }

  position = Position { name: line.position, kind, is_required: line.is_required }
  slot = station.add_position(holder, position)
  if line.is_missing { return none }
  :part(station.add_part(Part { kind, is_failed: line.is_failed }, :fitted(slot)))
}

fn read_line(written: Str, line_number: Int) -> Line {
  (names, marks, is_as_written) = split_marks(naming.trim(written))
  if not is_as_written and mark_among(names) is some(mark) {
    fail Mistake {
      line_number,
      reason: "“{mark}” goes in one pair of brackets at the end, with any time. If it's part of the name, put () after the name.",
    }
  }

  keeps_colon = is_as_written and names.ends_with(":")
  (before, after) = cut_at_colon(if keeps_colon { names } else { without_last_colons(names) })
  position = Name.of(naming.tidy(before))
    else fail Mistake { line_number, reason: "The position needs a name." }
  kind = Name.of(naming.trim(after else before)) else position

  var line = Line { indent: indent_of(written), position, kind }
  for mark in marks {
    match mark {
      "optional" => line.is_required = false
      "failed" => line.is_failed = true
      "missing" => line.is_missing = true
      else => line.minutes = read_minutes(mark, line_number)
    }
  }

  line
}

fn without_last_colons(names: Str) -> Str {
  unicode.split_suffix_where(names, char => char == ':' or naming.is_space(char)).0
}

// Only a colon that has a space after it ends the position's name, so "Gearbox 3:1" is one name.
fn cut_at_colon(names: Str) -> (Str, Str?) {
  for (at, char) in unicode.char_indices(names) {
    if naming.is_space(char) and names[..at].strip_suffix(":") is some(before) {
      return (before, names[at..])
    }
  }

  (names, none)
}

// Returns the names, what's in the last pair of brackets if the line ends with one, and whether
// empty brackets follow the names.
fn split_marks(line: Str) -> (Str, List<Text>, Bool) {
  (front, some(inside)) =
    (line.strip_suffix(")") else "").cut_last('(') else return (line, [], false)
  marks =
    inside.split(',').list().map(mark => naming.tidy(mark).lower_ascii()).filter(mark => mark != "")
  if inside == "" { return (front, marks, true) }
  if naming.trim(front).strip_suffix("()") is some(names) { return (names, marks, true) }
  (front, marks, false)
}

// A mark that was taken for part of a name could make a broken machine count as working.
fn mark_among(names: Str) -> Str? {
  letters = names.lower_ascii().bytes.map(byte => if byte is 'a'..='z' { byte } else { ' ' })
  for mark in ["failed", "missing", "optional"] {
    if letters.words().list().has(mark.bytes) { return mark }
  }

  none
}

fn read_minutes(mark: Str, line_number: Int) -> Minutes {
  number = mark.strip_suffix("min")?.trim().to_int() else fail Mistake {
    line_number,
    reason: "“{mark}” isn't failed, missing, optional or a time such as 45 min.",
  }

  Minutes.of(number) else fail Mistake {
    line_number,
    reason: "A time has to be from 1 to {station.max_minutes.with_commas()} min.",
  }
}

fn indent_of(line: Str) -> Int {
  var indent = 0
  for char in line.chars {
    if not char.is_space() { break }
    indent += if char == '\t' { 4 } else { 1 }
  }

  indent
}

// The outline of another machine of the same make. Faults and loans aren't copied.
pub fn write(station: Station, holder: Holder, around: [PartId] = []) -> Text {
  var text = ""
  for slot in station.slots_of(holder) {
    text.add("{"  ".repeat(around.size)}{write_line(station, slot)}\n")
    part = new_parts.pattern_at(station, slot, around) else continue
    text.add(write(station, :part(part), around: around + [part]))
  }

  text
}

fn write_line(station: Station, slot: Slot) -> Text {
  position = station.positions[slot]
  kind = station.kinds[position.kind].name

  // The first colon ends the position's name.
  name = naming.tidy(position.name).replace(": ", " - ")
  names = if kind == name { kind } else { "{name}: {kind}" }

  // Empty brackets keep a name's own, and its words, from being read as marks. They keep its last
  // colon too.
  guarded = if names.ends_with(":") {
    "{names}()"
  } else if names.ends_with(")") or mark_among(names) is not none {
    "{names} ()"
  } else {
    names
  }

  if position.is_required { guarded } else { "{guarded} (optional)" }
}
