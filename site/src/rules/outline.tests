import ./layout { MachineId }

const truck = Holder.machine(MachineId(1))

fn read(text: Str) -> Station {
  var empty = Station()
  _ = empty.add_machine("Truck", :vehicle)
  with_outline(empty, truck, text)
}

test "indentation says what's inside what" {
  outlined = read("Engine: V8\n    Pump\n\t\tSeal\n\n  Starter\nTrack")
  expect write(outlined, truck) == "Engine: V8\n  Pump\n    Seal\n  Starter\nTrack\n"
}

test "any kind of space indents a line, as in text that's pasted from a document" {
  space = each("\u{a0}", "\u{2003}", "\u{3000}")
  outlined = read("Engine\n{space}Pump\n{space}\n {space}Seal\n Starter\nTrack")
  expect write(outlined, truck) == "Engine\n  Pump\n    Seal\n  Starter\nTrack\n"
}

test "marks say what's failed, missing or optional, and how long a type takes" {
  outlined = read("Left: Track (90 min, Failed)\nRight: track (missing)\nHeater (optional)")
  expect outlined.kinds.values()
    == [Kind { name: "Track", minutes: 90 }, Kind { name: "Heater", minutes: 30 }]
  expect outlined.parts.map((_, part) => part.is_failed) == [true, false]
  expect outlined.positions.map((_, position) => position.is_required) == [true, true, false]
  expect write(outlined, truck) == "Left: Track\nRight: Track\nHeater (optional)\n"
}

test "a name may have brackets or a ratio in it" {
  text = "Battery (12 V) ()\nGearbox 3:1\n"
  expect write(read(text), truck) == text
}

test "however a line is spaced, and whatever colons end its names, it reads the same" {
  space = each(" ", "   ", "\t", "\u{a0}", "\u{2009} ", "\u{200b}", "\u{feff}")
  names = each("Fuel pump", "Left pump: Fuel pump", "Gearbox 3:1")
  marks = each("", " (failed)", "(optional)", " (9 min, missing)", " ()", " () (failed)")
  typed = "{names}{each("", ":", " :", ": ", "::", ": :")}{marks}"
  expect read(typed.replace(" ", space)) == read("{names}{marks}")
}

test "dropping a colon makes no twin of a saved type that has one" {
  start = read("Engine:()")
  outlined = with_outline(start, truck, "Engine:")
  expect outlined.kinds == start.kinds
  expect outlined.positions.map((_, position) => position.name) == ["Engine:", "Engine"]
}

test "a mistake is reported with its line" {
  expect read("Engine\n\n: Pump") fails Mistake { line_number: 3, .. }
  expect read("Engine (broken)") fails Mistake { line_number: 1, .. }
  expect read("Engine (0 min)") fails Mistake { line_number: 1, .. }
  expect read("Engine (missing)\n  Pump") fails Mistake { line_number: 2, .. }
}

test "a mark that isn't in the line's last brackets is a mistake" {
  line = each("Pump (failed) (45 min)", "Left (missing): Track", "Fan (failed).", "Fan (failed")
  expect read("Engine\n{line}") fails Mistake { line_number: 2, .. }
}

test "however a line says that its part is failed, missing or optional, it's recorded or refused" {
  word = each("failed", "MISSING", "Optional")
  mark = each("(_)", "(_, 5 min)", "(_", "[_]", "- _", "_", "(_).").replace("_", word)
  line = each("Pump _", "_ Pump", "Pump _: P4", "Pump: P4 _", "Pump _ (9 min)", "Pump (12 V) _")
  outlined = read(line.replace("_", mark)) catch mistake {
    expect mistake.line_number == 1 and not (line.ends_with("_") and mark.ends_with(")"))
    return
  }

  match word {
    "failed" => expect outlined.parts.values()[0].is_failed
    "MISSING" => expect outlined.parts.is_empty()
    else => expect not outlined.positions.values()[0].is_required
  }
}

test "a copied outline reads back the same, whatever brackets and words its names have" {
  names = [
    "Pump", "Lamp (12 V)", "Mains failed lamp", "Fan (optional)", "Odd ()", "Gear 3:1", "Engine:",
  ]
  var built = read("")
  kind = built.add_kind(Kind { name: names[each(0..7)], minutes: station.default_minutes })
  position = Position { name: names[each(0..7)], kind, is_required: each(true, false) }
  _ = built.add_part(Part { kind }, :fitted(built.add_position(truck, position)))
  expect read(write(built, truck)) == built
}

test "no text makes the reader panic" (text: Text) {
  _ = read(text) catch _ { return }
}
