import ./layout { MachineId }

const truck = Holder.machine(MachineId(1))

fn read(text: Str) -> Station {
  var empty = Station()
  _ = empty.add_machine("Truck", :vehicle)
  with_outline(empty, truck, text)
}

test "indentation says what's inside what" {
  outlined = read("Engine: V8\n    Pump\n\t\tSeal\n\n  Starter\nTrack")
  expect write(outlined, truck) == "Engine: V8\n  Pump\n    Seal\n  Starter\nTrack\n"
}

test "marks say what's failed, missing or optional, and how long a type takes" {
  outlined = read("Left: Track (90 min, Failed)\nRight: track (missing)\nHeater (optional)")
  expect outlined.kinds.values()
    == [Kind { name: "Track", minutes: 90 }, Kind { name: "Heater", minutes: 30 }]
  expect outlined.parts.map((_, part) => part.is_failed) == [true, false]
  expect outlined.positions.map((_, position) => position.is_required) == [true, true, false]
  expect write(outlined, truck) == "Left: Track\nRight: Track\nHeater (optional)\n"
}

test "a name may have brackets or a ratio in it" {
  text = "Battery (12 V) ()\nGearbox 3:1\n"
  expect write(read(text), truck) == text
}

test "a mistake is reported with its line" {
  expect read("Engine\n\n: Pump") fails Mistake { line_number: 3, .. }
  expect read("Engine (broken)") fails Mistake { line_number: 1, .. }
  expect read("Engine (0 min)") fails Mistake { line_number: 1, .. }
  expect read("Engine (missing)\n  Pump") fails Mistake { line_number: 2, .. }
}

test "a mark that isn't in the line's last brackets is a mistake" {
  line = each("Pump (failed) (45 min)", "Left (missing): Track", "Fan (failed).", "Fan (failed")
  expect read("Engine\n{line}") fails Mistake { line_number: 2, .. }
}

test "no text makes the reader panic" (text: Text) {
  _ = read(text) catch _ { return }
}
