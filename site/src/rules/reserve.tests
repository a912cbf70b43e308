import ./helpers { interchange, protect, station_of }

fn numbers(built: Station) -> List<Int> { parts_for(built, MachineId(1)).map(part => Int(part)) }

test "all that a machine holds is kept, but no spare that's failed or that it doesn't require" {
  own = "Pump (failed)\nLamp (optional)\n  Bulb"
  expect numbers(station_of([("A", own)], shelf: "Pump\nPump (failed)\nLamp\nBulb\nTrack"))
    == [1, 2, 3, 4]
}

test "so are the pieces that a stand-in module would need, at any depth" {
  shelf = "V8\n  Turbo\n    Seal (missing)\n  Lamp (optional)\nSeal\nTrack"
  var built = station_of([("A", "V6 (missing)")], shelf: shelf)
  expect numbers(built).is_empty()
  interchange(edit built, "V6", ["V8"])
  expect numbers(built) == [1, 2, 4]
}

test "no piece is kept for a module that's protected, and so can't be borrowed" {
  var built = station_of([("A", "Engine (missing)"), ("B", "Engine\n  Turbo")], shelf: "Turbo")
  expect numbers(built) == [1, 2, 3]
  protect(edit built, 2)
  expect numbers(built) == [1]
}
