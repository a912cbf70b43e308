import ./helpers { home_of, protect, station_of }
import ./station { Part }

// Parts 1 and 3 are engines, 2 and 4 are their pumps, and 5 and 6 are on the shelf.
fn pair() -> Station {
  station_of([("A", "Engine\n  Pump (failed)"), ("B", "Engine\n  Pump")], shelf: "Pump\nTrack")
}

fn slot_of(number: Int) -> Place { :fitted(home_of(pair(), number)) }

test "nothing is taken from a protected machine, at any depth" {
  var built = pair()
  expect propose(built, PartId(4), slot_of(2)) is not none
  protect(edit built, 2)
  expect propose(built, PartId(4), slot_of(2)) is none
  expect propose(built, PartId(3), :shelf) is none
  expect propose(built, PartId(5), slot_of(4)) is none
}

test "a protected machine's empty position can be filled" {
  var built = pair()
  protect(edit built, 1)
  expect propose(built, PartId(5), slot_of(2)) is none
  built.move(PartId(2), :shelf)
  expect propose(built, PartId(5), slot_of(2)) is not none
}

test "a failed or incompatible part is never fitted" {
  expect propose(pair(), PartId(2), slot_of(4)) is none
  expect propose(pair(), PartId(6), slot_of(2)) is none
}

test "a swap isn't ready until the one that it follows has been made" {
  first = propose(pair(), PartId(3), slot_of(1)) else panic("allowed")
  second = propose(first.after, PartId(5), slot_of(4)) else panic("allowed")
  expect second.ready_in(pair()) is none
  expect second.ready_in(first.after) == second
}

test "a module isn't ready to go in until the piece that has to come out of it is out" {
  first = propose(pair(), PartId(2), :shelf) else panic("allowed")
  second = propose(first.after, PartId(1), slot_of(3)) else panic("allowed")
  expect second.ready_in(pair()) is none and second.ready_in(first.after) == second
}

test "Done keeps what was recorded after the swap was planned" {
  planned = propose(pair(), PartId(5), slot_of(2)) else panic("allowed")
  var built = pair()
  built.remove_part(PartId(6))
  planned.make_in(edit built)
  expect built.place_of(PartId(5)) == slot_of(2) and built.shelf() == [PartId(2)]
}

test "Done does nothing if the donor has been protected, or the part has failed or gone" {
  planned = propose(pair(), PartId(4), slot_of(2)) else panic("allowed")
  var guarded = pair(), broken = pair(), gone = pair()
  protect(edit guarded, 2)
  broken.set_part(PartId(4), Part { ..broken.parts[PartId(4)], is_failed: true })
  gone.remove_part(PartId(3))
  for changed in [guarded, broken, gone] {
    var after = copy changed
    planned.make_in(edit after)
    expect after == changed
  }
}
