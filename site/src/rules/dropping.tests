import ./helpers { home_of, station_of }
import ./layout { MachineId }

const first = Site.machine(MachineId(1))
const second = Site.machine(MachineId(2))
const track = PartId(4)

fn pair() -> Station {
  station_of([("A", "Left: Track\nRight: Track (failed)\nFan"), ("B", "Track\nCab")])
}

fn slot(number: Int) -> Slot { home_of(pair(), number) }

test "a drop goes to the position under it, or else to the one that most needs the part" {
  expect landing(pair(), track, first, slot(1)) == Place.fitted(slot(1))
  expect landing(pair(), track, first, slot(3)) == Place.fitted(slot(2))
  expect landing(pair(), track, first, none) == Place.fitted(slot(2))
  expect landing(pair(), track, :shelf, none) == Place.shelf
}

test "a part stays put if it fits nowhere there, or is dropped back on its own machine" {
  expect landing(pair(), PartId(3), second, slot(5)) is none
  expect landing(pair(), PartId(1), first, slot(1)) is none
  expect landing(pair(), PartId(1), first, slot(3)) is none
}

test "a part isn't offered a position inside itself" {
  built = station_of([("A", "Box\n  Box")])
  expect destinations(built, PartId(1)).is_empty()
  expect destinations(built, PartId(2)) == [home_of(built, 1)]
}
