import ../planner/random_stations { random_station }
import ./helpers { home_of, station_of }

test "a borrowed part goes back before the failed one that it replaced" {
  var built = station_of([("A", "Pump (failed)"), ("B", "Pump")])
  expect returns(built.now, built.home).is_empty()
  built.move(PartId(2), :fitted(home_of(built, 1)))
  expect returns(built.now, built.home).map(step => step.part) == [PartId(2), PartId(1)]
}

test "a module goes home in one step, however often it has moved" {
  engine = "Engine\n  Pump"
  var built = station_of([("A", engine), ("B", "Engine (missing)"), ("C", "Engine (missing)")])
  for slot in built.positions.keys()[2..] { built.move(PartId(1), :fitted(slot)) }
  expect returns(built.now, built.home).map(step => (step.part, step.to))
    == [(PartId(1), Place.fitted(home_of(built, 1)))]
}

test "after any moves, following the list puts everything back" (seed: u32, moves: List<(u8, u8)>) {
  var built = random_station(seed)
  parts = built.parts.keys()
  places = built.positions.keys().map(slot => Place.fitted(slot)) + [Place.shelf]
  if parts.is_empty() { return }
  for (which, whither) in moves {
    (part, to) = (parts[which % parts.size], places[whither % places.size])
    if built.can_move(part, to) { built.move(part, to) }
  }

  for step in returns(built.now, built.home) { built.move(step.part, step.to) }
  expect built.now == built.home
}
