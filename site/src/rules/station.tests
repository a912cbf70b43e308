test "machines are listed by priority, and a new one comes last" {
  var station = Station()
  first = station.add_machine("First", :generator)
  second = station.add_machine("Second", :vehicle)
  station.set_priorities([second, first])
  third = station.add_machine("Third", :other)
  expect station.by_priority() == [second, first, third]
}

test "types are interchangeable both ways, but only as recorded" {
  var station = Station()
  a = station.add_kind(Kind { name: "A", minutes: 5 })
  b = station.add_kind(Kind { name: "B", minutes: 5 })
  c = station.add_kind(Kind { name: "C", minutes: 5 })
  station.set_interchanges(b, [a, c])
  expect station.are_interchangeable(a, b) and station.are_interchangeable(b, a)
  expect not station.are_interchangeable(a, c)
  station.set_interchanges(a, [])
  expect not station.are_interchangeable(a, b) and station.are_interchangeable(b, c)
}

test "a part that fills a borrowed part's position belongs on the shelf, until it's settled" {
  var station = Station()
  truck = station.add_machine("Truck", :vehicle)
  kind = station.add_kind(Kind { name: "Battery", minutes: 5 })
  place = Place.fitted(station.add_position(:machine(truck), Position { name: "Battery", kind }))
  original = station.add_part(Part { kind }, place)
  station.move(original, :shelf)
  newcomer = station.add_part(Part { kind }, place)
  expect station.home.spots.map((_, spot) => spot.place) == [place, :shelf]
  expect station.shelf() == [original]

  station.settle(newcomer)
  expect station.home == station.now
}
