import ../rules/helpers { home_of, interchange, protect, station_of }
import ../rules/station { Station }

// Searches for a way to run the first `count` machines.
fn answer_for(built: Station, count: Int = 1, patience: Int = usual_patience) -> Answer {
  stock = Stock(built)
  slots = built.by_priority()[..count].flat_map(machine => stock.needs_of(:machine(machine)).list())
  quickest(stock, slots, patience)
}

fn minutes_for(built: Station, count: Int = 1) -> Int? {
  :found(fitting) = answer_for(built, count: count) else return none
  fitting.minutes
}

const donor = ("Donor", "Engine\n  Pump\n  Starter")

test "a swap is one part out, another out, and that one in" {
  expect minutes_for(station_of([("A", "Pump (10 min, failed)"), ("B", "Pump")])) == 30
  expect minutes_for(station_of([("A", "Pump (10 min, failed)")], shelf: "Pump")) == 20
  expect minutes_for(station_of([("A", "Pump (10 min, missing)")], shelf: "Pump")) == 10
}

test "one bad piece is swapped alone, but two make the whole module quicker" {
  one = "Engine (100 min)\n  Pump (60 min, failed)\n  Starter (60 min)"
  two = "Engine (100 min)\n  Pump (60 min, failed)\n  Starter (60 min, failed)"
  expect minutes_for(station_of([("A", one), donor])) == 180
  expect minutes_for(station_of([("A", two), donor])) == 300
}

test "a module that has come out gives up its pieces" {
  first = "Engine (100 min, failed)\n  Pump (10 min)"
  built = station_of([("A", first), ("B", "Engine\n  Pump (failed)")], shelf: "Engine\n  Pump")
  expect minutes_for(built, count: 2) == 230
}

test "a running machine passes on its part if it can take another" {
  var built =
    station_of([("A", "P1 (10 min, missing)"), ("B", "P2 (10 min)")], shelf: "P3 (10 min)")
  expect minutes_for(built, count: 2) is none
  interchange(edit built, "P2", ["P1", "P3"])
  expect minutes_for(built, count: 2) == 30
}

test "a protected machine gives nothing, and only its empty positions are filled" {
  var lender = station_of([("A", "Pump (failed)"), ("B", "Pump")])
  protect(edit lender, 2)
  expect answer_for(lender) == :impossible

  var blocked = station_of([("A", "Pump (10 min, failed)"), ("B", "Pump")])
  protect(edit blocked, 1)
  expect answer_for(blocked) == :impossible
  blocked.move(PartId(1), :shelf)
  expect answer_for(blocked) is :found(fitting) and fitting.parts[home_of(blocked, 1)] == PartId(2)
}

test "a search that runs out of patience says so" {
  built = station_of([("A", "Engine\n  Pump (failed)\n  Starter"), donor])
  expect answer_for(built, patience: 1) == :gave_up
  expect answer_for(built, patience: 2) is :found(Fitting { is_quickest: false, .. })
  expect answer_for(built) is :found(Fitting { is_quickest: true, .. })
}
