import ../planner/model
import ../planner/random_stations { random_station }
import ./helpers { home_of, interchange, station_of }

const truck = MachineId(1)

fn works(text: Str) -> Bool { is_working(station_of([("Truck", text)]), truck) }

test "a failed or missing part stops a machine, at any depth" {
  expect works("Engine\n  Pump\n    Seal")
  expect not works("Engine (failed)\n  Pump\n    Seal")
  expect not works("Engine\n  Pump\n    Seal (failed)")
  expect not works("Engine\n  Pump\n    Seal (missing)")
}

test "an optional position doesn't, and nor does a piece of an optional assembly" {
  expect works("Engine\n  Gauge (optional, missing)\nHeater (optional)\n  Fan (failed)")
}

test "a machine with no required position doesn't count as working" {
  expect not works("") and not works("Heater (optional)")
}

test "a part of another type only counts while the two are interchangeable" {
  var built = station_of([("Truck", "Pump: P4")], shelf: "P5")
  slot = home_of(built, 1)
  built.move(PartId(2), :fitted(slot))
  expect fault_at(built, slot) == Fault.misfit and not is_working(built, truck)
  interchange(edit built, "P5", ["P4"])
  expect is_working(built, truck)
}

test "a machine's faults are its own, and an assembly's are those inside it" {
  built =
    station_of([("Truck", "Engine\n  Pump (failed)\nTrack (failed)"), ("Van", "Cab (failed)")])
  expect faults(built, :machine(truck)) == [home_of(built, 2), home_of(built, 3)]
  expect faults(built, :part(PartId(1))) == [home_of(built, 2)]
}

// The rule that's proved goes outward from each position, and the model goes inward.
test "a machine counts as working just when the model finds it complete" {
  var working = 0
  for seed in 0..1500 {
    built = random_station(u32(seed), width: 3)
    for machine, _ in built.machines {
      holder = Holder.machine(machine)
      is_whole = not model.required(built, holder).is_empty() and model.is_complete(built, holder)
      expect is_working(built, machine) == is_whole
      working += Int(is_whole)
    }
  }

  expect working > 500
}
