// Plans for fleets far larger than the brief's, which the model is too slow to check.
import random
import ../rules/condition
import ../rules/helpers { station_of }
import ../rules/station { Station }
import ./plan

const generator = """
  Engine (300 min)
    Injection pump (90 min)
      Solenoid (20 min)
      Governor (60 min)
    Starter (35 min)
      Brushes (25 min)
      Pinion (30 min)
    Turbo (80 min)
    Water pump (40 min)
    Injector (25 min)
    Injector (25 min)
    Injector (25 min)
    Injector (25 min)
  Alternator (90 min)
    Rotor (150 min)
    Diodes (40 min)
    Regulator (15 min)
  Panel (45 min)
    Controller (20 min)
    Relay (5 min)
    Relay (5 min)
  Radiator (70 min)
    Fan (30 min)
  Battery (10 min)
  Battery (10 min)
  """

// Identical generators of 25 parts each, in which about one part in `one_in` has failed.
fn fleet(size: Int, one_in: Int, seed: Int) -> Station {
  var rng = random.new(u64(seed))
  names = List.filled_by(size, at => "Generator {at + 1}")
  outlines = names.map(
    _ => generator.lines()
      .map(line => if rng.below(one_in) == 0 { line.replace(")", ", failed)") } else { line })
      .join("\n")
  )
  station_of(List.filled_by(size, at => (names[at][..], outlines[at][..])))
}

test "the search is finished for eight badly broken generators" {
  set_time_limit(120s)
  for seed in 0..4 {
    made = plan.plan_for(fleet(8, 5, seed))
    expect made.is_quickest and made.unsettled.is_empty() and made.jobs.size >= 3
  }
}

// The brief's three generators and two vehicles, in which about one nozzle or tyre in `one_in` has
// worn out. Some worn modules and a few nozzles are on the shelf.
fn worn_station(one_in: Int, seed: Int) -> Station {
  var rng = random.new(u64(seed))
  engine = "Engine (300 min)\n" + "  Injector (25 min)\n    Nozzle (15 min, ?)\n".repeat(4)
  track = "Track (120 min)\n" + "  Wheel (30 min)\n    Tyre (40 min, ?)\n    Bearing\n".repeat(4)
  outlines = [engine, track.repeat(2), engine, track.repeat(2), engine].map(
    text => text.lines()
      .map(line => line.replace("?", if rng.below(one_in) == 0 { "failed" } else { "" }))
      .join("\n")
  )
  shelf = "Injector\n  Nozzle (failed)\n".repeat(rng.below(4))
    + "Wheel\n  Tyre (failed)\n  Bearing\n".repeat(rng.below(4))
    + "Nozzle\n".repeat(rng.below(3))
  station_of(outlines.map(text => ("Machine", text[..])), shelf: shelf)
}

fn sound_count(built: Station, name: Str) -> Int {
  built.parts.count((_, part) => not part.is_failed and built.kinds[part.kind].name == name)
}

test "with five machines short of small pieces, as many run as there are pieces for" {
  set_time_limit(120s)
  for seed in 0..30 {
    built = worn_station(3 + seed % 6, seed)
    made = plan.plan_for(built)
    expect made.unsettled.is_empty()

    (nozzles, tyres) = (sound_count(built, "Nozzle"), sound_count(built, "Tyre"))
    expect built.by_priority().map(machine => condition.is_working(made.after, machine))
      == [nozzles >= 4, tyres >= 8, nozzles >= 8, tyres >= 16, nozzles >= 12]
  }
}

test "a search that's cut short still gives swaps that get their machines running" {
  set_time_limit(120s)
  made = plan.plan_for(fleet(12, 5, 1), patience: 10)
  expect not made.unsettled.is_empty() and not made.jobs.is_empty()
  expect made.jobs.all(job => condition.is_working(made.after, job.machine))
}
