// Plans for fleets far larger than the brief's, which the model is too slow to check.
import random
import ../rules/condition
import ../rules/helpers { station_of }
import ../rules/station { Station }
import ./plan

const generator = """
  Engine (300 min)
    Injection pump (90 min)
      Solenoid (20 min)
      Governor (60 min)
    Starter (35 min)
      Brushes (25 min)
      Pinion (30 min)
    Turbo (80 min)
    Water pump (40 min)
    Injector (25 min)
    Injector (25 min)
    Injector (25 min)
    Injector (25 min)
  Alternator (90 min)
    Rotor (150 min)
    Diodes (40 min)
    Regulator (15 min)
  Panel (45 min)
    Controller (20 min)
    Relay (5 min)
    Relay (5 min)
  Radiator (70 min)
    Fan (30 min)
  Battery (10 min)
  Battery (10 min)
  """

// Identical generators of 25 parts each, in which about one part in `one_in` has failed.
pub fn fleet(size: Int, one_in: Int, seed: Int) -> Station {
  var rng = random.new(u64(seed))
  names = List.filled_by(size, at => "Generator {at + 1}")
  outlines = names.map(
    _ => generator.lines()
      .map(line => if rng.below(one_in) == 0 { line.replace(")", ", failed)") } else { line })
      .join("\n")
  )
  station_of(List.filled_by(size, at => (names[at][..], outlines[at][..])))
}

test "the search is finished for eight badly broken generators" {
  set_time_limit(120s)
  for seed in 0..4 {
    made = plan.plan_for(fleet(8, 5, seed))
    expect made.is_quickest and made.undecided.is_empty() and made.jobs.size >= 3
  }
}

test "a search that's cut short still gives swaps that get their machines running" {
  set_time_limit(120s)
  made = plan.plan_for(fleet(12, 5, 1), patience: 60)
  expect not made.undecided.is_empty() and not made.jobs.is_empty()
  expect made.jobs.all(job => condition.is_working(made.after, job.machine))
}
