// The station that a first visit shows.
import ./rules/kind_names
import ./rules/outline
import ./rules/station { Machine, Shape, Station }

const generator_1 = """
  Engine: K3 diesel (240 min)
    Fuel pump: FP-4 pump (50 min)
    Starter (35 min, failed)
    Water pump (40 min)
  Alternator (60 min)
    Rotor (150 min, failed)
    Regulator (15 min)
  Control panel (45 min)
  Battery (10 min)
  Block heater (20 min, optional)
  """

const petrel = """
  Engine: V6 diesel (300 min)
    Fuel pump: FP-5 pump (55 min)
    Starter
    Water pump
  Drive: Hydraulic drive (180 min)
    Drive motor (70 min)
  Left track: Track (120 min)
  Right track: Track
  Battery (missing)
  Cab heater (25 min, optional)
  """

const generator_2 = """
  Engine: K3 diesel
    Fuel pump: FP-4 pump (failed)
    Starter
    Water pump
  Alternator
    Rotor
    Regulator
  Control panel
  Battery
  Block heater (optional, missing)
  """

const skua = """
  Engine: V6 diesel
    Fuel pump: FP-5 pump
    Starter
    Water pump
  Drive: Hydraulic drive
    Drive motor
  Left track: Track (failed)
  Right track: Track
  Battery
  Cab heater (optional)
  """

const generator_3 = """
  Engine: K3 diesel (failed)
    Fuel pump: FP-4 pump (missing)
    Starter
    Water pump
  Alternator
    Rotor
    Regulator (failed)
  Control panel
  Battery
  Block heater (optional)
  """

const spares = """
  Starter
  Water pump (failed)
  """

const machines: List<(Text, Shape, Text)> = [
  ("Generator 1", :generator, generator_1),
  ("Snowcat Petrel", :vehicle, petrel),
  ("Generator 2", :generator, generator_2),
  ("Snowcat Skua", :vehicle, skua),
  ("Generator 3", :generator, generator_3),
]

pub const midwinter: Station = build() catch _ { panic("the example's outlines are valid") }

fn build() -> Station {
  var built = Station()
  for (name, shape, text) in machines {
    machine = built.add_machine(name, shape)
    built = outline.with_outline(built, :machine(machine), text)
  }

  // A machine's parts go to the shelf when it's removed.
  crate = built.add_machine("Crate", :other)
  built = outline.with_outline(built, :machine(crate), spares)
  built.remove_machine(crate)

  rescue_vehicle = built.by_priority()[1]
  built.set_machine(rescue_vehicle, Machine {
    ..built.machines[rescue_vehicle],
    is_protected: true,
  })

  pumps = ["FP-4 pump", "FP-5 pump"].filter_map(name => kind_names.find(built, name))
  built.set_interchanges(pumps[0], pumps[1..])
  built
}
