import random
import ./helpers { station_of }
import ./layout { Holder, MachineId }
import ./outline

const truck = Holder.machine(MachineId(1))

// A truck with this outline, after some moves to anywhere, whether or not the part fits.
fn shuffled(text: Str, seed: Int, may_leave: Bool) -> Station {
  var built = station_of([("Truck", text)]), rng = random.new(seed)
  places = [Place.shelf] + built.positions.keys().map(slot => Place.fitted(slot))
  for _ in 0..rng.below(12) {
    (some(part), some(to)) = (rng.choice(built.parts.keys()), rng.choice(places)) else break
    if built.can_move(part, to) { built.move(part, to) }
    if may_leave and rng.below(2) == 0 and built.can_leave_in_place(part) {
      built.leave_in_place(part)
    }
  }

  built
}

test "wherever its parts have gone, a machine or a module is copied as it was outlined" {
  text = "Engine\n  Pump\n    Seal\n  Starter\n    Brush\nAlternator\n  Rotor\n"
  for seed in 0..200 {
    built = shuffled(text, seed, false)
    expect outline.write(built, truck) == text

    var stocked = copy built
    spare = stocked.add_part(built.parts[PartId(1)], :shelf)
    copy_pieces(built, PartId(1), edit stocked, spare)
    expect outline.write(stocked, :part(spare)) == "Pump\n  Seal\nStarter\n  Brush\n"
  }
}

test "a copy ends even where each of two modules has been inside the other" {
  for seed in 0..200 {
    built = shuffled("Box\n  Box\n    Box\n      Box (missing)", seed, true)
    expect outline.write(built, truck).lines().size <= built.positions.size

    var stocked = copy built
    spare = stocked.add_part(built.parts[PartId(1)], :shelf)
    copy_pieces(built, PartId(1), edit stocked, spare)
    expect stocked.contents(spare).size <= built.positions.size
  }
}
