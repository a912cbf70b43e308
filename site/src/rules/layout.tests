const truck = MachineId(1)
const sledge = MachineId(2)
const engine = PartId(1)
const pump = PartId(2)
const seal = PartId(3)
const spare = PartId(4)

fn place_in(holder: Holder) -> Place { :fitted(Slot { holder, number: 1 }) }

// A seal in a pump in an engine in the truck, and a spare on the shelf.
fn nested() -> Layout {
  var layout = Layout()
  for part in [engine, pump, seal, spare] { layout.add(part) }
  layout
    .moved(seal, place_in(:part(pump)))
    .moved(pump, place_in(:part(engine)))
    .moved(engine, place_in(:machine(truck)))
}

fn sites(layout: Layout) -> List<Site> { layout.spots.map((_, spot) => spot.site) }

test "a part carries everything inside it" {
  after = nested().moved(engine, place_in(:machine(sledge)))
  expect sites(after) == [:machine(sledge), :machine(sledge), :machine(sledge), :shelf]
  expect after.spots[seal].place == place_in(:part(pump))
}

test "what was in the way goes to the shelf, with its contents" {
  after = nested().moved(spare, place_in(:part(engine)))
  expect sites(after) == [:machine(truck), :shelf, :shelf, :machine(truck)]
  expect after.spots[seal].depth == 1
}

test "a piece can take the place of the assembly that it was in" {
  after = nested().moved(seal, place_in(:machine(truck)))
  expect sites(after) == [:shelf, :shelf, :machine(truck), :shelf]
}

test "a part can't go inside itself, or inside one that doesn't exist" {
  expect not nested().can_move(engine, place_in(:part(engine)))
  expect not nested().can_move(engine, place_in(:part(seal)))
  expect not nested().can_move(engine, place_in(:part(PartId(9))))
  expect nested().can_move(spare, place_in(:part(seal)))
}

test "a saved layout with a loop in it isn't read" {
  saved = json.encode(nested())
  expect json.try_decode<Layout>(saved) == nested()
  looped = saved.replace(`"holder":{"machine":1}`, `"holder":{"part":3}`)
  expect looped != saved and json.try_decode<Layout>(looped) is none
}
