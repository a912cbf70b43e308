import random
import test_tabs { BoundingBox, BrowserTab, css }
import ../browsing { open_station, shelf_of }
import ../example
import ../rules/helpers { station_of }
import ../rules/outline
import ../rules/station { Station }

with test_tabs

fn example_with(text: Str) -> Station {
  var built = example.midwinter
  machine = built.add_machine("New", :generator)
  outline.with_outline(built, :machine(machine), text)
}

// The browser rounds to a fraction of a pixel.
fn is_inside(inner: BoundingBox, outer: BoundingBox) -> Bool {
  inner.x >= outer.x - 0.1
    and inner.y >= outer.y - 0.1
    and inner.x + inner.width <= outer.x + outer.width + 0.1
    and inner.y + inner.height <= outer.y + outer.height + 0.1
}

fn expect_whole_names(tab: BrowserTab) {
  (names, rows) = (tab.bounding_boxes(css(".line .name")), tab.bounding_boxes(css(".line")))
  expect names.size == rows.size
  for at, name in names { expect is_inside(name, rows[at]) }
  expect not tab.overflows_horizontally(css(".line, .name"))
}

const sensors = """
  Engine
    Primary fuel water separator
    Coolant temperature sensor
    Exhaust gas temperature probe
  """

test "a long name has its own row, and each of its lines opens and drags its own part" {
  (width, height) = each((1440, 900), (390, 800))
  tab = open_station(example_with(sensors))
  tab.resize(width, height)
  expect_whole_names(tab)

  name = css(".name", text: "Primary fuel water separator")
  depth = tab.bounding_box(name).height
  for y in [4.0, depth / 2.0, depth - 4.0] {
    tab.point_at(name, 8.0, y)
    tab.pointer_down()
    tab.pointer_up()
    expect tab.texts(css(".about strong")) == ["Primary fuel water separator #51"]
    tab.press("escape")

    tab.point_at(name, 8.0, y)
    tab.pointer_down()
    tab.point_at(css(".shelf h2"), 10.0, 8.0)
    tab.pointer_up()
    expect shelf_of(tab)[2..] == ["Primary fuel water separator #51"]
    tab.press("ctrl+z")
  }
}

test "a missing part's name can be read seven levels down" {
  (width, height) = each((1440, 900), (390, 800))
  tab = open_station(
    example_with("Engine\n Head\n  Rocker\n   Valve\n    Cap\n     Clip\n      Spring (missing)")
  )
  tab.resize(width, height)
  expect_whole_names(tab)

  // It's on one line, as it is where there's room.
  spring = tab.bounding_box(css(".name", text: "Spring"))
  expect spring.height == tab.bounding_box(css(".name", text: "Head")).height
}

const vocabulary = ["Fan", "oil", "temperature", "separator", "hydraulic", "1R-0750"]
const unbroken = "Kraftstoffhochdruckpumpenantriebsrad"

// An outline that goes seven levels down, and has a second line at each on the way back.
fn crowded_outline(edit rng: random.Rng) -> Text {
  var text = ""
  for at, depth in [0, 1, 2, 3, 4, 5, 6, 6, 6, 5, 4, 3, 2, 1, 0] {
    name = if rng.below(8) == 0 {
      unbroken.repeat(1 + rng.below(2))
    } else {
      List.filled_by(1 + rng.below(5), _ => vocabulary[rng.below(vocabulary.size)]).join(" ")
    }

    state = ["", "", "", "failed", "missing"][rng.below(if at < 6 { 4 } else { 5 })]
    need = if at > 5 and rng.below(4) == 0 { "optional" } else { "" }
    text.add("{"  ".repeat(depth)}{name}: T{depth} ({state}, {need})\n")
  }

  text
}

// Its cards are as narrow as they get. Its rows have swaps' numbers and every kind of fault.
fn crowded_station(seed: Int) -> Station {
  var rng = random.new(seed)
  outlines = List.filled_by(3, _ => crowded_outline(edit rng))
  var built = station_of(
    [("A", outlines[0][..]), ("B", outlines[1][..])] + List.filled(5, ("Sledge", "")),
    shelf: outlines[2],
  )
  for part in built.parts.keys() {
    if not built.slots_of(:part(part)).is_empty() or rng.below(3) > 0 { continue }
    if built.parts[part].is_failed {
      built.rehome(part, :shelf)
      built.mark_replaced(part)
    } else if rng.choice(built.positions.keys()) is some(slot)
        and built.now.occupant(slot) is none {
      built.move(part, :fitted(slot))
    }
  }

  built
}

test "however a row is crowded, its name is whole, covers nothing, and breaks only a long word" {
  set_time_limit(120s)
  tab = open_station(crowded_station(each(0..4)))
  for (width, height) in [(1440, 2400), (1000, 2400), (390, 4000), (320, 4000)] {
    tab.resize(width, height)
    expect_whole_names(tab)

    (names, boxes) = (tab.texts(css(".line .name")), tab.bounding_boxes(css(".line .name")))
    rows = tab.bounding_boxes(css(".line"))
    marks = tab.bounding_boxes(css(".line :is(.tag, .fault, .step-number)"))
    expect names.size > 30 and marks.all(mark => rows.any(row => is_inside(mark, row)))
    for at, box in boxes {
      expect rows.count(row => row.overlaps(box)) == 1
      expect not marks.any(mark => mark.width > 1.0 and mark.overlaps(box))

      // A line may end at a space or a hyphen, and none is more than 20 pixels high.
      most_lines = names[at].replace("-", " ").split(' ').list().sum(word => 1 + word.size / 12 * 6)
      expect box.height <= 20.0 * F64(most_lines)
    }
  }
}

test "a click or a drag on the top or the bottom of any name takes that name's part" {
  set_time_limit(120s)
  built = crowded_station(4)
  tab = open_station(built)
  tab.resize(each(1440, 390), 4000)
  for part in built.parts.keys().filter(it => Int(it) % 4 == 3) {
    name = css("[data-line={lines.part_id(built, part)}] .name")
    box = tab.bounding_box(name)
    tab.point_at(name, 2.0, 2.0)
    tab.pointer_down()
    tab.pointer_up()
    expect tab.texts(css(".about strong")) == [words.part_name(built, part)]
    tab.press("escape")

    tab.point_at(name, box.width - 2.0, box.height - 2.0)
    tab.pointer_down()
    tab.point_at(css("h1"), 4.0, 4.0)
    expect tab.texts(css(".load strong")) == [words.part_name(built, part)]
    tab.pointer_up()
  }
}
