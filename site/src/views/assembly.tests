import test_tabs { BoundingBox, BrowserTab, css }
import ../browsing { open_station, shelf_of }
import ../example
import ../rules/outline
import ../rules/station { Station }

with test_tabs

fn example_with(text: Str) -> Station {
  var built = example.midwinter
  machine = built.add_machine("New", :generator)
  outline.with_outline(built, :machine(machine), text)
}

// The browser rounds to a fraction of a pixel.
fn is_inside(inner: BoundingBox, outer: BoundingBox) -> Bool {
  inner.x >= outer.x - 0.1
    and inner.y >= outer.y - 0.1
    and inner.x + inner.width <= outer.x + outer.width + 0.1
    and inner.y + inner.height <= outer.y + outer.height + 0.1
}

fn expect_whole_names(tab: BrowserTab) {
  (names, rows) = (tab.bounding_boxes(css(".line .name")), tab.bounding_boxes(css(".line")))
  expect names.size == rows.size
  for at, name in names { expect is_inside(name, rows[at]) }
  expect not tab.overflows_horizontally(css(".line, .name"))
}

const sensors = """
  Engine
    Primary fuel water separator
    Coolant temperature sensor
    Exhaust gas temperature probe
  """

test "a long name has its own row, and each of its lines opens and drags its own part" {
  (width, height) = each((1440, 900), (390, 800))
  tab = open_station(example_with(sensors))
  tab.resize(width, height)
  expect_whole_names(tab)

  name = css(".name", text: "Primary fuel water separator")
  depth = tab.bounding_box(name).height
  for y in [4.0, depth / 2.0, depth - 4.0] {
    tab.point_at(name, 8.0, y)
    tab.pointer_down()
    tab.pointer_up()
    expect tab.texts(css(".about strong")) == ["Primary fuel water separator #51"]
    tab.press("escape")

    tab.point_at(name, 8.0, y)
    tab.pointer_down()
    tab.point_at(css(".shelf h2"), 10.0, 8.0)
    tab.pointer_up()
    expect shelf_of(tab)[2..] == ["Primary fuel water separator #51"]
    tab.press("ctrl+z")
  }
}

test "a missing part's name can be read seven levels down" {
  (width, height) = each((1440, 900), (390, 800))
  tab = open_station(
    example_with("Engine\n Head\n  Rocker\n   Valve\n    Cap\n     Clip\n      Spring (missing)")
  )
  tab.resize(width, height)
  expect_whole_names(tab)

  // It's on one line, as it is where there's room.
  spring = tab.bounding_box(css(".name", text: "Spring"))
  expect spring.height == tab.bounding_box(css(".name", text: "Head")).height
}
