import test_tabs { css, wait }
import ../browsing { open_example }

with test_tabs

test "each swap's number is on the part that it takes and on the position that it fills" {
  tab = open_example()
  givers =
    [1, 2, 3, 4, 5].flat_map(number => tab.texts(css(".line:has([data-gives='{number}']) .tag")))
  expect givers == ["#48", "#42", "#7", "#46", "#30"]
  takers = [1, 2, 3, 4, 5].map(
    number => tab.attribute(css(".line:has([data-takes='{number}'])"), "data-line") else ""
  )
  expect takers == ["part-1-2", "machine-1-2", "part-42-2", "machine-2-5", "part-20-1"]
}

test "pointing at a swap draws an arrow from its part to its position" {
  tab = open_example()
  tab.hover(css(".step", showing: "Battery #46"))
  wait(100ms)
  arrow = tab.bounding_box(css(".shaft"))
  from = tab.bounding_box(css("[data-line=machine-5-4]"))
  to = tab.bounding_box(css("[data-line=machine-2-5]"))
  expect (arrow.x - (to.x + to.width)).abs() < 15.0
    and (arrow.x + arrow.width - from.x).abs() < 15.0
  expect tab.count(css(".line.spotlit")) == 2

  tab.hover(css("h1"))
  expect tab.count(css(".shaft")) == 0
}
