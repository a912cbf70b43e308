import test_tabs { BrowserTab, TabStorageArea, css, open_tab }
import ../browsing { add_spare, open_example, open_station, pick, shelf_of }
import ../rules/helpers { station_of }

with test_tabs

fn names(tab: BrowserTab) -> List<Text> { tab.texts(css(".machine h2")) }

fn choose(tab: BrowserTab, item: Str) {
  tab.click("Station file")
  tab.click(item)
}

fn open_copy(tab: BrowserTab, text: Str) {
  tab.add_file("copy.json", "application/json", text.bytes)
  tab.click("Station file")
  tab.type("Open a copy…", "copy.json")
}

test "a downloaded copy opens in another browser, with its spring list" {
  tab = open_example()
  tab.click("Done with swap 4")
  choose(tab, "Download a copy")
  other = open_tab("/", browser: "laptop")
  open_copy(other, tab.downloads()[0].text())
  expect other.texts(css(".tag.away")) == ["#46"]
}

test "a struck-off part's number isn't given again, after a reload or in a downloaded copy" {
  tab = open_example()
  pick(tab, 49, "Strike off the records")
  tab.reload()
  add_spare(tab, "Battery")
  expect shelf_of(tab).last() == "Battery #50"

  pick(tab, 50, "Strike off the records")
  choose(tab, "Download a copy")
  choose(tab, "Start empty")
  tab.click("Replace")
  add_spare(tab, "Battery")
  expect shelf_of(tab).last() == "Battery #1"
  open_copy(tab, tab.downloads()[0].text())
  tab.click("Replace")
  add_spare(tab, "Battery")
  expect shelf_of(tab).last() == "Battery #51"
}

// The example as earlier versions wrote it, which had only these fields.
fn earlier_example() -> Text {
  saved = json.parse(json.encode(example.midwinter))
  fields = ["machines", "kinds", "interchanges", "positions", "parts", "now", "home"]
  "\{{fields.map(name => "{json.quote(name)}:{saved.at(name).json()}").join(",")}}"
}

test "a station that an earlier version saved or downloaded goes on from its highest number" {
  tab = open_station(Station())
  if each(true, false) {
    open_copy(tab, earlier_example())
  } else {
    tab.store(:unsent, "station", earlier_example())
    tab.reload()
  }

  expect tab.count(css(".alert")) == 0
  pick(tab, 49, "Strike off the records")
  add_spare(tab, "Battery")
  expect shelf_of(tab).last() == "Battery #50"
}

test "a file that's something else, or that puts a part in no machine, is refused" {
  tab = open_station(station_of([("A", "Pump")]))
  saved = json.encode(station_of([("B", "Pump")]))
  stranded = saved.replace(`"site":{"machine":1}`, `"site":{"machine":7}`)
  for text in ["hello", "\{}", `{"name":"x"}`, stranded] {
    open_copy(tab, text)
    expect tab.count(css(".toast[data-kind=error]")) > 0 and tab.count(css("dialog")) == 0
    expect names(tab) == ["A"]
    tab.reload()
  }
}

test "the example gives way at once, but someone's own station needs a yes" {
  tab = open_example()
  tab.click("Start your own")
  expect names(tab).is_empty() and not tab.is_visible("Start your own")

  tab.store(:unsent, "station", json.encode(station_of([("A", "Pump")])))
  choose(tab, "Load the example")
  tab.click("Cancel")
  expect names(tab) == ["A"]
  choose(tab, "Start empty")
  tab.click("Replace")
  expect names(tab).is_empty()
  tab.click("Undo")
  expect names(tab) == ["A"]
}

// A test can't kill its browser. Of the areas that last, only this one outlasts that.
test "the station is saved where a crash or a power cut can't undo it" {
  tab = open_example()
  tab.click("Done with swap 1")
  expect tab.stored(:unsent, "station") is not none and tab.stored_keys(:local).is_empty()
}

test "a station that an earlier version saved is kept, and doesn't come back once it's replaced" {
  tab = open_example()
  tab.store(:local, "station", json.encode(station_of([("A", "Pump")])))
  tab.reload()
  tab.click("Protect A")
  tab.reload()
  expect tab.attribute("Protect A", "aria-pressed") == "true"
  choose(tab, "Load the example")
  tab.click("Replace")
  tab.reload()
  expect names(tab).size == 5
}

test "the page says so if what was saved can't be read" {
  tab = open_example()
  expect tab.count(css(".alert")) == 0
  tab.store(each(TabStorageArea.unsent, :local), "station", "damaged")
  tab.reload()
  expect tab.has_text(css(".alert"), "couldn't be read")
}
