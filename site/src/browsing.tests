// Helpers for the page's tests.
import json
import test_tabs { BrowserTab, css, open_blank_tab }
import ./example
import ./rules/station { Station }

pub fn open_station(saved: Station) -> BrowserTab {
  tab = open_blank_tab()
  tab.resize(1440, 900)
  tab.visit("/")
  if saved != example.midwinter { tab.store(:unsent, "station", json.encode(saved)) }
  tab
}

pub fn open_example() -> BrowserTab { open_station(example.midwinter) }

// Presses Start your own, and types each machine's name and outline as a newcomer would.
pub fn start_own(machines: [(Str, Str)]) -> BrowserTab {
  tab = open_example()
  tab.click("Start your own")
  for (name, text) in machines { add_machine(tab, name, text) }
  tab
}

// The example, once its plan's five swaps have been made.
pub fn after_the_plan() -> BrowserTab {
  tab = open_example()
  for _ in 0..5 { tab.click("Done with swap 1") }
  tab
}

// The tab's label also has a count, while any part is away from its home.
pub fn show_spring(tab: BrowserTab) { tab.click(css("[role=tab]", showing: "Spring")) }

// The lines of a machine's outline, as they read.
pub fn outline_of(tab: BrowserTab, machine: Str) -> List<Text> {
  tab.texts(css(".machine[aria-label='{machine}'] .line-text"))
}

pub fn shelf_of(tab: BrowserTab) -> List<Text> { tab.texts(css(".shelf .line-text")) }
pub fn conditions_of(tab: BrowserTab) -> List<Text> { tab.texts(css(".machine .status")) }

// Opens the menu of the part with this number, and picks an item.
pub fn pick(tab: BrowserTab, number: Int, item: Str) {
  tab.click(css(".line .tag", text: "#{number}"))
  tab.click(item)
}

pub fn add_machine(tab: BrowserTab, name: Str, text: Str) {
  tab.click("Add a machine")
  tab.type("Name", name)
  tab.type("Outline", text)
  tab.click("Add")
}

// Opens the form for a spare of this type, and leaves it open.
pub fn start_spare(tab: BrowserTab, kind: Str) {
  tab.click("Add a spare")
  tab.type("Type of part", kind)
}

pub fn add_spare(tab: BrowserTab, kind: Str) {
  start_spare(tab, kind)
  tab.press("enter")
}

// Ticks or unticks one of the open form's boxes. Tab first closes any list of types that's over it.
pub fn toggle(tab: BrowserTab, label: Str) {
  tab.press("tab")
  tab.click(css("label", showing: label))
}

pub fn saved_in(tab: BrowserTab) -> Station {
  json.try_decode<Station>(tab.stored(:unsent, "station") else "") else panic("nothing is saved")
}
