// Helpers for the page's tests.
import json
import test_tabs { BrowserTab, css, open_blank_tab }
import ./example
import ./rules/station { Station }

pub fn open_station(saved: Station) -> BrowserTab {
  tab = open_blank_tab()
  tab.resize(1440, 900)
  tab.visit("/")
  if saved != example.midwinter { tab.store(:unsent, "station", json.encode(saved)) }
  tab
}

pub fn open_example() -> BrowserTab { open_station(example.midwinter) }

// The lines of a machine's outline, as they read.
pub fn outline_of(tab: BrowserTab, machine: Str) -> List<Text> {
  tab.texts(css(".machine[aria-label='{machine}'] .line-text"))
}

pub fn shelf_of(tab: BrowserTab) -> List<Text> { tab.texts(css(".shelf .line-text")) }
pub fn conditions_of(tab: BrowserTab) -> List<Text> { tab.texts(css(".machine .status")) }

// Opens the menu of the part with this number, and picks an item.
pub fn pick(tab: BrowserTab, number: Int, item: Str) {
  tab.click(css(".line .tag", text: "#{number}"))
  tab.click(item)
}

pub fn saved_in(tab: BrowserTab) -> Station {
  json.try_decode<Station>(tab.stored(:unsent, "station") else "") else panic("nothing is saved")
}
