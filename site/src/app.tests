import test_tabs { css, open_tab }
import ./browsing {
  conditions_of, open_example, open_station, outline_of, shelf_of, show_spring, start_own,
}
import ./rules/helpers { station_of }

with test_tabs

test "a first visit shows five machines that are each down for a different reason" {
  tab = open_tab("/")
  expect tab.texts(css(".machine h2"))
    == ["Generator 1", "Snowcat Petrel", "Generator 2", "Snowcat Skua", "Generator 3"]
  expect conditions_of(tab)
    == ["Down, 2 faults", "Down, 1 fault", "Down, 1 fault", "Down, 1 fault", "Down, 3 faults"]
  expect tab.texts(css(".tally")) == ["0 of 5 running"]
  expect shelf_of(tab) == ["Starter #48", "Water pump failed #49"]
}

test "README.md's first steps go as it says" {
  generator = """
    Engine (240 min)
      Fuel pump (50 min, failed)
      Starter (35 min)
    Battery (10 min, missing)
    """
  snowcat = """
    Engine
      Fuel pump
      Starter
    Battery
    Track (120 min, failed)
    """
  tab = start_own([("Generator", generator), ("Snowcat", snowcat)])
  expect tab.texts(css(".plan header > *")) == ["1 of 2 can run", "2 swaps, 2 h 50 min of work"]
  expect tab.texts(css(".step h4")) == ["Fuel pump #5 2 h 30 min", "Battery #7 20 min"]
  expect tab.texts(css(".why"))
    == ["Small piece. Changing the whole Engine would take 9 h 30 min more."]
  expect tab.texts(css(".stranded li")) == ["Snowcat Nothing can be spared for its Track."]

  for _ in 0..2 { tab.click("Done with swap 1") }
  expect tab.texts(css(".plan h2")) == ["1 of 2 running"]

  show_spring(tab)
  expect tab.texts(css(".summary")) == ["3 moves, 2 h 50 min of work"]
  expect tab.texts(css(".alert")) == ["Generator runs now, and won't after these moves."]
  expect tab.texts(css("tbody td:first-child")) == ["Battery", "Fuel pump", "Track"]

  tab.click("The ship has come")
  tab.click("Receive")
  expect tab.texts(css(".forecast")) == ["2 of 2 will run after these moves."]
  for _ in 0..6 { tab.click(css(".errand .primary")) }
  expect tab.count(css(".errand")) == 0 and tab.texts(css(".tally")) == ["2 of 2 running"]
}

test "the board shows each position, and lights only the machines that work" {
  good = "Engine\n  Pump\nHeater (optional, missing)"
  tab = open_station(station_of([("A", "Engine\n  Pump (failed)"), ("B", good), ("C", "")]))
  expect outline_of(tab, "A") == ["Engine #1", "Pump failed #2"]
  expect outline_of(tab, "B") == ["Engine #3", "Pump #4", "Heater (optional) missing"]
  expect conditions_of(tab) == ["Down, 1 fault", "Running", "No required positions"]
  expect tab.count(css(".portrait.lit")) == 1
    and tab.count(css("[aria-label=B] .portrait.lit")) == 1
  expect tab.texts(css(".tally")) == ["1 of 3 running"]
  expect tab.count(css(".lamps .lit")) == 1 and tab.count(css(".lamps .lit:nth-child(2)")) == 1
  expect tab.texts(css("[data-state=ailing] .tag")) == ["#1"]
}

test "all five machines are in view on a small laptop, and no screen is too wide for a phone" {
  tab = open_example()
  tab.resize(1280, 720)
  expect not tab.overflows_horizontally(css(".yard"))
  tab.resize(360, 740)
  tab.click("Done with swap 1")
  for screen in ["Spring 2", "Part types", "Workshop"] {
    tab.click(screen)
    expect not tab.overflows_horizontally(css("html"))
      and not tab.overflows_horizontally(css(".screen"))
  }
}

test "random use never breaks the page" {
  set_time_limit(120s)
  tab = open_example()
  tab.run_random_steps(120)
}
