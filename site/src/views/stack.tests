import test_tabs { BrowserTab, css }
import ../pages { choose, open_with }
import ../rules/helpers { small_fridge }
import ../rules/line { Line }

with test_tabs

// Returns each part of the lowest plate's bar, with its tooltip and its style.
fn lowest_bar(tab: BrowserTab) -> List<Text> {
  parts = "[aria-label='Load on Lower'] .bar i"
  List.filled_by(tab.count(css(parts)), at => {
    part = css("{parts}:nth-of-type({at + 1})")
    "{tab.attribute(part, "data-tip") else "excess"} | {tab.attribute(part, "style") else ""}"
  })
}

test "each plate shows its load, its sources and its room" {
  tab = open_with(small_fridge())
  expect tab.texts(css(".plate")) == ["10 K", "1 K", "500 mK"]
  expect tab.texts(css(".sum"))
    == ["748 mW of 2 W · 37%", "4.28 mW of 20 mW · 21%", "308 µW of 1 mW · 31% 2% of it is a guess"]
  expect tab.texts(css(".sources")) == [
    "Drive 99 mW Sensor 149 mW Other 500 mW",
    "Drive 2.79 mW Sensor 1.49 mW",
    "Drive 208 µW Other 100 µW",
  ]
  expect tab.texts(css(".room")) == ["Room for 25", "Room for 11", "Runs out after 6"]
  choose(tab, "Sensor")
  expect tab.texts(css(".room")) == ["Runs out after 25", "Room for 31"]
}

test "a third kind of line is listed with its own heat" {
  var fridge = small_fridge()
  fridge.lines.push(Line { name: "Heater", count: 4, cables: [0], signal: 10.0 })

  // Each brings 49.5 mW by its wire, and 10 mW of signal.
  expect open_with(fridge).texts(css(".sources"))[0]
    == "Drive 99 mW Sensor 149 mW Heater 238 mW Other 500 mW"
}

test "a bar is divided by source, and then shows what the extra lines would take" {
  tab = open_with(small_fridge())
  expect lowest_bar(tab) == [
    "Other load, 100 µW | width: 10%;",
    "Drive: conduction beyond a table, 7.5 µW | width: 0.75%;",
    "Drive: attenuators, 198 µW | width: 19.8%;",
    "Drive: leftover signal, 2 µW | width: 0.2%;",
    "6 more would add 623 µW | width: 62.25%;",
  ]
  tab.click("Load only")
  expect lowest_bar(tab).size == 4 and lowest_bar(tab)[0] == "Other load, 100 µW | width: 32.52%;"
}

test "an overloaded plate's bar marks the excess" {
  var fridge = small_fridge()
  fridge.plates[2].capacity = 246e-6
  tab = open_with(fridge)
  expect lowest_bar(tab).last() == "excess | width: 20%;"
  expect tab.texts(css(".plate.hot")) == ["500 mK"] and tab.is_visible("Overloaded")
}

test "a plate with no load at all is still drawn" {
  var fridge = small_fridge()
  for edit line in fridge.lines { line.count = 0 }
  fridge.plates[2].other_load = 0.0
  tab = open_with(fridge)
  tab.click("Load only")
  expect lowest_bar(tab).is_empty()
  expect tab.texts(css(".sum"))[2] == "0 W of 1 mW · 0% 0% of it is a guess"
}

test "a line is drawn only as far as it reaches" {
  tab = open_with(small_fridge())
  expect tab.count(css(".kind-0 .strands")) == 3 and tab.count(css(".kind-1 .strands")) == 2
}

test "the extra lines in a bar are of the chosen kind" {
  tab = open_with(small_fridge())
  choose(tab, "Sensor")
  extra = css("[aria-label='Load on Middle'] .extra")
  expect tab.attribute(extra, "data-tip") == "25 more would add 12.4 mW"
  expect tab.texts(css(".attenuator")) == ["10", "20"]
}
