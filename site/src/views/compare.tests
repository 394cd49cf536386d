import test_tabs { BrowserTab, css, open_tab }
import ../pages { choose, mounted, open_with, spares, verdict }
import ../rules/attenuators { Attenuator, Decibels }
import ../rules/example
import ../rules/helpers { small_fridge }
import ../rules/plate_edits

with test_tabs

fn rows(tab: BrowserTab) -> List<Text> { tab.texts(css(".ways tbody tr:has(.by-plate)")) }

// At 6 GHz, the top has 346.78 photons, and the plates have 34.230, 2.9968 and 1.2841.
test "the table has the present way and the best ones, from the quietest" {
  tab = open_with(small_fridge())
  expect tab.texts(css(".total")) == ["30 dB"]
  expect rows(tab)
    == ["0 10 20 +6 Lower 1.65 Now", "0 20 10 +10 Middle 1.8 Use", "10 20 0 +24 Upper 3.62 Use"]
}

test "using a way moves the attenuators, and gives what it promised" {
  tab = open_with(small_fridge())
  tab.click("Also list the ways that another beats")
  expect rows(tab).size == 9
  tab.click("Use 20 / 10 / 0")
  expect mounted(tab) == ["20 dB", "10 dB", ""] and verdict(tab) == "24 more Drive lines fit"
  expect tab.texts(css(".total")) == ["30 dB"]
}

test "the chart has a point for each way, which can be picked" {
  tab = open_with(small_fridge())
  expect tab.count(css(".mark:not(.best)")) == 9 and tab.count(css(".mark path")) == 1

  // The axes run from 0 to 25 lines over 76 to 500, and from 1 to 100 photons over 206 to 26.
  expect tab.attribute(css(".present"), "transform") == "translate(177.8 186.5)"
  tab.click(css(".mark.best[data-tip='0 / 20 / 10 dB: +10 lines, 1.8 photons']"))
  expect mounted(tab) == ["", "20 dB", "10 dB"]
  expect tab.attribute(css(".present"), "transform") == "translate(245.6 183)"
}

test "a better way is suggested until it's used" {
  tab = open_tab("/")
  expect tab.texts(css(".suggestion small"))
    == ["0 / 10 / 10 / 20 / 20 dB: +42 lines, 0.00196 photons"]
  tab.click(css(".suggestion"))
  expect tab.count(css(".suggestion")) == 0
    and tab.has_text(css(".suggestions"), "None of these ways fits more")
}

test "a way out of an overload is suggested, if there is one" {
  var fridge = small_fridge()
  fridge.lines[0].move_attenuators([2, 2])
  tab = open_with(fridge)
  expect verdict(tab) == "0 more Drive lines fit"
  tab.click(css(".suggestion"))
  expect verdict(tab) == "6 more Drive lines fit"

  fridge.plates[0].other_load = 3.0
  expect open_with(fridge).is_visible("None of these ways ends the overload.")
}

test "the page says when it hasn't tried every way, or has none to try" {
  var fridge = small_fridge()
  fridge.lines[0].attenuators =
    List.filled_by(8, at => Attenuator { decibels: Decibels.units(1 << at), plate: 0 })
  tab = open_with(fridge)
  expect tab.has_text(css(".alert"), "leave 2 of the smallest attenuators in place")
  choose(tab, "Sensor")
  expect tab.has_text(css(".empty"), "Sensor lines have no attenuators")
}

test "both a roomier and a quieter way are suggested, for whichever kind is chosen" {
  var fridge = small_fridge()
  fridge.lines[0].move_attenuators([0, 2])
  fridge.lines.reverse()
  tab = open_with(fridge)
  choose(tab, "Drive")
  expect tab.texts(css(".suggestion small"))
    == ["0 / 20 / 10 dB: +10 lines, 1.8 photons", "0 / 10 / 20 dB: +6 lines, 1.65 photons"]
  tab.click(css(".suggestion strong", text: "Most lines for no more noise"))
  expect verdict(tab) == "10 more Drive lines fit"
}

test "while sets are counted, each way is scored by sets, and says so" {
  tab = open_tab("/")
  tab.click("Count sets")
  expect tab.has_text(css(".introduction"), "Compare 185 ways")
    and tab.has_text(css(".introduction"), "scored by extra sets")
  expect tab.is_visible("Extra sets →") and tab.is_visible(css(".ways th", text: "Extra sets"))
  expect rows(tab) == [
    "0 10 10 20 20 +5 Cold plate 0.00196 Use",
    "0 20 0 20 20 +5 Cold plate 0.00277 Now",
    "0 10 20 10 20 +6 Mixing chamber 0.00429 Use",
    "0 10 20 20 10 +7 Mixing chamber 0.00965 Use",
  ]
  expect tab.texts(css(".suggestion strong, .suggestion small"))
    == ["Least noise for no fewer sets", "0 / 10 / 10 / 20 / 20 dB: +5 sets, 0.00196 photons"]
  expect tab.count(css(".best[data-tip='0 / 10 / 20 / 20 / 10 dB: +7 sets, 0.00965 photons']")) == 1

  tab.click("Use 0 / 10 / 20 / 10 / 20")
  expect verdict(tab) == "6 more sets fit" and tab.texts(css(".verdict b")) == ["Mixing chamber"]
  expect spares(tab).starts_with("+143 ") and tab.texts(css(".total")) == ["60 dB"]
  expect tab.has_text(css(".suggestions"), "None of these ways fits more sets")
}

test "two ways that fit as many lines may not fit as many sets" {
  tab = open_tab("/")
  tab.click("Count sets")
  choose(tab, "Flux")
  tab.click("Also list the ways that another beats")
  for (counting, present, other) in [("sets", 5, 2), ("lines", 59, 59)] {
    tab.click("Count {counting}")
    expect rows(tab).any(row => row.starts_with("0 20 10 0 0 +{present} ") and row.ends_with("Now"))
    expect rows(tab).any(row => row.starts_with("0 20 0 10 0 +{other} "))
  }
}

// A set brings Middle 495 µW. Without the two Drive lines' signal, Middle has 3,525 µW to spare.
// That signal brings it 1,800 µW as things are, and 20 µW or less with 20 dB on Upper.
test "a kind with none in the set is scored by sets too, since its fitted lines' heat moves" {
  var fridge = small_fridge()
  fridge.plates[1].capacity = 6e-3
  fridge.lines[1].in_set = 1
  tab = open_with(fridge)
  tab.click("Count sets")
  expect verdict(tab) == "3 more sets fit"
  tab.click("Also list the ways that another beats")
  expect rows(tab).any(row => row.starts_with("20 10 0 +7 Middle"))
  tab.click("Use 20 / 10 / 0")
  expect verdict(tab) == "7 more sets fit"
}

// Each way is a row under the columns' headings, and nothing is cut off at the side.
fn expect_table(tab: BrowserTab) {
  expect tab.is_visible(css(".ways th", text: "Runs out first"))
  expect tab.bounding_box(css(".ways tr:has(.now)")).height < 64.0
  expect not tab.overflows_horizontally(css(".ways"))
  for column in 1..=5 {
    expect not tab.overflows_horizontally(css(".ways thead th:nth-child({column})"))
    expect not tab.overflows_horizontally(css(".ways tr:has(.now) > :nth-child({column})"))
  }
}

test "with six plates, the ways are a table in a window 1,300 pixels wide" {
  tab = open_tab("/")
  tab.resize(1300, 900)
  for target in ["Plates", "Add a plate below Still", "Compare"] { tab.click(target) }
  expect_table(tab)

  // All seven show whole.
  (list, last) = (tab.bounding_box(css(".ways")), tab.bounding_box("Use 10 / 20 / 0 / 0 / 20 / 10"))
  expect rows(tab).size == 7 and last.y + last.height <= list.y + list.height
}

// The panel is at its narrowest from 1,056 pixels, where it first stands beside the stack.
test "with up to six plates, the ways are a table in any window over 768 pixels wide" {
  set_time_limit(120s)
  var fridge = example.refrigerator()
  plate_edits.insert(edit fridge, 3)
  for _ in 0..each(0..6) { plate_edits.remove(edit fridge, 0) }
  tab = open_with(fridge)
  for width in [769, 1055, 1056, 1300, 1920] {
    tab.resize(width, 900)
    for counting in ["Count lines", "Count sets"] {
      tab.click(counting)
      expect_table(tab)
    }
  }
}

test "six plates that each have a fraction of a decibel still fit the narrowest table" {
  set_time_limit(120s)
  var fridge = example.refrigerator()
  plate_edits.insert(edit fridge, 3)
  fridge.lines[0].attenuators[0].decibels = 29
  tab = open_with(fridge)
  tab.resize(1056, 900)
  for target in ["Lines", "Spread evenly", "Compare"] { tab.click(target) }
  expect mounted(tab) == List.filled(6, "11.5 dB")
  expect_table(tab)
}
