import test_tabs { css, open_tab }
import ./pages { choose, mounted, open_panel, open_with, panels, show_panel, verdict }
import ./rules/attenuators { Attenuator, Decibels }
import ./rules/example
import ./rules/fridge { Fridge }
import ./rules/line { Line }
import ./rules/plate_edits
import ./rules/helpers { faint_fridge, small_fridge, table_of }

with test_tabs

// These figures are from a separate program, which integrated the tables in small steps.
test "the first visit answers for the example" {
  tab = open_tab("/")
  expect verdict(tab) == "42 more Drive lines fit"
  expect tab.texts(css(".kinds .spare")) == ["+42", "+59", "+925", "+896"]
  expect tab.texts(css(".extensions li")) == [
    "Stainless steel, Phosphor bronze and PTFE, from 100 mK down to 20 mK.",
    "Cupronickel and Niobium-titanium, from 50 mK down to 20 mK.",
  ]
  expect tab.texts(css(".verdict p"))
    == ["Cold plate runs out first. It has 146 µW to spare, and each line brings it 3.41 µW."]
}

test "each kind of line has its own answer" {
  tab = open_with(small_fridge())
  expect verdict(tab) == "6 more Drive lines fit"
  choose(tab, "Sensor")
  expect verdict(tab) == "25 more Sensor lines fit"
  expect tab.texts(css(".verdict b")) == ["Upper"]
}

test "the sentence under the answer has the heat of the chosen kind" {
  var fridge = small_fridge()
  fridge.plates[1].capacity = 0.01
  tab = open_with(fridge)
  choose(tab, "Sensor")

  // Middle has 4,275 µW of load, and a drive line would bring it 1,395 µW.
  expect verdict(tab) == "11 more Sensor lines fit"
  expect tab.texts(css(".verdict p"))
    == ["Middle runs out first. It has 5.73 mW to spare, and each line brings it 495 µW."]
}

test "lines that bring no heat have no limit, and their table is still warned of" {
  tab = open_with(faint_fridge())
  expect verdict(tab) == "∞ Drive lines have no limit"
  expect tab.texts(css(".kinds .spare")) == ["+∞", "+∞"]
  expect tab.is_visible("Alloy, from 1 K down to 500 mK.")
}

test "plates that run out together are both named" {
  var fridge = small_fridge()
  fridge.plates[0].capacity = 0.8
  fridge.plates[2].capacity = 500e-6
  tab = open_with(fridge)
  expect verdict(tab) == "1 more Drive line fits"
  expect tab.texts(css(".verdict p")) == [
    "Upper and Lower run out together. Upper has 52.5 mW to spare, and each line brings it 49.5 mW.",
  ]
}

test "an overloaded plate leaves room for no line, even one that doesn't reach it" {
  var fridge = small_fridge()
  fridge.plates[2].capacity = 300e-6
  tab = open_with(fridge)
  expect tab.texts(css(".kinds .spare")) == ["+0", "+0"]
  expect tab.texts(css(".verdict p")) == ["Lower is already 7.5 µW over its capacity."]
}

test "a table that's extended gets a warning, which says how far" {
  var fridge = small_fridge()
  fridge.top = 120.0
  expect open_with(fridge).texts(css(".extensions li"))
    == ["Alloy, from 1 K down to 500 mK and from 100 K up to 120 K."]

  fridge.materials[0].table = table_of([(0.5, 0.5), (120.0, 120.0)])
  expect not open_with(fridge).is_visible(css(".extensions"))
}

// As many plates, kinds of line and attenuators as the page takes, with long names.
fn crowded_fridge() -> Fridge {
  var fridge = example.refrigerator()
  for at in [0, 2, 4, 6, 8] {
    plate_edits.insert(edit fridge, at) catch _ { panic("there's room") }
  }

  fridge.plates[8].name = "W".repeat(40)
  fridge.lines[0].name = "Microwave drive for the second processor"
  fridge.lines[0].attenuators =
    List.filled_by(12, at => Attenuator { decibels: Decibels(at + 1), plate: at % 10 })
  fridge.lines += List.filled(8, Line { ..fridge.lines[1], count: 1 })
  fridge
}

test "the tests' list of panels has all that the page has" {
  expect open_tab("/").texts(css("[role=tab]")) == panels
}

test "every panel fits a phone, however crowded the refrigerator" {
  set_time_limit(120s)
  counting = each("Count lines", "Count sets")
  for fridge in [example.refrigerator(), crowded_fridge()] {
    tab = open_with(fridge)
    tab.resize(360, 740)
    tab.click(counting)
    expect not tab.overflows_horizontally(css("[role=tablist]"))
    for panel in panels {
      show_panel(tab, panel)
      expect not tab.overflows_horizontally(css("html"))
    }
  }
}

test "the most decibels that ten plates can take are spread and compared" {
  set_time_limit(120s)
  var fridge = crowded_fridge()
  fridge.lines[0].attenuators = List.filled(12, Attenuator { decibels: 50, plate: 9 })
  tab = open_panel(fridge, "Lines")
  tab.click("Spread evenly")
  expect mounted(tab) == List.filled(10, "60 dB")
  tab.click("Compare")
  expect tab.texts(css(".total")) == ["600 dB"]
}

test "nothing that's pressed or typed at random breaks the page" {
  set_time_limit(180s)
  open_panel(small_fridge(), each(panels)).run_random_steps(40)
}
