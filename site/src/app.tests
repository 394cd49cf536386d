// The page as a whole. Each of its parts is tested beside the view that draws it.
import test_tabs { css, open_tab }
import ./pages { enter, mounted, open_panel, open_with, panels, show_panel, spares, verdict }
import ./rules/attenuators { Attenuator, Decibels }
import ./rules/example
import ./rules/fridge { Fridge }
import ./rules/line { Line }
import ./rules/plate_edits
import ./rules/helpers { small_fridge }

with test_tabs

test "the example in README.md comes out as it says" {
  tab = open_tab("/")
  (sentence, present) = (css(".verdict p"), css(".ways tr:has(.now)"))
  expect verdict(tab) == "42 more Drive lines fit" and spares(tab) == "+42 +59 +925 +896"
  expect tab.texts(sentence)
    == ["Cold plate runs out first. It has 146 µW to spare, and each line brings it 3.41 µW."]
  expect tab.has_text(css(".extensions"), "Some of this heat is a guess")

  show_panel(tab, "Plates")
  expect tab.value("Capacity of Cold plate") == "250 µW"
  enter(tab, "Capacity of Cold plate", "300 uW")
  expect verdict(tab) == "57 more Drive lines fit" and tab.has_text(sentence, "196 µW to spare")

  show_panel(tab, "Compare")
  expect tab.has_text(css(".introduction"), "Compare 185 ways to spread the same 60 dB")
  expect tab.texts(present) == ["0 20 0 20 20 +57 Cold plate 0.00277 Now"]
  tab.click("Use 0 / 20 / 10 / 10 / 20")
  expect mounted(tab) == ["", "20 dB", "10 dB", "10 dB", "20 dB"]
  expect verdict(tab) == "323 more Drive lines fit"
  expect tab.texts(present) == ["0 20 10 10 20 +323 Mixing chamber 0.0051 Now"]

  for _ in 0..2 { tab.click("Undo") }
  expect verdict(tab) == "42 more Drive lines fit"
}

// As many plates, kinds of line and attenuators as the page takes, with long names.
fn crowded_fridge() -> Fridge {
  var fridge = example.refrigerator()
  for at in [0, 2, 4, 6, 8] {
    plate_edits.insert(edit fridge, at) catch _ { panic("there's room") }
  }

  fridge.plates[8].name = "W".repeat(40)
  fridge.lines[0].name = "Microwave drive for the second processor"
  fridge.lines[0].attenuators =
    List.filled_by(12, at => Attenuator { decibels: Decibels(at + 1), plate: at % 10 })
  fridge.lines += List.filled(8, Line { ..fridge.lines[1], count: 1 })
  fridge
}

test "the tests' list of panels has all that the page has" {
  expect open_tab("/").texts(css("[role=tab]")) == panels
}

test "every panel fits a phone, however crowded the refrigerator" {
  set_time_limit(120s)
  counting = each("Count lines", "Count sets")
  for fridge in [example.refrigerator(), crowded_fridge()] {
    tab = open_with(fridge)
    tab.resize(360, 740)
    tab.click(counting)
    expect not tab.overflows_horizontally(css("[role=tablist]"))
    for panel in panels {
      show_panel(tab, panel)
      expect not tab.overflows_horizontally(css("html"))
    }
  }
}

test "the most decibels that ten plates can take are spread and compared" {
  set_time_limit(120s)
  var fridge = crowded_fridge()
  fridge.lines[0].attenuators = List.filled(12, Attenuator { decibels: 50, plate: 9 })
  tab = open_panel(fridge, "Lines")
  tab.click("Spread evenly")
  expect mounted(tab) == List.filled(10, "60 dB")
  tab.click("Compare")
  expect tab.texts(css(".total")) == ["600 dB"]
}

test "nothing that's pressed or typed at random breaks the page" {
  set_time_limit(180s)
  open_panel(small_fridge(), each(panels)).run_random_steps(40)
}
