// The page as a whole. Each of its parts is tested beside the view that draws it.
import test_tabs { css, open_tab }
import ./pages { mounted, open_panel, open_with, panels, show_panel }
import ./rules/attenuators { Attenuator, Decibels }
import ./rules/example
import ./rules/fridge { Fridge }
import ./rules/line { Line }
import ./rules/plate_edits
import ./rules/helpers { small_fridge }

with test_tabs

// As many plates, kinds of line and attenuators as the page takes, with long names.
fn crowded_fridge() -> Fridge {
  var fridge = example.refrigerator()
  for at in [0, 2, 4, 6, 8] {
    plate_edits.insert(edit fridge, at) catch _ { panic("there's room") }
  }

  fridge.plates[8].name = "W".repeat(40)
  fridge.lines[0].name = "Microwave drive for the second processor"
  fridge.lines[0].attenuators =
    List.filled_by(12, at => Attenuator { decibels: Decibels(at + 1), plate: at % 10 })
  fridge.lines += List.filled(8, Line { ..fridge.lines[1], count: 1 })
  fridge
}

test "the tests' list of panels has all that the page has" {
  expect open_tab("/").texts(css("[role=tab]")) == panels
}

test "every panel fits a phone, however crowded the refrigerator" {
  set_time_limit(120s)
  counting = each("Count lines", "Count sets")
  for fridge in [example.refrigerator(), crowded_fridge()] {
    tab = open_with(fridge)
    tab.resize(360, 740)
    tab.click(counting)
    expect not tab.overflows_horizontally(css("[role=tablist]"))
    for panel in panels {
      show_panel(tab, panel)
      expect not tab.overflows_horizontally(css("html"))
    }
  }
}

test "the most decibels that ten plates can take are spread and compared" {
  set_time_limit(120s)
  var fridge = crowded_fridge()
  fridge.lines[0].attenuators = List.filled(12, Attenuator { decibels: 50, plate: 9 })
  tab = open_panel(fridge, "Lines")
  tab.click("Spread evenly")
  expect mounted(tab) == List.filled(10, "60 dB")
  tab.click("Compare")
  expect tab.texts(css(".total")) == ["600 dB"]
}

test "nothing that's pressed or typed at random breaks the page" {
  set_time_limit(180s)
  open_panel(small_fridge(), each(panels)).run_random_steps(40)
}
