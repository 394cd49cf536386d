// A click that's made straight from a field ends its entry, which may move things about the page.
import test_tabs { css }
import ./pages { enter, mounted, open_panel, spares, stored_fridge }
import ./rules/example

with test_tabs

const long_name = "Qubit drive, XY control"

test "Spread evenly is clicked straight after a longer name is typed" {
  (width, height) = each((1280, 800), (1366, 768), (768, 1024))
  tab = open_panel(example.refrigerator(), "Lines")
  tab.resize(width, height)
  tab.type("Name of Drive", long_name)
  tab.click("Spread evenly")
  expect stored_fridge(tab).lines[0].name == long_name and mounted(tab) == List.filled(5, "12 dB")
  expect spares(tab) == "+557 +62 +941 +912"
}

test "Fit sets is clicked straight after a refused number is corrected" {
  tab = open_panel(example.refrigerator(), "Sets")
  enter(tab, "Drive lines of the set", "4.5")
  tab.type("Drive lines of the set", "4")
  tab.click("Fit sets")
  expect tab.texts(css(".kinds small")) == ["28 fitted", "24 fitted", "5 fitted", "4 fitted"]
  expect spares(tab) == "+38 +50 +903 +854"
}
