// The browser has its own undo steps for what's typed in a field, which Ctrl+Z takes back.
import test_tabs { css }
import ./pages { choose, enter, mounted, open_panel, spares }
import ./rules/example

with test_tabs

test "Ctrl+Z doesn't give Drive the number that Flux had" {
  tab = open_panel(example.refrigerator(), "Lines")
  choose(tab, "Flux")
  enter(tab, "Number fitted of Flux", "24")
  choose(tab, "Drive")
  tab.click(each("Number fitted of Drive", "Signal of Drive"))
  tab.press("ctrl+z")
  tab.click("Compare")
  tab.reload()
  expect tab.texts(css(".kinds button"))[..2] == ["Drive 24 fitted +42", "Flux 24 fitted +51"]
}

test "Ctrl+Z doesn't give Drive's attenuator the size that Flux's had" {
  tab = open_panel(example.refrigerator(), "Lines")
  choose(tab, "Flux")
  for size in ["6 dB", "10 dB"] { enter(tab, "Size of attenuator 2", size) }
  choose(tab, "Drive")
  tab.click("Size of attenuator 2")
  tab.press("ctrl+z")
  tab.click("Compare")
  expect mounted(tab) == ["", "20 dB", "", "10 dB 10 dB", "20 dB"]
  expect spares(tab) == "+42 +59 +925 +896"
}

test "Ctrl+Z undoes fresh typing in a field, and Ctrl+Shift+Z redoes it" {
  (panel, field) = each(("Lines", "Signal of Drive"), ("Materials", "Table of Stainless steel"))
  tab = open_panel(example.refrigerator(), panel)
  before = tab.value(field)
  tab.type(field, "7")
  tab.press("ctrl+z")
  expect tab.value(field) == before
  tab.press("ctrl+shift+z")
  expect tab.value(field) == "7"
}
