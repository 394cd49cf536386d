// How long a field keeps what's typed in it, and the reason under it.
import test_tabs { BrowserTab, css, open_tab }
import ../pages { choose, enter, open_panel, show_panel, spares }
import ../rules/example

with test_tabs

fn enter_for_flux_elsewhere(field: Str, text: Str) {
  other = open_tab("/")
  show_panel(other, "Lines")
  choose(other, "Flux")
  enter(other, field, text)
}

fn open_half_typed() -> BrowserTab {
  tab = open_panel(example.refrigerator(), "Lines")
  tab.type("Number fitted of Drive", "30")
  tab
}

test "what's being typed stays when another browser tab changes a figure" {
  tab = open_half_typed()
  enter_for_flux_elsewhere("Number fitted of Flux", "20")
  expect tab.value("Number fitted of Drive") == "30" and spares(tab) == "+42 +55 +919 +890"
  tab.press("enter")
  expect spares(tab) == "+36 +54 +905 +812"
}

test "what's being typed goes when another browser tab changes a name" {
  tab = open_half_typed()
  enter_for_flux_elsewhere("Name of Flux", "Bias")
  expect tab.texts(css(".kinds strong"))[1] == "Bias"
  expect tab.value("Number fitted of Drive") == "24" and spares(tab) == "+42 +59 +925 +896"
}

test "a reason stays through other entries and a move, and goes when something is added" {
  tab = open_panel(example.refrigerator(), "Lines")
  enter(tab, "Signal of Drive", "5 mW")
  reason: List<Text> = ["“5 mW” wasn't used. Enter a number, as in 1 dBm."]
  enter(tab, "Number fitted of Drive", "30")
  expect tab.texts(css(".problem")) == reason
  tab.type("Plate for attenuator 1", "50 K plate")
  expect tab.texts(css(".problem")) == reason
  tab.click("Add an attenuator")
  expect tab.count(css(".problem")) == 0 and tab.value("Signal of Drive") == "-5 dBm"
}

test "a reason goes after Spread evenly, even if that changes nothing, but not if it's refused" {
  tab = open_panel(example.refrigerator(), "Lines")
  tab.click("Spread evenly")
  for (kind, reasons) in [("Drive", 0), ("Readout", 1)] {
    choose(tab, kind)
    enter(tab, "Signal of {kind}", "5 mW")
    tab.click("Spread evenly")
    expect tab.count(css(".problem")) == reasons
  }
}
