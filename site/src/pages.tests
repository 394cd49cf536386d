// What the page tests share.
import json
import test_tabs { BrowserTab, css, open_blank_tab }
import ./rules/fridge { Fridge }

pub const panels: List<Text> = ["Compare", "Plates", "Lines", "Sets", "Cables", "Materials"]

// Tabs share what's saved, unless each is given a `browser` of its own.
pub fn open_with(fridge: Fridge, browser: Str = "tab") -> BrowserTab {
  tab = open_blank_tab(browser: browser)
  tab.store(:local, "refrigerator", json.encode(fridge))
  tab.visit("/")
  tab
}

pub fn choose(tab: BrowserTab, line: Str) { tab.click(css(".kinds strong", text: line)) }

// The page's answer, such as "6 more Drive lines fit".
pub fn verdict(tab: BrowserTab) -> Text {
  tab.texts(css(".verdict .figure, .verdict h2")).join(" ")
}

// How many more of each kind of line fit, such as "+42 +59 +925 +896".
pub fn spares(tab: BrowserTab) -> Text { tab.texts(css(".kinds .spare")).join(" ") }

// The chosen line's attenuators on each plate, as they're drawn.
pub fn mounted(tab: BrowserTab) -> List<Text> { tab.texts(css(".mounts")) }

pub fn enter(tab: BrowserTab, field: Str, text: Str) {
  tab.type(field, text)
  tab.press("enter")
}

pub fn show_panel(tab: BrowserTab, panel: Str) { tab.click(css("[role=tab]", text: panel)) }

pub fn open_panel(fridge: Fridge, panel: Str) -> BrowserTab {
  tab = open_with(fridge)
  show_panel(tab, panel)
  tab
}

// Each notice's text, without that of the button that dismisses it.
pub fn notices(tab: BrowserTab) -> List<Text> {
  tab.texts(css(".toast")).map(text => text.replace(" ×", ""))
}

// Two tables for Stainless steel. The low one is 100 times too low, and lets 48 Drive lines fit.
pub const steel_rows = "0.01 0.001\n4 0.27\n300 15.3"
pub const low_rows = "0.01 0.000008\n4 0.0027\n300 0.153"

pub fn use_table(tab: BrowserTab, material: Str, text: Str) {
  tab.type("Table of {material}", text)
  tab.click("Use this table")
}

pub fn stored_fridge(tab: BrowserTab) -> Fridge {
  json.try_decode<Fridge>(tab.stored(:local, "refrigerator") else "") else panic("none is saved")
}

// Types a number for each of the example's kinds of line, under Sets.
pub fn enter_set(tab: BrowserTab, numbers: [Int]) {
  tab.click("Sets")
  for kind, name in ["Drive", "Flux", "Readout", "DC bias"] {
    enter(tab, "{name} lines of the set", "{numbers[kind]}")
  }
}

// The numbers that the Sets panel shows, such as "8 8 1 0".
pub fn shown_set(tab: BrowserTab) -> Text {
  tab.click("Sets")
  names = tab.texts(css(".kinds strong"))
  names.map(name => tab.value("{name} lines of the set")).join(" ")
}

pub fn open_text(tab: BrowserTab, text: Str) {
  tab.add_file("fridge.json", "application/json", text.bytes)
  tab.type(css("input[type=file]"), "fridge.json")
}

// The example, as it was saved and downloaded before there were sets.
pub const example_before_sets: Str = embed "before_sets.json"
