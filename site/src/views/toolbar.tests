import json
import test_tabs { BrowserTab, css, open_blank_tab, open_tab }
import ../pages { choose, open_text, open_with, panels, spares, verdict }
import ../rules/helpers { small_fridge }

with test_tabs

// Downloads the refrigerator, changes the first `old_text` in the file, and opens that.
fn open_edited(tab: BrowserTab, old_text: Str, new_text: Str) {
  tab.click("Download")
  [download] = tab.downloads() else panic("there's one download")
  text = download.text()
  (before, some(after)) = text.cut_text(old_text) else panic("the file has that text")
  open_text(tab, "{before}{new_text}{after}")
}

test "a downloaded file opens in another browser, in place of more lines and plates" {
  first = open_with(small_fridge())
  first.click("Download")
  [download] = first.downloads() else panic("there's one download")

  tab = open_tab("/", browser: "other")
  choose(tab, "DC bias")
  open_text(tab, download.text())
  expect verdict(tab) == "25 more Sensor lines fit"
  tab.click("Undo")
  expect verdict(tab) == "896 more DC bias lines fit"
}

test "a file that makes no sense is refused with the reason, and changes nothing" {
  tab = open_tab("/")
  open_text(tab, json.encode(small_fridge()).replace(`"top":100`, `"top":5`))
  expect tab.has_text(css(".toast"), "each colder than the one above")
  expect verdict(tab) == "42 more Drive lines fit" and tab.is_disabled("Undo")
}

test "a file with a key that isn't known is refused by that key's name, and changes nothing" {
  (old_text, new_text, key) = each(
    (`"signal"`, `"Signal"`, "Signal"),
    (`"top"`, `"note": "Lab 2", "top"`, "note"),
    (`"capacity"`, `"margin": 0.2, "capacity"`, "margin"),
    (`"conductivity"`, `"unit": "W/cm K", "conductivity"`, "unit"),
  )
  tab = open_tab("/")
  open_edited(tab, old_text, new_text)
  expect spares(tab) == "+42 +59 +925 +896" and tab.is_disabled("Undo")
  expect tab.has_text(css(".toast[data-kind=error]"), key) and tab.count(css(".toast")) == 1
}

test "a line whose signal is absent or null opens with no signal" {
  tab = open_tab("/")
  open_edited(tab, `"signal": -5,`, each("", `"signal": null,`))
  expect spares(tab) == "+572 +63 +942 +912"
  tab.click("Undo")
  expect spares(tab) == "+42 +59 +925 +896"
}

test "what the browser has kept is read even with a key that isn't known" {
  tab = open_blank_tab()
  kept = json.encode(small_fridge()).replace(`"top"`, `"note":"Lab 2","top"`)
  tab.store(:local, "refrigerator", kept)
  tab.visit("/")
  expect verdict(tab) == "6 more Drive lines fit"
}

test "a reset brings back the example, and one Undo takes it back even if it was pressed twice" {
  tab = open_with(small_fridge())
  tab.click("Reset")
  tab.click("Reset")
  expect verdict(tab) == "42 more Drive lines fit"
  tab.click("Undo")
  expect verdict(tab) == "6 more Drive lines fit"
}

test "the page says so if it can't read what was saved" {
  tab = open_blank_tab()
  tab.store(:local, "refrigerator", `{"top":`)
  tab.visit("/")
  expect tab.is_visible("What this browser had saved can't be read, so this is the example.")
}

test "every panel follows when Undo brings back a smaller refrigerator" {
  tab = open_with(small_fridge())
  tab.click("Reset")
  choose(tab, "DC bias")
  for (panel, choice, name) in [
    ("Cables", "cable", "Bronze loom, 24 wires"),
    ("Materials", "material", "PTFE"),
  ] {
    tab.click(panel)
    tab.type("The {choice} to edit", name)
  }

  for panel in panels {
    tab.click(panel)
    tab.click("Undo")
    expect verdict(tab) == "25 more Sensor lines fit" and not tab.has_text(css("main"), "Mixing")
    tab.click("Redo")
    expect tab.has_text(css("main"), "Mixing")
  }
}
