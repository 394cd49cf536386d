import test_tabs { BrowserTab, css }
import ../pages { enter, mounted, notices, open_panel, spares, stored_fridge, verdict }
import ../rules/example
import ../rules/helpers { small_fridge }

with test_tabs

test "each of a plate's fields changes its load or its room" {
  tab = open_panel(small_fridge(), "Plates")
  enter(tab, "Capacity of Lower", "500 uW")
  expect tab.value("Capacity of Lower") == "500 µW" and verdict(tab) == "1 more Drive line fits"
  enter(tab, "Other load of Upper", "250")
  enter(tab, "Cable length of Upper", "200")
  enter(tab, "Temperature of the top flange", "50")
  enter(tab, "Temperature of Upper", "20 K")

  // Each of 5 lines now brings 2.5 × (50² − 20²) µW to Upper.
  expect tab.texts(css(".sum"))[0] == "276 mW of 2 W · 14%"
  enter(tab, "Name of Lower", " Coldest ")
  expect tab.texts(css(".verdict b")) == ["Coldest"]
}

test "an entry that's refused is quoted, and the field goes back" {
  tab = open_panel(small_fridge(), "Plates")
  for (typed, reason) in [
    ("", "Enter a number, as in 1 K."),
    ("-1", "Enter 0.1 mK to 1000 K."),
    ("10", "It has to be colder than the 10 K above it."),
    ("500 mK", "It has to be warmer than the 500 mK below it."),
  ] {
    enter(tab, "Temperature of Middle", typed)
    expect tab.texts(css(".problem")) == ["“{typed}” wasn't used. {reason}"]
    expect tab.value("Temperature of Middle") == "1 K" and tab.is_disabled("Undo")
  }

  enter(tab, "Temperature of Middle", "2")
  expect tab.count(css(".problem")) == 0
}

test "the warning comes and goes with a plate's temperature" {
  tab = open_panel(small_fridge(), "Plates")
  enter(tab, "Temperature of Middle", "2")
  enter(tab, "Temperature of Lower", "1000 mK")
  expect tab.count(css(".extensions, .guessed")) == 0
  enter(tab, "Temperature of Lower", "999 mK")
  expect tab.is_visible(css(".extensions")) and tab.is_visible(css(".guessed"))
}

test "plates are added and removed, and no attenuator is lost" {
  tab = open_panel(small_fridge(), "Plates")
  tab.click("Add a plate below the top flange")
  expect tab.texts(css(".plate")) == ["31.6 K", "10 K", "1 K", "500 mK"]
  tab.double_click("Remove Middle")
  expect mounted(tab) == ["", "10 dB", "20 dB"]
  for name in ["Lower", "Plate 4", "Upper"] { tab.click("Remove {name}") }
  expect mounted(tab) == ["10 dB 20 dB"]
    and tab.is_visible("A refrigerator needs at least one plate.")
}

fn lengths(tab: BrowserTab, plates: [Str]) -> List<Text> {
  plates.map(plate => tab.value("Cable length of {plate}"))
}

test "a new plate takes half the cable of the one below, and gives it back when it's removed" {
  tab = open_panel(example.refrigerator(), "Plates")
  tab.click("Add a plate below Still")
  expect tab.value("Temperature of Plate 6") == "300 mK"
  expect lengths(tab, ["Plate 6", "Cold plate"]) == ["85 mm", "85 mm"]
  expect spares(tab) == "+47 +59 +925 +841" and tab.texts(css(".sum b"))[3] == "16.3 µW"
  tab.click("Remove Plate 6")
  expect lengths(tab, ["Cold plate"]) == ["170 mm"] and spares(tab) == "+42 +59 +925 +896"
}

test "Download gives the same file once a plate has been added and removed" {
  tab = open_panel(example.refrigerator(), "Plates")
  tab.click("Download")
  tab.click("Add a plate below 50 K plate")
  expect lengths(tab, ["Plate 6", "4 K plate"]) == ["145 mm", "145 mm"]
  expect spares(tab) == "+42 +59 +768 +761"
  tab.click("Remove Plate 6")
  tab.click("Download")
  [before, after] = tab.downloads() else panic("there are two downloads")
  expect after.text() == before.text()
}

test "a plate below the top flange halves a length, and one below the last copies it" {
  tab = open_panel(example.refrigerator(), "Plates")
  enter(tab, "Cable length of 50 K plate", "175")
  tab.click("Add a plate below the top flange")
  expect lengths(tab, ["Plate 6", "50 K plate"]) == ["87.5 mm", "87.5 mm"]
  tab.click("Remove Plate 6")
  expect lengths(tab, ["50 K plate"]) == ["175 mm"]
  tab.click("Add a plate below Mixing chamber")
  expect lengths(tab, ["Mixing chamber", "Plate 6"]) == ["140 mm", "140 mm"]
}

test "a plate isn't added in less than 20 mm of cable" {
  tab = open_panel(example.refrigerator(), "Plates")
  enter(tab, "Cable length of Still", "19")
  tab.click("Add a plate below 4 K plate")
  expect tab.count(css(".plate")) == 5 and lengths(tab, ["Still"]) == ["19 mm"]
  expect tab.is_visible(
    "A new plate needs at least 20 mm of cable to divide, and Still has only 19 mm."
  )
  enter(tab, "Cable length of Still", "20")
  tab.click("Add a plate below 4 K plate")
  expect lengths(tab, ["Plate 6", "Still"]) == ["10 mm", "10 mm"]
}

test "a removed plate hands on its length only up to 10,000 mm" {
  tab = open_panel(example.refrigerator(), "Plates")
  enter(tab, "Cable length of Still", "9000")
  enter(tab, "Cable length of Cold plate", "2000")
  tab.click("Remove Still")
  expect lengths(tab, ["Cold plate"]) == ["10000 mm"] and spares(tab) == "+47 +59 +925 +896"
}

test "each new plate is between its neighbors, and an eleventh is refused" {
  tab = open_panel(example.refrigerator(), "Plates")
  for name in ["the top flange", "50 K plate", "4 K plate", "Still", "Cold plate"] {
    tab.click("Add a plate below {name}")
  }

  expect [6, 7, 8, 9, 10].map(number => tab.value("Temperature of Plate {number}"))
    == ["115 K", "12.5 K", "1.77 K", "300 mK", "44.7 mK"]
  expect spares(tab) == "+47 +60 +768 +761"
  before = stored_fridge(tab)
  tab.click("Add a plate below Mixing chamber")
  expect stored_fridge(tab) == before and notices(tab) == ["There can be at most 10 plates."]
}

test "an empty Other load is none" {
  tab = open_panel(example.refrigerator(), "Plates")
  enter(tab, "Other load of Cold plate", "")
  expect tab.value("Other load of Cold plate") == "0 W" and spares(tab) == "+48 +59 +925 +896"
}

test "the page says that an entry wasn't used, even if the next click is on another panel" {
  tab = open_panel(example.refrigerator(), "Plates")
  tab.type("Capacity of Cold plate", "120 microwatts")
  tab.click("Compare")
  expect tab.screen().contains("“120 microwatts” wasn't used.") and tab.is_disabled("Undo")
}
