import test_tabs { css }
import ../pages { enter, mounted, open_panel, verdict }
import ../rules/helpers { small_fridge }

with test_tabs

test "each of a plate's fields changes its load or its room" {
  tab = open_panel(small_fridge(), "Plates")
  enter(tab, "Capacity of Lower", "500 uW")
  expect tab.value("Capacity of Lower") == "500 µW" and verdict(tab) == "1 more Drive line fits"
  enter(tab, "Other load of Upper", "250")
  enter(tab, "Cable length of Upper", "200")
  enter(tab, "Temperature of the top flange", "50")
  enter(tab, "Temperature of Upper", "20 K")

  // Each of 5 lines now brings 2.5 × (50² − 20²) µW to Upper.
  expect tab.texts(css(".sum"))[0] == "276 mW of 2 W · 14%"
  enter(tab, "Name of Lower", " Coldest ")
  expect tab.texts(css(".verdict b")) == ["Coldest"]
}

test "an entry that's refused is quoted, and the field goes back" {
  tab = open_panel(small_fridge(), "Plates")
  for (typed, reason) in [
    ("", "Enter a number, as in 1 K."),
    ("-1", "Enter 0.1 mK to 1000 K."),
    ("10", "It has to be colder than the 10 K above it."),
    ("500 mK", "It has to be warmer than the 500 mK below it."),
  ] {
    enter(tab, "Temperature of Middle", typed)
    expect tab.texts(css(".problem")) == ["“{typed}” wasn't used. {reason}"]
    expect tab.value("Temperature of Middle") == "1 K" and tab.is_disabled("Undo")
  }

  enter(tab, "Temperature of Middle", "2")
  expect tab.count(css(".problem")) == 0
}

test "the warning comes and goes with a plate's temperature" {
  tab = open_panel(small_fridge(), "Plates")
  enter(tab, "Temperature of Middle", "2")
  enter(tab, "Temperature of Lower", "1000 mK")
  expect tab.count(css(".extensions, .guessed")) == 0
  enter(tab, "Temperature of Lower", "999 mK")
  expect tab.is_visible(css(".extensions")) and tab.is_visible(css(".guessed"))
}

test "plates are added and removed, and no attenuator is lost" {
  tab = open_panel(small_fridge(), "Plates")
  tab.click("Add a plate below the top flange")
  expect tab.texts(css(".plate")) == ["31.6 K", "10 K", "1 K", "500 mK"]
  tab.double_click("Remove Middle")
  expect mounted(tab) == ["", "10 dB", "20 dB"]
  for name in ["Lower", "Plate 4", "Upper"] { tab.click("Remove {name}") }
  expect mounted(tab) == ["10 dB 20 dB"]
    and tab.is_visible("A refrigerator needs at least one plate.")
}
