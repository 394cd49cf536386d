import test_tabs { css }
import ../pages { choose, enter, mounted, open_panel, spares, stored_fridge, verdict }
import ../rules/attenuators { Attenuator }
import ../rules/example
import ../rules/helpers { small_fridge }
import ../rules/line { Line }

with test_tabs

test "fitting the extra lines leaves room for none, and one more overloads the plate" {
  tab = open_panel(small_fridge(), "Lines")
  enter(tab, "Number fitted of Drive", "8")
  expect verdict(tab) == "0 more Drive lines fit" and not tab.is_visible("Overloaded")
  enter(tab, "Number fitted of Drive", "9")
  expect tab.is_visible("Overloaded")
}

test "the signal sets the heat, and its frequency sets the noise" {
  tab = open_panel(small_fridge(), "Lines")
  enter(tab, "Signal of Drive", "-10")
  expect tab.texts(css(".sources"))[2] == "Drive 27.5 µW Other 100 µW"
  enter(tab, "Signal of Drive", "")
  expect tab.texts(css(".sources"))[2] == "Drive 7.5 µW Other 100 µW"

  // At 600 MHz, that's 3472.3/1000 + 34.230 × 0.009 + 16.869 × 0.99 photons.
  enter(tab, "Frequency of Drive", "600 MHz")
  tab.click("Compare")
  expect tab.has_text(css("tr:has(.now)"), "20.5")
}

test "a fraction of a dBm counts" {
  tab = open_panel(example.refrigerator(), "Lines")
  enter(tab, "Signal of Drive", "−4.6 dBm")
  expect spares(tab) == "+37 +58 +923 +895" and tab.value("Signal of Drive") == "-4.6 dBm"
  enter(tab, "Signal of Drive", "-5.4")
  expect spares(tab) == "+48 +59 +926 +898"
}

test "a line's fields refuse what can't be" {
  tab = open_panel(small_fridge(), "Lines")
  enter(tab, "Name of Drive", "  ")
  enter(tab, "Number fitted of Drive", "2.5")
  enter(tab, "Signal of Drive", "1 mW")
  enter(tab, "Frequency of Drive", "0")
  enter(tab, "Size of attenuator 1", "3.25")
  expect tab.count(css(".problem")) == 5 and tab.is_disabled("Undo")
  choose(tab, "Sensor")
  expect tab.count(css(".problem")) == 0
}

test "an entry that's left half done goes to the line that it was typed for" {
  tab = open_panel(small_fridge(), "Lines")
  tab.type("Number fitted of Drive", "5")
  choose(tab, "Sensor")
  expect tab.texts(css(".kinds small")) == ["5 fitted", "3 fitted"]
}

test "attenuators are added, sized, moved and removed" {
  tab = open_panel(small_fridge(), "Lines")
  tab.click("Add an attenuator")
  enter(tab, "Size of attenuator 3", "0.5")
  expect mounted(tab) == ["0.5 dB", "10 dB", "20 dB"]
  tab.type("Plate for attenuator 3", "Middle")
  tab.type("Last plate for Drive", "Middle")
  expect mounted(tab) == ["", "10 dB 20 dB 0.5 dB"]
    and tab.is_visible("Attenuators, 30.5 dB in all")
  tab.double_click("Remove attenuator 1")
  expect mounted(tab) == ["", "20 dB 0.5 dB"]
}

test "removing Drive's third attenuator leaves the other three where they were" {
  tab = open_panel(example.refrigerator(), "Lines")
  tab.click("Remove attenuator 3")
  expect mounted(tab) == ["", "20 dB", "", "10 dB", "20 dB"] and spares(tab) == "+15 +25 +925 +896"
  expect tab.texts(css(".verdict b")) == ["Mixing chamber"]
}

test "a kind is copied with none fitted, and the last kind can't be removed" {
  tab = open_panel(small_fridge(), "Lines")
  tab.click("Copy as a new kind")
  expect verdict(tab) == "6 more Kind 3 lines fit"
  for name in ["Kind 3", "Sensor", "Drive"] { tab.click("Remove {name}") }
  expect tab.texts(css(".kinds strong")) == ["Drive"]
  expect tab.is_visible("There has to be a kind of line to count.")
}

test "the form changes only the chosen kind" {
  tab = open_panel(small_fridge(), "Lines")
  choose(tab, "Sensor")
  enter(tab, "Number fitted of Sensor", "7")
  enter(tab, "Signal of Sensor", "-20")
  enter(tab, "Frequency of Sensor", "2")
  tab.type("Last plate for Sensor", "Lower")
  tab.click("Add an attenuator")
  enter(tab, "Size of attenuator 1", "3")
  tab.type("Plate for attenuator 1", "Lower")
  enter(tab, "Name of Sensor", "Pump")

  pump = Line {
    name: "Pump",
    count: 7,
    cables: [0, 0, 0],
    attenuators: [Attenuator { decibels: 3, plate: 2 }],
    signal: -20.0,
    frequency: 2.0,
  }

  expect stored_fridge(tab).lines == [small_fridge().lines[0], pump]
}

test "a size that's left half done survives a change of the last plate" {
  tab = open_panel(small_fridge(), "Lines")
  tab.type("Size of attenuator 2", "3")
  tab.type("Last plate for Drive", "Middle")
  expect mounted(tab) == ["", "10 dB 3 dB"]
}
