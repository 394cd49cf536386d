import json
import test_tabs { BrowserTab, css }
import ../pages {
  choose, enter, mounted, notices, open_panel, open_text, spares, stored_fridge, verdict,
}
import ../rules/attenuators { Attenuator, Decibels }
import ../rules/example
import ../rules/fridge { Fridge }

with test_tabs

fn open_lines() -> BrowserTab { open_panel(example.refrigerator(), "Lines") }

fn spread_from(tab: BrowserTab, kind: Str, plate: Str) {
  tab.type("From plate for {kind}", plate)
  tab.click("Spread evenly")
}

// The example, with one attenuator of each of these sizes on a kind's coldest plates.
fn example_with(kind: Size, sizes: [Decibels]) -> Fridge {
  var fridge = example.refrigerator()
  fridge.lines[kind].attenuators =
    List.filled_by(sizes.size, at => Attenuator { decibels: sizes[at], plate: 5 - sizes.size + at })
  fridge
}

fn offered_plates(tab: BrowserTab) -> List<Text> { tab.texts(css(".spreading option")) }

fn shown_plate(tab: BrowserTab) -> Text {
  offered_plates(tab)[tab.value(css(".spreading select")).to_int() else panic("none is chosen")]
}

test "Drive is spread from the 4 K plate as one change, and is compared like any other" {
  tab = open_lines()
  spread_from(tab, "Drive", "4 K plate")
  expect stored_fridge(tab) == example_with(0, [15, 15, 15, 15]) and notices(tab) == []
  expect mounted(tab) == ["", "15 dB", "15 dB", "15 dB", "15 dB"]
  expect spares(tab) == "+364 +61 +925 +896" and tab.texts(css(".verdict b")) == ["Cold plate"]
  tab.click("Compare")
  expect tab.has_text(css(".introduction"), "Compare 70 ways")
  expect tab.texts(css(".ways tr:has(.now)")) == ["0 15 15 15 15 +364 Cold plate 0.00577 Now"]
  tab.click("Count sets")
  expect verdict(tab) == "7 more sets fit"
  tab.click("Undo")
  expect stored_fridge(tab) == example.refrigerator() and tab.is_disabled("Undo")
}

test "spreading starts at the warmest plate, is no change the second time, and is kept" {
  tab = open_lines()
  tab.click("Spread evenly")
  expect mounted(tab) == List.filled(5, "12 dB")
  expect spares(tab) == "+557 +62 +941 +912" and tab.texts(css(".verdict b")) == ["4 K plate"]
  for target in ["Spread evenly", "Undo"] { tab.click(target) }
  expect stored_fridge(tab) == example.refrigerator() and tab.is_disabled("Undo")
  tab.click("Redo")
  tab.reload()
  expect mounted(tab) == List.filled(5, "12 dB")
}

test "spreading Flux leaves Drive alone, and overloads a plate, so that no set can be fitted" {
  tab = open_lines()
  choose(tab, "Flux")
  spread_from(tab, "Flux", "4 K plate")
  expect stored_fridge(tab) == example_with(1, [7.5, 7.5, 7.5, 7.5])
  expect verdict(tab) == "0 more Flux lines fit"
  expect tab.texts(css(".verdict p")) == ["Mixing chamber is already 2.86 µW over its capacity."]
  choose(tab, "Drive")
  expect shown_plate(tab) == "50 K plate"
  for target in ["Sets", "Fit sets"] { tab.click(target) }
  expect tab.texts(css(".problem")) == [
    "Nothing was fitted. Cold plate would be 6.84 µW over its capacity. Mixing chamber would be 12.1 µW over its capacity.",
  ]
}

test "spreading from the last plate gives one attenuator" {
  tab = open_lines()
  spread_from(tab, "Drive", "Mixing chamber")
  expect stored_fridge(tab) == example_with(0, [60])
  expect tab.texts(css(".verdict p")) == ["Mixing chamber is already 7.58 mW over its capacity."]
}

test "70 dB is too much for one plate, but not for four" {
  tab = open_lines()
  tab.click("Add an attenuator")
  before = stored_fridge(tab)
  spread_from(tab, "Drive", "Mixing chamber")
  expect stored_fridge(tab) == before
  expect notices(tab) == ["Each attenuator would be over 60 dB, which is the largest size."]
  spread_from(tab, "Drive", "4 K plate")
  expect stored_fridge(tab) == example_with(0, [17.5, 17.5, 17.5, 17.5])
  expect verdict(tab) == "394 more Drive lines fit"
}

test "a line that's cut short offers just its own plates, from the warmest again" {
  tab = open_lines()
  tab.type("From plate for Drive", "Cold plate")
  expect shown_plate(tab) == "Cold plate"
  tab.type("Last plate for Drive", "Still")
  expect offered_plates(tab) == ["50 K plate", "4 K plate", "Still"]
  expect shown_plate(tab) == "50 K plate"
  tab.click("Spread evenly")
  expect mounted(tab) == ["20 dB", "20 dB", "20 dB"] and verdict(tab) == "570 more Drive lines fit"
}

test "a kind with no attenuators is refused" {
  tab = open_lines()
  choose(tab, "Readout")
  tab.click("Spread evenly")
  expect notices(tab) == ["Readout lines have no attenuators to spread."]
  expect stored_fridge(tab) == example.refrigerator() and tab.is_disabled("Undo")
}

test "a total that doesn't divide is kept, and the page says that the sizes differ" {
  tab = open_lines()
  tab.click("Add an attenuator")
  spread_from(tab, "Drive", "Still")
  expect stored_fridge(tab) == example_with(0, [23.4, 23.3, 23.3])
  expect tab.is_visible("Attenuators, 70 dB in all")
  expect notices(tab) == [
    "70 dB doesn't divide among 3 plates in whole tenths. To keep that total, the sizes differ by 0.1 dB.",
  ]
}

test "attenuators that have been spread are dragged and edited like any others" {
  tab = open_lines()
  spread_from(tab, "Drive", "Cold plate")
  enter(tab, "Size of attenuator 2", "3")
  tab.drag(css(".mounts li", text: "30 dB"), css(".mounts[aria-label='Still']"))
  expect mounted(tab) == ["", "", "30 dB", "", "3 dB"]
}

test "From plate changes no figure, isn't undone or saved, and lasts across the panels" {
  tab = open_lines()
  tab.type("From plate for Drive", "Still")
  expect stored_fridge(tab) == example.refrigerator() and tab.is_disabled("Undo")
  expect spares(tab) == "+42 +59 +925 +896"
  for target in ["Spread evenly", "Compare", "Count sets", "Undo", "Lines"] { tab.click(target) }
  choose(tab, "Drive")
  expect shown_plate(tab) == "Still"
  tab.reload()
  tab.click("Lines")
  expect shown_plate(tab) == "50 K plate"
}

test "From plate goes back after a change that's made and unmade under another panel" {
  tab = open_lines()
  tab.type("From plate for Drive", "Still")
  tab.click("Plates")
  match each("kind", "addition", "removal") {
    "kind" => for kind in ["Flux", "Drive"] { choose(tab, kind) }
    "addition" => for target in ["Add a plate below Still", "Undo"] { tab.click(target) }
    else => for target in ["Remove Cold plate", "Undo"] { tab.click(target) }
  }

  tab.click("Lines")
  expect shown_plate(tab) == "50 K plate"
}

test "From plate stays through changes that leave the same plates on offer" {
  tab = open_lines()
  tab.type("From plate for Drive", "Still")
  enter(tab, "Name of Drive", "Pump")
  enter(tab, "Number fitted of Pump", "3")
  for target in ["Plates", "Add a plate below Mixing chamber"] { tab.click(target) }
  enter(tab, "Temperature of Still", "800")
  tab.click("Lines")
  expect shown_plate(tab) == "Still"
}

test "From plate goes back when another kind takes the place of the chosen one" {
  var start = example.refrigerator()
  start.lines[1].name = each("Flux", "Drive")
  tab = open_panel(start, "Lines")
  tab.type("From plate for Drive", "Still")
  tab.click("Remove Drive")
  expect shown_plate(tab) == "50 K plate"
  tab.type("From plate for {start.lines[1].name}", "Still")
  tab.click("Undo")
  expect shown_plate(tab) == "50 K plate"

  tab.type("From plate for Drive", "Still")
  start.lines.reverse()
  open_text(tab, json.encode(start))
  expect verdict(tab) == "896 more DC bias lines fit" and shown_plate(tab) == "50 K plate"
}

test "From plate stays when some other kind comes or goes" {
  tab = open_lines()
  tab.click("Copy as a new kind")
  choose(tab, "Drive")
  tab.type("From plate for Drive", "Still")
  for target in ["Undo", "Redo"] {
    tab.click(target)
    expect shown_plate(tab) == "Still"
  }
}

test "From plate stays through Reset, unless the kind's name and something else both change" {
  tab = open_lines()
  tab.type("From plate for Drive", "Still")
  enter(tab, "Number fitted of Drive", "30")
  tab.click("Reset")
  expect shown_plate(tab) == "Still"
  enter(tab, "Name of Drive", "Pump")
  tab.click("Reset")
  expect shown_plate(tab) == "Still"
  enter(tab, "Name of Drive", "Pump")
  enter(tab, "Number fitted of Pump", "30")
  tab.click("Reset")
  expect shown_plate(tab) == "50 K plate"
}

test "From plate follows the chosen kind as another browser tab removes it and brings it back" {
  tab = open_lines()
  choose(tab, "DC bias")
  var fewer = example.refrigerator()
  fewer.lines.truncate(2)
  for (chosen, saved) in [("DC bias", fewer), ("Flux", example.refrigerator())] {
    tab.type("From plate for {chosen}", "Still")
    tab.store(:local, "refrigerator", json.encode(saved))
    expect shown_plate(tab) == "50 K plate"
  }

  expect verdict(tab) == "896 more DC bias lines fit"
}
