// The browser has its own undo steps for what's typed in a field, which Ctrl+Z takes back.
import json
import test_tabs { BrowserTab, css }
import ./pages { choose, enter, mounted, open_panel, open_text, spares, stored_fridge }
import ./rules/attenuators { Attenuator, Rating }
import ./rules/cable { Cable, Material }
import ./rules/example
import ./rules/fridge { Fridge }
import ./rules/line { Line }

with test_tabs

test "Ctrl+Z doesn't give Drive the number that Flux had" {
  tab = open_panel(example.refrigerator(), "Lines")
  choose(tab, "Flux")
  enter(tab, "Number fitted of Flux", "24")
  choose(tab, "Drive")
  tab.click(each("Number fitted of Drive", "Signal of Drive"))
  tab.press("ctrl+z")
  tab.click("Compare")
  tab.reload()
  expect tab.texts(css(".kinds button"))[..2] == ["Drive 24 fitted +42", "Flux 24 fitted +51"]
}

test "Ctrl+Z doesn't give Drive's attenuator the size that Flux's had" {
  tab = open_panel(example.refrigerator(), "Lines")
  choose(tab, "Flux")
  for size in ["6 dB", "10 dB"] { enter(tab, "Size of attenuator 2", size) }
  choose(tab, "Drive")
  tab.click("Size of attenuator 2")
  tab.press("ctrl+z")
  tab.click("Compare")
  expect mounted(tab) == ["", "20 dB", "", "10 dB 10 dB", "20 dB"]
  expect spares(tab) == "+42 +59 +925 +896"
}

test "Ctrl+Z undoes fresh typing in a field, and Ctrl+Shift+Z redoes it" {
  (panel, field) = each(("Lines", "Signal of Drive"), ("Materials", "Table of Stainless steel"))
  tab = open_panel(example.refrigerator(), panel)
  before = tab.value(field)
  tab.type(field, "7")
  tab.press("ctrl+z")
  expect tab.value(field) == before
  tab.press("ctrl+shift+z")
  expect tab.value(field) == "7"
}

// The example, with three things in each list that are alike but for their names. A field's text
// then stays the same when it comes to show another of them.
fn look_alikes(names: [Text] = ["A", "B", "C"]) -> Fridge {
  var fridge = example.refrigerator()
  sizes: List<Rating> = [10, 10, 5, 10, 15]
  attenuators = sizes.map(decibels => Attenuator { decibels, plate: 1 })
  fridge.lines = names.map(name => Line { ..fridge.lines[0], name, attenuators })
  fridge.cables += names.map(name => Cable { ..fridge.cables[0], name: "Cable {name}" })
  fridge.materials += names.map(name => Material { ..fridge.materials[0], name: "Alloy {name}" })
  for edit plate in fridge.plates { plate.capacity = 30.0 }
  fridge
}

// The ways to put another thing where the one that was typed for is shown.
type Swap =
  | press(button: Text)
  | choose_kind
  | pick(choice: Text, option: Text)
  | undo_removal
  | open_file
  | other_tab

fn swap(tab: BrowserTab, way: Swap) {
  others = json.encode(look_alikes(["B", "C", "A"]))
  match way {
    :press(button) => tab.click(button)
    :choose_kind => choose(tab, "B")
    :pick(choice, option) => tab.type(choice, option)
    :undo_removal => tab.click("Undo")
    :open_file => open_text(tab, others)
    :other_tab => tab.store(:local, "refrigerator", others)
  }
}

const swaps: List<(Text, Text, List<Swap>)> = [
  (
    "Lines",
    "Signal of A",
    [:choose_kind, :press("Remove A"), :press("Copy as a new kind"), :open_file, :other_tab],
  ),
  (
    "Lines",
    "Size of attenuator 1",
    [:choose_kind, :press("Remove attenuator 1"), :press("Spread evenly")],
  ),
  ("Sets", "A lines of the set", [:undo_removal, :open_file, :other_tab]),
  ("Plates", "Capacity of Still", [:press("Remove Still"), :press("Add a plate below 4 K plate")]),
  (
    "Cables",
    "Wires per line of Cable A",
    [:pick("The cable to edit", "Cable B"), :press("Remove Cable A"), :open_file],
  ),
  (
    "Cables",
    "Outer diameter of Shield",
    [:pick("The cable to edit", "Cable B"), :press("Copy as a new cable")],
  ),
  (
    "Materials",
    "Table of Alloy A",
    [:pick("The material to edit", "Alloy B"), :press("Remove Alloy A"), :open_file, :other_tab],
  ),
]

// The harm is a value that was typed for one thing, and is saved for another.
test "once a field shows another thing, the keys can't bring back what was typed for the last" {
  set_time_limit(6m)
  (panel, field, ways) = each(swaps)
  way = each(ways)
  tab = open_panel(
    look_alikes(if way == :undo_removal { ["Z", "A", "B"] } else { ["A", "B", "C"] }),
    "Lines",
  )
  if way == :undo_removal { tab.click("Remove Z") }
  tab.click(panel)
  if panel == "Cables" { tab.type("The cable to edit", "Cable A") }
  if panel == "Materials" { tab.type("The material to edit", "Alloy A") }

  // This leaves the field as it was, with a 7 to undo to and an 8 to redo.
  for text in ["7", tab.value(field), "8"] {
    tab.press_in(field, "ctrl+a")
    tab.paste(field, text)
  }

  tab.press("ctrl+z")
  swap(tab, way)

  tab.focus(
    if panel == "Plates" {
      "Name of 50 K plate"
    } else if panel == "Sets" {
      "B lines of the set"
    } else {
      css("[aria-label^='Name of']")
    }
  )
  (shown, saved) = (tab.screen(), stored_fridge(tab))
  for key in ["ctrl+shift+z", "ctrl+z", "ctrl+z"] {
    tab.press(key)
    expect tab.screen() == shown
  }

  tab.click("Compare")
  expect stored_fridge(tab) == saved
}
