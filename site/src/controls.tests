// These read the whole refrigerator back after each control is used, so that a change to anything
// else shows too.
import test_tabs { BrowserTab, css }
import ./pages { choose, enter, open_panel, show_panel, stored_fridge }
import ./rules/attenuators { Attenuator, Decibels }
import ./rules/cable { Cable, Material }
import ./rules/example
import ./rules/fridge { Fridge }
import ./rules/plate_edits

with test_tabs

// The Flux lines, their cable and its metal are second in each list.
fn open_at_flux(panel: Str) -> BrowserTab {
  tab = open_panel(example.refrigerator(), panel)
  choose(tab, "Flux")
  if panel == "Cables" { tab.type("The cable to edit", "Cupronickel coax, 1.19 mm") }
  if panel == "Materials" { tab.type("The material to edit", "Cupronickel") }
  tab
}

// A blank name or a number out of range is refused first, and has to change nothing.
fn expect_entry(tab: BrowserTab, field: Str, text: Str, make_change: fn(edit Fridge)) {
  var expected = stored_fridge(tab)
  enter(tab, field, if field.starts_with("Name") { " " } else { "1e12" })
  expect stored_fridge(tab) == expected and tab.count(css(".problem")) == 1
  make_change(edit expected)
  enter(tab, field, text)
  expect stored_fridge(tab) == expected
}

test "each of a plate's fields changes its own value and no other" {
  tab = open_at_flux("Plates")
  expect_entry(tab, "Temperature of the top flange", "290", fridge => fridge.top = 290.0)
  expect_entry(tab, "Temperature of Still", "800", fridge => fridge.plates[2].kelvin = 0.8)
  expect_entry(tab, "Capacity of Still", "9", fridge => fridge.plates[2].capacity = 9e-3)
  expect_entry(tab, "Other load of Cold plate", "9", fridge => fridge.plates[3].other_load = 9e-6)
  expect_entry(tab, "Cable length of Still", "99", fridge => fridge.plates[2].length = 99.0)
  expect_entry(tab, "Name of Still", "Pot", fridge => fridge.plates[2].name = "Pot")
}

test "each of a line's fields changes its own value and no other" {
  tab = open_at_flux("Lines")
  expect_entry(tab, "Number fitted of Flux", "7", fridge => fridge.lines[1].count = 7)
  expect_entry(tab, "Signal of Flux", "-9", fridge => fridge.lines[1].signal = -9.0)
  expect_entry(tab, "Frequency of Flux", "700", fridge => fridge.lines[1].frequency = 0.7)
  expect_entry(
    tab,
    "Size of attenuator 2",
    "6.1",
    fridge => fridge.lines[1].attenuators[1].decibels = 6.1,
  )
  expect_entry(tab, "Name of Flux", "Bias", fridge => fridge.lines[1].name = "Bias")
}

test "each of the set's fields changes its own number and no other" {
  tab = open_at_flux("Sets")
  for kind, line in example.refrigerator().lines {
    expect_entry(
      tab,
      "{line.name} lines of the set",
      "1000",
      fridge => fridge.lines[kind].in_set = 1000,
    )
  }
}

test "each of a cable's and a material's fields changes its own value and no other" {
  tab = open_at_flux("Cables")
  expect_entry(
    tab,
    "Name of Cupronickel coax, 1.19 mm",
    "Thin",
    fridge => fridge.cables[1].name = "Thin",
  )
  expect_entry(tab, "Wires per line of Thin", "2", fridge => fridge.cables[1].strands = 2)
  expect_entry(
    tab,
    "Outer diameter of Shield",
    "1.3",
    fridge => fridge.cables[1].layers[2].diameter = 1.3,
  )
  other = open_at_flux("Materials")
  expect_entry(other, "Name of Cupronickel", "CuNi", fridge => fridge.materials[1].name = "CuNi")
}

fn with_flux_on(first: Size, second: Size) -> Fridge {
  var fridge = example.refrigerator()
  fridge.lines[1].attenuators = [
    Attenuator { decibels: 20, plate: first },
    Attenuator { decibels: 10, plate: second },
  ]
  fridge
}

test "a drag, a choice or a way changes where the attenuators are, and nothing else" {
  tab = open_at_flux("Lines")
  tab.drag(css(".mounts li", text: "10 dB"), css(".mounts[aria-label='Cold plate']"))
  expect stored_fridge(tab) == with_flux_on(1, 3)
  tab.type("Plate for attenuator 2", "50 K plate")
  expect stored_fridge(tab) == with_flux_on(1, 0)
  tab.click("Compare")
  tab.click("Also list the ways that another beats")
  tab.click("Use 0 / 10 / 20 / 0 / 0")
  expect stored_fridge(tab) == with_flux_on(2, 1)
}

test "a choice of cable or material, or a removal, changes just the one that it names" {
  var expected = example.refrigerator()
  tab = open_at_flux("Lines")
  tab.type("Cable to Still for Flux", "Bronze loom, 24 wires")
  expected.lines[1].cables[2] = 3
  tab.click("Remove attenuator 2")
  expected.lines[1].attenuators.truncate(1)
  tab.click("Cables")
  tab.type("The cable to edit", "Cupronickel coax, 1.19 mm")
  tab.type("Material for Shield", "Phosphor bronze")
  expected.cables[1].layers[2].material = 3
  expect stored_fridge(tab) == expected
  tab.click("Lines")
  tab.click("Remove Flux")
  _ = expected.lines.remove(1)
  expect stored_fridge(tab) == expected
}

// The rules claim what a removal at a position does, so this is about which one a button asks for.
fn expect_removal(tab: BrowserTab, name: Str, make_change: fn(edit Fridge)) {
  var expected = stored_fridge(tab)
  make_change(edit expected)
  tab.click("Remove {name}")
  expect stored_fridge(tab) == expected
  tab.click("Undo")
}

test "each of twelve attenuators is removed by its own button" {
  set_time_limit(120s)
  var start = example.refrigerator()
  start.lines[1].attenuators =
    List.filled_by(12, at => Attenuator { decibels: Decibels(1 + at * 5 % 12), plate: at * 3 % 5 })
  tab = open_panel(start, "Lines")
  choose(tab, "Flux")
  for at in 0..12 {
    expect_removal(tab, "attenuator {at + 1}", fridge => _ = fridge.lines[1].attenuators.remove(at))
  }
}

test "each kind of line and each plate is removed by its own button" {
  set_time_limit(120s)
  tab = open_panel(example.refrigerator(), "Lines")
  for at, line in example.refrigerator().lines {
    choose(tab, line.name)
    expect_removal(tab, line.name, fridge => _ = fridge.lines.remove(at))
  }

  tab.click("Plates")
  for at, plate in example.refrigerator().plates {
    expect_removal(tab, plate.name, fridge => plate_edits.remove(edit fridge, at))
  }
}

test "each spare cable and material is removed by its own button" {
  set_time_limit(120s)
  var start = example.refrigerator()
  spares: List<Text> = ["Spare A", "Spare B", "Spare C"]
  start.cables += spares.map(name => Cable { ..start.cables[0], name })
  start.materials += spares.map(name => Material { ..start.materials[0], name })
  tab = open_panel(start, "Cables")
  for at, name in spares {
    tab.click("Cables")
    tab.type("The cable to edit", name)
    expect_removal(tab, name, fridge => _ = fridge.cables.remove(4 + at))
    tab.click("Materials")
    tab.type("The material to edit", name)
    expect_removal(tab, name, fridge => _ = fridge.materials.remove(5 + at))
  }
}

// Every field, by its panel. An attenuator, a plate or a layer stands for the others like it.
const text_fields: List<(Text, List<Text>)> = [
  (
    "Plates",
    [
      "Temperature of the top flange",
      "Name of Still",
      "Temperature of Still",
      "Capacity of Still",
      "Other load of Still",
      "Cable length of Still",
    ],
  ),
  (
    "Lines",
    [
      "Name of Flux",
      "Number fitted of Flux",
      "Signal of Flux",
      "Frequency of Flux",
      "Size of attenuator 2",
    ],
  ),
  ("Sets", ["Flux lines of the set"]),
  (
    "Cables",
    [
      "Name of Cupronickel coax, 1.19 mm",
      "Wires per line of Cupronickel coax, 1.19 mm",
      "Outer diameter of Shield",
    ],
  ),
  ("Materials", ["Name of Cupronickel", "Table of Cupronickel"]),
]

// Goes from `panel` to another panel, or else to another of the things that it edits.
fn leave(tab: BrowserTab, panel: Str, stays_in_panel: Bool) {
  if not stays_in_panel { return show_panel(tab, "Compare") }
  match panel {
    "Cables" => tab.type("The cable to edit", "Steel coax, 2.19 mm")
    "Materials" => tab.type("The material to edit", "PTFE")
    else => choose(tab, "Drive")
  }
}

// The harm is an answer that's taken to be for what was typed, when that was never used.
test "whatever field is left with text that's refused, the page says so" {
  set_time_limit(6m)
  (panel, labels) = each(text_fields)
  (label, stays_in_panel) = (each(labels), each(false, true))
  tab = open_at_flux(panel)
  tab.type(label, "x".repeat(41))
  leave(tab, panel, stays_in_panel)
  expect stored_fridge(tab) == example.refrigerator()
  expect tab.texts(css(".problem, .toast")).any(text => text.contains("wasn't used"))
}
