import test_tabs { BrowserTab, css, open_blank_tab, open_tab }
import ../pages {
  choose, enter, enter_set, example_before_sets, open_panel, open_text, open_with, shown_set,
  spares, stored_fridge, verdict,
}
import ../rules/cable { Cable, Layer }
import ../rules/example
import ../rules/fridge { Fridge }
import ../rules/helpers { table_of }
import ../rules/line { Line }

with test_tabs

test "the set is edited, undone, kept and reset, and brings no heat" {
  tab = open_tab("/")
  expect shown_set(tab) == "8 8 1 0"
  enter_set(tab, [1000, 0, 1, 7])
  expect spares(tab) == "+42 +59 +925 +896"
  tab.click("Undo")
  expect shown_set(tab) == "1000 0 1 0"
  tab.reload()
  expect shown_set(tab) == "1000 0 1 0"
  tab.click("Reset")
  expect shown_set(tab) == "8 8 1 0"
}

test "a number in the set has to be whole, and from 0 to 1,000" {
  tab = open_tab("/")
  tab.click("Sets")
  for typed in ["1001", "-1", "2.5", ""] {
    enter(tab, "Flux lines of the set", typed)
    expect tab.texts(css(".problem"))
      == ["“{typed}” wasn't used. Enter a whole number from 0 to 1000."]
  }

  expect shown_set(tab) == "8 8 1 0" and tab.is_disabled("Undo")
}

test "a copied kind starts at 0 in the set, and a removed one leaves the others' numbers" {
  tab = open_tab("/")
  choose(tab, "Flux")
  for target in ["Lines", "Copy as a new kind"] { tab.click(target) }
  expect shown_set(tab) == "8 8 1 0 0"
  choose(tab, "Drive")
  for target in ["Lines", "Remove Drive"] { tab.click(target) }
  expect shown_set(tab) == "8 1 0 0"
}

test "a file or saved work from before there were sets opens with an empty one" {
  is_file = each(true, false)
  tab = open_blank_tab()
  if not is_file { tab.store(:local, "refrigerator", example_before_sets) }
  tab.visit("/")
  if is_file { open_text(tab, example_before_sets) }
  expect spares(tab) == "+42 +59 +925 +896" and shown_set(tab) == "0 0 0 0"
  expect refusal_of(tab, "1") == "Nothing was fitted. The set is empty. Fill it in above."
}

fn fit(tab: BrowserTab, typed: Str) {
  tab.type("Sets to fit", typed)
  tab.click("Fit sets")
}

fn refusal_of(tab: BrowserTab, typed: Str) -> Text {
  before = stored_fridge(tab)
  fit(tab, typed)
  expect stored_fridge(tab) == before
  tab.texts(css(".problem")).join(" | ")
}

fn with_counts(take fridge: Fridge, counts: [Int]) -> Fridge {
  for kind, count in counts { fridge.lines[kind].count = count }
  fridge
}

test "fitting adds to the numbers fitted as one change, whichever way the switch stands" {
  tab = open_panel(example.refrigerator(), "Sets")
  fit(tab, "3")
  expect stored_fridge(tab) == with_counts(example.refrigerator(), [48, 40, 7, 4])
  expect spares(tab) == "+18 +30 +831 +399" and verdict(tab) == "18 more Drive lines fit"
  tab.click("Count sets")
  expect verdict(tab) == "2 more sets fit"
  tab.click("Undo")
  expect stored_fridge(tab) == example.refrigerator() and tab.is_disabled("Undo")
  fit(tab, "5")
  expect stored_fridge(tab) == with_counts(example.refrigerator(), [64, 56, 9, 4])
  expect verdict(tab) == "0 more sets fit"
}

test "Enter fits the sets too, and a double click fits them just once" {
  tab = open_panel(example.refrigerator(), "Sets")
  enter(tab, "Sets to fit", " 2 ")
  expect stored_fridge(tab).lines[0].count == 40
  tab.double_click("Fit sets")
  expect stored_fridge(tab).lines[0].count == 56 and tab.count(css(".problem")) == 0
}

test "a refusal names each plate that would be over, and how far" {
  tab = open_panel(example.refrigerator(), "Sets")
  expect refusal_of(tab, "6")
    == "Nothing was fitted. Cold plate would be 22.9 µW over its capacity."
  expect refusal_of(tab, "10")
    == "Nothing was fitted. Cold plate would be 135 µW over its capacity. Mixing chamber would be 7.1 µW over its capacity."
  for typed in ["0", "1.5", "-1", ""] {
    expect refusal_of(tab, typed) == "“{typed}” wasn't used. Enter a whole number from 1 up."
  }

  // One set brings the 50 K plate 329 mW.
  expect refusal_of(tab, "1{"0".repeat(400)}").contains("50 K plate would be 3.29e399 W over")
  expect tab.is_disabled("Undo")
}

test "a refusal goes once the set that it was about has changed" {
  tab = open_panel(example.refrigerator(), "Sets")
  expect refusal_of(tab, "6").contains("Cold plate")
  enter(tab, "Drive lines of the set", "1")
  expect tab.count(css(".problem")) == 0
}

test "the answer goes by heat alone, but no kind is fitted past 100,000 lines" {
  var fridge = example.refrigerator()
  for edit plate in fridge.plates { plate.capacity = 1000.0 }
  fridge.plates[0].length = 10_000.0
  tab = open_panel(fridge, "Sets")
  tab.click("Count sets")
  enter_set(tab, [1, 0, 1000, 0])
  expect verdict(tab) == "2,244 more sets fit" and tab.texts(css(".verdict b")) == ["4 K plate"]
  expect refusal_of(tab, "100") == "Nothing was fitted. Readout would have more than 100,000 lines."
  expect refusal_of(tab, "2245").starts_with("Nothing was fitted. 4 K plate would be ")
  fit(tab, "99")
  expect stored_fridge(tab).lines.map(line => line.count) == [123, 16, 99_004, 4]
  expect verdict(tab) == "2,145 more sets fit" and tab.count(css(".problem")) == 0
}

// The thickest and shortest cable, of a table that's extended as far up as one can be.
test "the most heat that can be entered is still counted, compared and refused" {
  set_time_limit(120s)
  var fridge = example.refrigerator()
  fridge.top = 1000.0
  fridge.plates[0].length = 10.0
  fridge.materials[0].table = table_of([(0.0001, 5e4), (0.0002, 1e5)])
  fridge.cables[0] = Cable {
    name: "Bar",
    strands: 100,
    layers: [Layer { material: 0, diameter: 20.0 }],
  }

  fridge.lines =
    List.filled(12, Line { ..fridge.lines[0], count: 100_000, in_set: 1000, signal: 40.0 })
  tab = open_with(fridge)
  tab.click("Count sets")
  expect verdict(tab) == "0 more sets fit"
    and tab.is_visible("None of these ways ends the overload.")
  tab.click("Sets")
  expect refusal_of(tab, "{Int.max_value()}").split_text("over its capacity").list().size == 6
}
