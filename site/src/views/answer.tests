// The answer, first while lines are counted and then while sets are.
import test_tabs { BrowserTab, css, open_tab }
import ../pages {
  choose, enter, enter_set, example_before_sets, open_text, open_with, shown_set, spares, verdict,
}
import ../rules/example
import ../rules/fridge { Fridge }
import ../rules/helpers { faint_fridge, small_fridge }

with test_tabs

fn sentences(tab: BrowserTab) -> List<Text> { tab.texts(css(".verdict p")) }

// These figures are from a separate program, which integrated the tables in small steps.
test "the first visit answers for the example" {
  tab = open_tab("/")
  expect verdict(tab) == "42 more Drive lines fit"
  expect spares(tab) == "+42 +59 +925 +896"
  expect tab.texts(css(".extensions li")) == [
    "Stainless steel, Phosphor bronze and PTFE, from 100 mK down to 20 mK.",
    "Cupronickel and Niobium-titanium, from 50 mK down to 20 mK.",
  ]
  expect sentences(tab)
    == ["Cold plate runs out first. It has 146 µW to spare, and each line brings it 3.41 µW."]
}

test "each kind of line has its own answer" {
  tab = open_with(small_fridge())
  expect verdict(tab) == "6 more Drive lines fit"
  choose(tab, "Sensor")
  expect verdict(tab) == "25 more Sensor lines fit"
  expect tab.texts(css(".verdict b")) == ["Upper"]
}

test "the sentence under the answer has the heat of the chosen kind" {
  var fridge = small_fridge()
  fridge.plates[1].capacity = 0.01
  tab = open_with(fridge)
  choose(tab, "Sensor")

  // Middle has 4,275 µW of load, and a drive line would bring it 1,395 µW.
  expect verdict(tab) == "11 more Sensor lines fit"
  expect sentences(tab)
    == ["Middle runs out first. It has 5.73 mW to spare, and each line brings it 495 µW."]
}

test "lines that bring no heat have no limit, and their table is still warned of" {
  tab = open_with(faint_fridge())
  expect verdict(tab) == "∞ Drive lines have no limit"
  expect spares(tab) == "+∞ +∞"
  expect tab.is_visible("Alloy, from 1 K down to 500 mK.")
}

test "plates that run out together are both named" {
  var fridge = small_fridge()
  fridge.plates[0].capacity = 0.8
  fridge.plates[2].capacity = 500e-6
  tab = open_with(fridge)
  expect verdict(tab) == "1 more Drive line fits"
  expect sentences(tab) == [
    "Upper and Lower run out together. Upper has 52.5 mW to spare, and each line brings it 49.5 mW.",
  ]
}

test "an overloaded plate leaves room for no line, even one that doesn't reach it" {
  var fridge = small_fridge()
  fridge.plates[2].capacity = 300e-6
  tab = open_with(fridge)
  expect spares(tab) == "+0 +0"
  expect sentences(tab) == ["Lower is already 7.5 µW over its capacity."]
}

fn open_at_sets(fridge: Fridge) -> BrowserTab {
  tab = open_with(fridge)
  tab.click("Count sets")
  tab
}

fn switch(tab: BrowserTab) -> List<Text> { tab.texts(css(".counting [aria-pressed=true]")) }

test "the example's sets are counted in the answer, the stack and the ledger" {
  tab = open_tab("/")
  warning = tab.texts(css(".extensions"))
  expect verdict(tab) == "42 more Drive lines fit" and switch(tab) == ["Count lines"]
  tab.click("Count sets")
  expect verdict(tab) == "5 more sets fit" and switch(tab) == ["Count sets"]
  expect sentences(tab) == [
    "Cold plate runs out first. It has 146 µW to spare, and each set brings it 28.1 µW.",
    "A set is 8 Drive, 8 Flux and 1 Readout.",
  ]
  expect tab.texts(css(".room")) == [
    "Room for 60 sets",
    "Room for 29 sets",
    "Room for 112 sets",
    "Runs out after 5 sets",
    "Room for 6 sets",
  ]
  expect tab.texts(css(".ledger tbody tr:has(span)")).last()
    == "One more set 329 mW 13.9 mW 50.3 µW 28.1 µW 1.9 µW"
  expect spares(tab) == "+42 +59 +925 +896"
    and tab.is_visible("Each card gives extra lines of that kind alone.")
  expect tab.texts(css(".extensions")) == warning and tab.is_disabled("Undo")
}

// Two sets are 4 Drive and 6 Sensor lines, which bring Middle 4 × 1,395 + 6 × 495 µW.
test "the dashed part of a bar is for the extra sets" {
  var fridge = small_fridge()
  fridge.lines[0].in_set = 2
  fridge.lines[1].in_set = 3
  fridge.plates[2].capacity = 800e-6
  tab = open_at_sets(fridge)
  extra = css("[aria-label='Load on Middle'] .extra")
  expect tab.attribute(extra, "data-tip") == "2 more sets would add 8.55 mW"
  expect tab.attribute(extra, "style") == "width: 42.75%;"
  expect tab.texts(css(".legend li")).last() == "Extra sets"
}

test "the switch isn't flipped by a card or by Undo, and isn't saved" {
  tab = open_tab("/")
  enter_set(tab, [40, 8, 1, 0])
  tab.click("Count sets")
  choose(tab, "Flux")
  expect verdict(tab) == "1 more set fits"
  tab.click("Undo")
  expect verdict(tab) == "5 more sets fit"
  tab.click("Count lines")
  expect verdict(tab) == "59 more Flux lines fit" and sentences(tab).size == 1
  tab.click("Count sets")
  tab.reload()
  expect verdict(tab) == "42 more Drive lines fit" and switch(tab) == ["Count lines"]
}

test "the answer follows the set, and names plates that run out together" {
  tab = open_at_sets(example.refrigerator())
  for (numbers, answer, plates) in [
    ([8, 10, 1, 0], "5 more sets fit", "Cold plate and Mixing chamber run out together."),
    ([42, 59, 0, 0], "0 more sets fit", "Cold plate and Mixing chamber run out together."),
    ([0, 1, 0, 0], "59 more sets fit", "Mixing chamber runs out first."),
  ] {
    enter_set(tab, numbers)
    expect verdict(tab) == answer and sentences(tab)[0].starts_with(plates)
  }
}

test "a plate that's over already leaves room for no set" {
  var fridge = example.refrigerator()
  fridge.plates[4].capacity = 7e-6
  tab = open_at_sets(fridge)
  expect verdict(tab) == "0 more sets fit"
  expect sentences(tab) == [
    "Mixing chamber is already 102 nW over its capacity.",
    "A set is 8 Drive, 8 Flux and 1 Readout.",
  ]
}

test "a set that brings no heat has no limit" {
  var fridge = faint_fridge()
  fridge.lines[1].in_set = 1000
  tab = open_at_sets(fridge)
  expect verdict(tab) == "∞ Sets have no limit" and sentences(tab)[1] == "A set is 1,000 Sensor."
}

test "the answer follows a copy, a removal, a file and a reload" {
  tab = open_at_sets(example.refrigerator())
  choose(tab, "Flux")
  for target in ["Lines", "Copy as a new kind"] { tab.click(target) }
  expect verdict(tab) == "5 more sets fit"
  choose(tab, "Drive")
  tab.click("Remove Drive")
  expect verdict(tab) == "7 more sets fit" and sentences(tab)[1] == "A set is 8 Flux and 1 Readout."
  expect sentences(tab)[0].starts_with("Mixing chamber runs out first.")

  for target in ["Download", "Reset"] { tab.click(target) }
  expect verdict(tab) == "5 more sets fit"
  open_text(tab, tab.downloads()[0].text())
  expect verdict(tab) == "7 more sets fit" and shown_set(tab) == "8 1 0 0"
  tab.reload()
  tab.click("Count sets")
  expect verdict(tab) == "7 more sets fit" and shown_set(tab) == "8 1 0 0"
}

test "lines are counted until an empty set is filled in" {
  tab = open_tab("/")
  open_text(tab, example_before_sets)
  figures = css(".stack-panel, .ledger, [role=tabpanel]")
  for_lines = tab.texts(figures)
  tab.click("Count sets")
  expect verdict(tab) == "42 more Drive lines fit" and switch(tab) == ["Count sets"]
  expect sentences(tab)[1] == "The set is empty, so this counts lines. Fill it in under Sets."
  expect tab.texts(figures) == for_lines
  tab.click("Sets")
  enter(tab, "Drive lines of the set", "8")
  expect verdict(tab) == "5 more sets fit" and sentences(tab)[1] == "A set is 8 Drive."
}
