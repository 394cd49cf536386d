// Tables that are taken. Those that aren't are in refused_tables.tests.
import test_tabs { css, wait }
import ../pages {
  enter, low_rows, notices, open_panel, spares, steel_rows, stored_fridge, use_table,
}
import ../rules/example
import ../rules/helpers { small_fridge }

with test_tabs

test "a longer table changes the loads and ends the warning, until it's undone" {
  tab = open_panel(small_fridge(), "Materials")
  use_table(tab, "Alloy", "100\t200\n0.5\t1")
  expect tab.texts(css(".sum b")) == ["995 mW", "6.75 mW", "315 µW"]
  expect tab.count(css(".extensions, .guess")) == 0
  tab.click("Undo")
  expect tab.value("Table of Alloy") == "1         1\n100       100"
  expect tab.is_visible(css(".extensions"))
}

test "a table that's left without pressing the button goes to its own material" {
  tab = open_panel(small_fridge(), "Materials")
  tab.click("Copy as a new material")
  enter(tab, "Name of Material 2", "Copper")
  tab.type("Table of Copper", "1 80\n4 320")
  tab.type("The material to edit", "Alloy")
  expect tab.value("Table of Alloy") == "1         1\n100       100"
  tab.click("Remove Alloy")
  expect tab.is_visible("Alloy can't be removed while Wire is made of it.")
  tab.type("The material to edit", "Copper")
  expect tab.value("Table of Copper") == "1         80\n4         320"
}

test "a table headed W/mK is taken" {
  tab = open_panel(example.refrigerator(), "Materials")
  expect tab.has_text(css(".extensions"), "Stainless steel")
  use_table(tab, "Stainless steel", "T (K), k (W/mK)\n0.01 0.001\n4 0.27\n300 15.3")
  expect spares(tab) == "+41 +59 +942 +913" and tab.count(css(".problem")) == 0
  expect not tab.has_text(css(".extensions"), "Stainless steel")
}

test "the field that's clicked from the editor gets the focus, and Tab goes on from there" {
  tab = open_panel(example.refrigerator(), "Materials")
  tab.type("Table of Stainless steel", each(low_rows, "1 1\n2"))
  tab.click("Name of Stainless steel")
  expect tab.is_focused("Name of Stainless steel")
  tab.type("Name of Stainless steel", "SS304")
  tab.press("tab")
  expect tab.is_focused("Table of SS304")
}

test "Tab goes on from Use this table when the rows are the ones that the table had" {
  tab = open_panel(example.refrigerator(), "Materials")
  rows = tab.value("Table of Stainless steel")
  use_table(tab, "Stainless steel", "{rows} ")
  tab.press("shift+tab")
  expect tab.is_focused("Table of Stainless steel")
    and tab.value("Table of Stainless steel") == rows
}

test "a table is taken when an attenuator is dragged straight from its editor" {
  tab = open_panel(example.refrigerator(), "Materials")
  tab.type("Table of Stainless steel", low_rows)
  part = each("li", "button")
  tab.drag(css(".mounts[aria-label='4 K plate'] {part}"), css(".mounts[aria-label='50 K plate']"))
  saved = stored_fridge(tab)
  expect saved.materials[0].table.points.size == 3 and saved.lines[0].attenuators[0].plate == 0
}

fn heading_notice(material: Str, skipped: Str) -> Text {
  "The table of {material} was used, skipping {skipped}. Its numbers were taken as K and then W/m·K, whatever the heading says."
}

test "a heading that's skipped is quoted in a notice, with the units that were taken" {
  tab = open_panel(example.refrigerator(), "Materials")
  use_table(tab, "Stainless steel", "T (K), k (W/mm K)\n0.01 0.000001\n4 0.00027\n300 0.0153")
  expect spares(tab) == "+48 +59 +962 +932"
  expect notices(tab) == [heading_notice("Stainless steel", "1 line: “T (K), k (W/mm K)”")]
}

test "the notice of a heading shows after a click on another panel" {
  tab = open_panel(example.refrigerator(), "Materials")
  heading = "Supplier's steel\nWire temperature (mK), k (W/mK)"
  tab.type("Table of Stainless steel", "{heading}\n20 0.0015\n100 0.008\n900 0.055")
  tab.click("Compare")
  expect tab.is_visible("Stainless steel, from 20 K down to 20 mK.")
  skipped = "2 lines: “Supplier's steel”, “Wire temperature (mK), k (W/mK)”"
  expect notices(tab) == [heading_notice("Stainless steel", skipped)]
}

test "the notice names the table's own material, and lasts as long as a refusal's" {
  tab = open_panel(example.refrigerator(), "Materials")
  tab.type("The material to edit", "PTFE")

  // The rows are the ones that it has, so there's no change for the notice to hang on.
  tab.type("Table of PTFE", "T k\n{tab.value("Table of PTFE")}\n;")
  tab.type("The material to edit", "Cupronickel")
  tab.type("Table of Cupronickel", "1 1")
  tab.click("Plates")
  wait(10s)
  expect notices(tab).size == 2 and tab.is_disabled("Undo")
  expect notices(tab).has(heading_notice("PTFE", "2 lines: “T k”, “;”"))
  wait(3s)
  expect notices(tab) == []
}

test "the notice of a very long heading fits a phone" {
  tab = open_panel(example.refrigerator(), "Materials")
  tab.resize(360, 740)
  heading = each("x".repeat(5000), "Measured\n".repeat(200))
  tab.type("Table of Stainless steel", "")
  tab.paste("Table of Stainless steel", "{heading}\n{steel_rows}")
  tab.click("Use this table")
  expect spares(tab) == "+41 +59 +942 +913"
  box = tab.bounding_box(css(".toast"))
  expect box.x >= 0.0 and box.y >= 0.0 and box.x + box.width <= 360.0
  expect not tab.overflows_horizontally(css(".toast"))
}

test "a table with no heading gets no notice" {
  tab = open_panel(example.refrigerator(), "Materials")
  use_table(tab, "Stainless steel", each("", "\n", " \t\n\u{a0}\n") + steel_rows)
  expect spares(tab) == "+41 +59 +942 +913" and notices(tab) == []
}
