// Whose a refused table's text is, as the materials change.
import test_tabs { BrowserTab, css }
import ./pages { enter, open_panel, spares }
import ./rules/example
import ./rules/table_text

with test_tabs

const bad_rows = "1 1\n2"
const good_rows = "0.01 0.001\n300 15"

fn use_table(tab: BrowserTab, text: Str) {
  tab.type(css(".editor textarea"), text)
  tab.click("Use this table")
}

fn expect_refused_steel(tab: BrowserTab) {
  expect tab.value("Table of Stainless steel") == bad_rows and spares(tab) == "+42 +59 +925 +896"
  expect tab.texts(css(".problem"))
    == ["Line 2 should have two numbers, as in 4 0.27. The figures still use the last table."]
}

test "a refused table stays when its material's new name is undone" {
  tab = open_panel(example.refrigerator(), "Materials")
  enter(tab, "Name of Stainless steel", "SS304")
  tab.type("Table of SS304", bad_rows)
  for target in ["Plates", "Undo", "Materials"] { tab.click(target) }
  expect_refused_steel(tab)
}

test "a refused table stays when the table before it is undone" {
  tab = open_panel(example.refrigerator(), "Materials")
  for text in [good_rows, bad_rows] { use_table(tab, text) }
  tab.click("Undo")
  expect_refused_steel(tab)
}

test "a table that was mended under a new name doesn't come back after Reset" {
  tab = open_panel(example.refrigerator(), "Materials")
  use_table(tab, bad_rows)
  enter(tab, "Name of Stainless steel", "SS304")
  use_table(tab, good_rows)
  tab.click("Reset")
  expect tab.value("Table of Stainless steel")
    == table_text.write(example.refrigerator().materials[0].table)
  expect tab.count(css(".problem")) == 0
}
