import test_tabs { css }
import ../pages { open_panel, use_table }
import ../rules/helpers { small_fridge }

with test_tabs

test "the chart draws the table, and dashes its extension" {
  tab = open_panel(small_fridge(), "Materials")

  // Both axes run from 0.1 to 100, over 54 to 500 and over 206 to 26.
  expect tab.attribute(css(".tabled"), "points") == "202.7,146 500,26"
  expect tab.attribute(css(".guess"), "points") == "157.9,164.1 202.7,146"
}

test "the chart also dashes an extension above the table" {
  tab = open_panel(small_fridge(), "Materials")
  use_table(tab, "Alloy", "0.5 0.5\n10 10\n50 10")
  expect tab.attribute(css(".guess"), "points") == "455.2,26 500,26"
}
