import test_tabs { css }
import ../pages { choose, open_panel, open_with }
import ../rules/helpers { small_fridge }

with test_tabs

test "the ledger has each source's heat on each plate" {
  tab = open_with(small_fridge())
  expect tab.texts(css(".ledger tbody tr:has(span)")) == [
    "Drive: conduction 99 mW 990 µW –",
    "Drive: conduction beyond a table – – 7.5 µW",
    "Drive: attenuators – 1.8 mW 198 µW",
    "Drive: leftover signal – – 2 µW",
    "Sensor: conduction 149 mW 1.49 mW –",
    "Other load 500 mW – 100 µW",
    "Total load 748 mW 4.28 mW 308 µW",
    "Capacity 2 W 20 mW 1 mW",
    "One more Drive line 49.5 mW 1.4 mW 104 µW",
  ]
  choose(tab, "Sensor")
  expect tab.texts(css(".ledger tbody tr:has(span)")).last()
    == "One more Sensor line 49.5 mW 495 µW –"
}

test "the ledger's columns follow the plates" {
  tab = open_panel(small_fridge(), "Plates")
  tab.click("Add a plate below Upper")
  tab.click("Remove Lower")
  expect tab.texts(css(".ledger th[scope=col]")) == ["Source", "Upper", "Plate 4", "Middle"]
}
