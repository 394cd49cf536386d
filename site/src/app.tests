import test_tabs { css, open_tab }
import ./pages { choose, open_with, verdict }
import ./rules/helpers { small_fridge, table_of }

with test_tabs

// These figures are from a separate program, which integrated the tables in small steps.
test "the first visit answers for the example" {
  tab = open_tab("/")
  expect verdict(tab) == "42 more Drive lines fit"
  expect tab.texts(css(".kinds .spare")) == ["+42", "+59", "+925", "+896"]
  expect tab.texts(css(".verdict p"))
    == ["Cold plate runs out first. It has 146 µW to spare, and each line brings it 3.41 µW."]
}

test "each kind of line has its own answer" {
  tab = open_with(small_fridge())
  expect verdict(tab) == "6 more Drive lines fit"
  choose(tab, "Sensor")
  expect verdict(tab) == "25 more Sensor lines fit"
  expect tab.texts(css(".verdict b")) == ["Upper"]
}

test "plates that run out together are both named" {
  var fridge = small_fridge()
  fridge.plates[0].capacity = 0.8
  fridge.plates[2].capacity = 500e-6
  tab = open_with(fridge)
  expect verdict(tab) == "1 more Drive line fits"
  expect tab.texts(css(".verdict p")) == [
    "Upper and Lower run out together. Upper has 52.5 mW to spare, and each line brings it 49.5 mW.",
  ]
}

test "an overloaded plate leaves room for no line, even one that doesn't reach it" {
  var fridge = small_fridge()
  fridge.plates[2].capacity = 300e-6
  tab = open_with(fridge)
  expect tab.texts(css(".kinds .spare")) == ["+0", "+0"]
  expect tab.texts(css(".verdict p")) == ["Lower is already 7.5 µW over its capacity."]
}

test "a table that's extended gets a warning, which says how far" {
  var fridge = small_fridge()
  fridge.top = 120.0
  expect open_with(fridge).texts(css(".extensions li"))
    == ["Alloy, from 1 K down to 500 mK and from 100 K up to 120 K"]

  fridge.materials[0].table = table_of([(0.5, 0.5), (120.0, 120.0)])
  expect not open_with(fridge).is_visible(css(".extensions"))
}
