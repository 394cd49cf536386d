import test_tabs { css }
import ../pages { enter, open_panel }
import ../rules/example
import ../rules/helpers { small_fridge }

with test_tabs

test "a cable's size sets its area and the heat that it brings" {
  tab = open_panel(small_fridge(), "Cables")
  enter(tab, "Outer diameter of Wire", "2")
  enter(tab, "Wires per line of Wire", "2")

  // That's 2π mm², and each mm² brings 49.5 mW.
  expect tab.texts(css(".cutaway h3")) == ["Wire 6.28 mm²"]
  expect tab.texts(css(".sources"))[0] == "Drive 622 mW Sensor 933 mW Other 500 mW"
  expect tab.texts(css(".users")) == ["Drive and Sensor lines use this cable."]
}

test "a coax is drawn in proportion, and its layers can't cross" {
  tab = open_panel(example.refrigerator(), "Cables")
  enter(tab, "Outer diameter of Shield", "1.5")
  expect tab.texts(css(".problem"))
    == ["“1.5” wasn't used. It has to be wider than the 1.67 mm inside it."]
  enter(tab, "Outer diameter of Shield", "2.5")
  expect [0, 1, 2].map(at => tab.attribute(css("circle.layer-{at}"), "r") else "")
    == ["10.2", "33.4", "50"]
  tab.type("Build for Steel coax, 2.19 mm", "Insulated wire")
  expect tab.texts(css(".cutaway h3")) == ["Wire 0.204 mm²", "Insulation 1.99 mm²"]
}

test "a new cable counts only where a line uses it, and then can't be removed" {
  tab = open_panel(small_fridge(), "Cables")
  tab.click("Copy as a new cable")
  enter(tab, "Wires per line of Cable 2", "10")
  tab.click("Lines")
  tab.type("Cable to Middle for Drive", "Cable 2")
  expect tab.texts(css(".sum b")) == ["748 mW", "13.2 mW", "308 µW"]
  tab.click("Cables")
  tab.click("Remove Cable 2")
  expect tab.is_visible("Cable 2 can't be removed while Drive lines use it.")
  tab.click("Undo")
  tab.click("Remove Cable 2")
  expect tab.value("Name of Wire") == "Wire"
}

test "a layer's material decides which table is warned of" {
  tab = open_panel(example.refrigerator(), "Cables")
  expect tab.has_text(css(".extensions"), "Stainless steel")
  for layer in ["Center", "Shield"] { tab.type("Material for {layer}", "Cupronickel") }
  expect not tab.has_text(css(".extensions"), "Stainless steel")
}
