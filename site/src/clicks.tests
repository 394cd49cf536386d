// A click that's made straight from a field ends its entry, which may move things about the page.
import test_tabs { BrowserTab, css }
import ./pages { enter, mounted, open_panel, open_with, show_panel, spares, stored_fridge }
import ./rules/example

with test_tabs

const long_name = "Qubit drive, XY control"

test "Spread evenly is clicked straight after a longer name is typed" {
  (width, height) = each((1280, 800), (1366, 768), (768, 1024))
  tab = open_panel(example.refrigerator(), "Lines")
  tab.resize(width, height)
  tab.type("Name of Drive", long_name)
  tab.click("Spread evenly")
  expect stored_fridge(tab).lines[0].name == long_name and mounted(tab) == List.filled(5, "12 dB")
  expect spares(tab) == "+557 +62 +941 +912"
}

test "Fit sets is clicked straight after a refused number is corrected" {
  tab = open_panel(example.refrigerator(), "Sets")
  enter(tab, "Drive lines of the set", "4.5")
  tab.type("Drive lines of the set", "4")
  tab.click("Fit sets")
  expect tab.texts(css(".kinds small")) == ["28 fitted", "24 fitted", "5 fitted", "4 fitted"]
  expect spares(tab) == "+38 +50 +903 +854"
}

// Each of these entries moves its buttons, as its texts are entered in turn. "x" is refused.
data Entry { panel: Text, field: Text, texts: List<Text>, buttons: List<Text> }

fn entries() -> List<Entry> {
  widest = "W".repeat(40)
  tab_of_sets = css("[role=tab]", text: "Sets")
  [
    Entry {
      panel: "Lines",
      field: "Name of Drive",
      texts: [widest],
      buttons: [
        tab_of_sets,
        css(".kinds .kind-1"),
        "Count sets",
        "Copy as a new kind",
        css(".mounts[aria-label='4 K plate'] button"),
      ],
    },
    Entry {
      panel: "Lines",
      field: "Signal of Drive",
      texts: ["x"],
      buttons: ["Spread evenly", "Remove attenuator 1"],
    },
    Entry {
      panel: "Sets",
      field: "Flux lines of the set",
      texts: ["x", "900"],
      buttons: ["Fit sets"],
    },
    Entry {
      panel: "Plates",
      field: "Capacity of Still",
      texts: ["x", "9"],
      buttons: ["Add a plate below Cold plate"],
    },
    Entry {
      panel: "Cables",
      field: "Name of Steel coax, 2.19 mm",
      texts: [" "],
      buttons: ["Copy as a new cable"],
    },
    Entry {
      panel: "Materials",
      field: "Table of Stainless steel",
      texts: ["1 1\n4 4"],
      buttons: [tab_of_sets, "Copy as a new material"],
    },
  ]
}

// Opens a browser of its own, and leaves the entry's last text typed but not entered.
fn open_typing(entry: Entry, browser: Str) -> BrowserTab {
  tab = open_with(example.refrigerator(), browser: browser)
  tab.resize(1100, 1400)
  show_panel(tab, entry.panel)
  for at, text in entry.texts {
    if at > 0 { tab.press("enter") }
    tab.type(entry.field, text)
  }

  tab
}

// The harm is a click that's lost, or goes to another button, or acts before the entry does.
test "a click that ends an entry does just what it would have after Enter" {
  set_time_limit(10m)
  entry = each(entries())
  (button, is_finger) = (each(entry.buttons), each(false, true))
  (careful, hasty) = (open_typing(entry, "careful"), open_typing(entry, "hasty"))
  if entry.panel == "Materials" { careful.click("Use this table") } else { careful.press("enter") }
  for tab in [careful, hasty] {
    if is_finger { tab.tap(button) } else { tab.click(button) }
  }

  expect hasty.screen() == careful.screen() and stored_fridge(hasty) == stored_fridge(careful)
}

test "Undo takes back the entry that a click on it ends, though there was nothing to undo before" {
  tab = open_panel(example.refrigerator(), "Lines")
  tab.type("Number fitted of Drive", "7")

  // A test can't aim at a disabled button, but Undo is first in its row.
  if each(false, true) {
    tab.finger_down(css(".toolbar"), 30.0, 12.0)
    tab.finger_up()
  } else {
    tab.point_at(css(".toolbar"), 30.0, 12.0)
    tab.pointer_down()
    tab.pointer_up()
  }

  expect tab.value("Number fitted of Drive") == "24" and tab.is_enabled("Redo")
}

test "a press that slides off its button is no click, and the entry isn't lost" {
  tab = open_panel(example.refrigerator(), "Lines")
  tab.type("Name of Drive", long_name)
  tab.hover("Spread evenly")
  tab.pointer_down()
  tab.point_at(css("h1"), 5.0, 5.0)
  tab.pointer_up()
  var expected = example.refrigerator()
  expected.lines[0].name = long_name
  expect stored_fridge(tab) == expected
}
