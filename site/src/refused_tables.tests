// Tables that are refused: what the page says, how the text is mended or given up, and whose it is
// as the materials change.
import json
import random
import test_tabs { BrowserTab, css }
import ./pages {
  enter, low_rows, notices, open_panel, open_text, spares, steel_rows, stored_fridge, use_table,
}
import ./rules/example
import ./rules/helpers { small_fridge }
import ./rules/table_text

with test_tabs

const bad_rows = "1 1\n2"
const good_rows = "0.01 0.001\n300 15"

fn example_rows() -> Text { table_text.write(example.refrigerator().materials[0].table) }

test "a table with a mistake stays to be mended, and changes nothing" {
  tab = open_panel(small_fridge(), "Materials")
  use_table(tab, "Alloy", "1 1\n100")
  expect tab.texts(css(".problem"))
    == ["Line 2 should have two numbers, as in 4 0.27. The figures still use the last table."]
  expect tab.value("Table of Alloy") == "1 1\n100" and tab.is_disabled("Undo")
}

test "a table whose heading names other units is refused, and changes no figure" {
  rows = "20 0.0015\n100 0.008\n900 0.055"
  (text, line) = each(
    ("T (K)\tk (W/cm K)\n0.01\t0.00001\n4\t0.0027\n300\t0.153", 1),
    ("T (mK), k (W/m K)\n{rows}", 1),
    ("Supplier's steel\nT (K), k (mW/m K)\n{rows}", 2),
  )
  tab = open_panel(example.refrigerator(), "Materials")
  use_table(tab, "Stainless steel", text)
  expect spares(tab) == "+42 +59 +925 +896" and tab.is_disabled("Undo")
  expect tab.value("Table of Stainless steel") == text
  expect tab.texts(css(".problem")) == [
    "Line {line} names other units. The columns must be in K and W/m·K. The figures still use the last table.",
  ]
}

test "a row with an empty cell is refused, and doesn't end the warning" {
  tab = open_panel(example.refrigerator(), "Materials")
  use_table(tab, "Stainless steel", "0,01\t0,001\n4,2\t0,28\n77,4\t7,9\n295,2\t")
  expect tab.has_text(css(".extensions"), "Stainless steel") and tab.is_disabled("Undo")
  expect tab.texts(css(".problem"))
    == ["Line 4 should have two numbers, as in 4 0.27. The figures still use the last table."]
}

test "a first row that can't be read is refused, and isn't skipped as a heading" {
  tab = open_panel(example.refrigerator(), "Materials")
  use_table(tab, "Stainless steel", "4,222\t1,250\n0,01\t0,001\n300\t15,3")
  expect tab.texts(css(".problem"))
    == ["Line 1 should have two numbers, as in 4 0.27. The figures still use the last table."]
  expect tab.is_disabled("Undo")
}

test "a table that's refused gets only its refusal" {
  (text, reason) = each(
    (
      "T (K), k (W/cm K)\n{steel_rows}",
      "Line 1 names other units. The columns must be in K and W/m·K.",
    ),
    ("T (K), k (W/m K)\n{steel_rows}\n4 1", "There are two rows for 4 K."),
  )
  tab = open_panel(example.refrigerator(), "Materials")
  use_table(tab, "Stainless steel", text)
  expect spares(tab) == "+42 +59 +925 +896"
  expect notices(tab)
    == ["The table of Stainless steel wasn't used. {reason} The figures still use the last table."]
}

test "a refused table is forgotten once it's mended or given up" {
  tab = open_panel(small_fridge(), "Materials")
  use_table(tab, "Alloy", "1 1\n100")
  if each(true, false) {
    use_table(tab, "Alloy", "1 1\n100 50")
    tab.click("Undo")
  } else {
    tab.click("Go back to the last table")
  }

  for panel in ["Materials", "Plates", "Materials"] {
    tab.click(panel)
    expect tab.count(css(".problem")) == 0
  }

  expect tab.value("Table of Alloy") == "1         1\n100       100" and tab.is_disabled("Undo")
}

test "going back to the last table doesn't take one whose heading has been deleted" {
  tab = open_panel(example.refrigerator(), "Materials")
  use_table(tab, "Stainless steel", "K W/cm K\n{low_rows}")
  for key in ["ctrl+home", "shift+down", "delete"] { tab.press_in("Table of Stainless steel", key) }
  expect tab.value("Table of Stainless steel") == low_rows
  tab.click("Go back to the last table")
  expect tab.count(css(".problem")) == 0 and tab.is_disabled("Undo")
  for _ in 0..2 {
    expect tab.value("Table of Stainless steel") == example_rows()
    expect spares(tab) == "+42 +59 +925 +896"
      and tab.has_text(css(".extensions"), "Stainless steel")
    tab.reload()
    tab.click("Materials")
  }
}

// Opens the editor with a refusal under it, and `text` typed since.
fn open_refused_and_edited(text: Str) -> BrowserTab {
  tab = open_panel(example.refrigerator(), "Materials")
  use_table(tab, "Stainless steel", "1 1\n2")
  tab.click("Dismiss")
  tab.type("Table of Stainless steel", text)
  tab
}

// Escape lets Tab leave the editor.
fn tab_out(tab: BrowserTab, stops: Int) {
  tab.press("escape")
  for _ in 0..stops { tab.press("tab") }
}

// The harm is that text which was given up is saved, at once or later.
test "going back saves nothing and says nothing, whatever the text and however it's pressed" {
  set_time_limit(3m)
  tab = open_refused_and_edited(each(low_rows, "T k\n{low_rows}", "1 1\n3", ""))
  match each("mouse", "finger", "keys") {
    "mouse" => tab.click("Go back to the last table")
    "finger" => tab.tap("Go back to the last table")
    else => {
      tab_out(tab, 2)
      tab.press("enter")
    }
  }

  expect tab.value("Table of Stainless steel") == example_rows()
  tab.press_in("Table of Stainless steel", "ctrl+z")
  for panel in ["Plates", "Materials"] { tab.click(panel) }
  expect tab.value("Table of Stainless steel") == example_rows()
  expect tab.count(css(".problem, .toast")) == 0
  expect stored_fridge(tab) == example.refrigerator() and tab.is_disabled("Undo")
}

test "a mended table is taken as one change, by its button or by leaving for anywhere else" {
  set_time_limit(3m)
  tab = open_refused_and_edited(low_rows)
  (stops, target) =
    (each(0, 1, 2), each("Use this table", "Name of Stainless steel", "Plates", css("h1")))
  tab_out(tab, stops)
  tab.click(target)
  expect spares(tab).starts_with("+48 ") and tab.count(css(".problem, .toast")) == 0
  tab.click("Undo")
  expect stored_fridge(tab) == example.refrigerator() and tab.is_disabled("Undo")
}

test "a mended table is taken when Tab goes past its buttons" {
  tab = open_refused_and_edited(low_rows)
  tab_out(tab, 3)
  expect spares(tab).starts_with("+48 ")
}

test "a refused table is still there to be mended after a look at another panel" {
  tab = open_panel(example.refrigerator(), "Materials")
  text = "0.01 0.01\n4 2.7\n77 7g\n300 153"
  tab.type("Table of Stainless steel", text)
  tab.click("Compare")
  expect tab.screen().contains("Line 3 should have two numbers") and tab.is_disabled("Undo")
  tab.click("Materials")
  expect tab.value("Table of Stainless steel") == text
  expect tab.texts(css(".problem"))
    == ["Line 3 should have two numbers, as in 4 0.27. The figures still use the last table."]
}

// The harm is a long table that has to be typed again, or that turns up under another material.
test "a refused table stays with its own material, whatever is done meanwhile" {
  set_time_limit(120s)
  tab = open_panel(example.refrigerator(), "Materials")
  tab.type("The material to edit", "Cupronickel")
  for _ in 0..2 { tab.click("Copy as a new material") }
  copied = tab.value("Table of Material 7")
  tab.type("Table of Material 7", "1 1\n2")
  var name = "Material 7"
  match each("panel", "material", "rename", "removal", "undo") {
    "panel" => for target in ["Plates", "Materials"] { tab.click(target) }
    "rename" => {
      name = "Copper"
      enter(tab, "Name of Material 7", name)
    }
    "removal" => {
      tab.type("The material to edit", "Material 6")
      tab.click("Remove Material 6")
    }
    "undo" => for target in ["Undo", "Redo"] { tab.click(target) }
    else => {}
  }

  tab.type("The material to edit", "Cupronickel")
  expect tab.value("Table of Cupronickel") == copied and tab.count(css(".problem")) == 0
  tab.type("The material to edit", name)
  expect tab.value("Table of {name}") == "1 1\n2" and tab.count(css(".problem")) == 1
}

fn expect_refused_steel(tab: BrowserTab) {
  expect tab.value("Table of Stainless steel") == bad_rows and spares(tab) == "+42 +59 +925 +896"
  expect tab.texts(css(".problem"))
    == ["Line 2 should have two numbers, as in 4 0.27. The figures still use the last table."]
}

test "a refused table stays when its material's new name is undone" {
  tab = open_panel(example.refrigerator(), "Materials")
  enter(tab, "Name of Stainless steel", "SS304")
  tab.type("Table of SS304", bad_rows)
  for target in ["Plates", "Undo", "Materials"] { tab.click(target) }
  expect_refused_steel(tab)
}

test "a refused table stays when the table before it is undone" {
  tab = open_panel(example.refrigerator(), "Materials")
  for text in [good_rows, bad_rows] { use_table(tab, "Stainless steel", text) }
  tab.click("Undo")
  expect_refused_steel(tab)
}

test "a refused table stays through Reset, and through one that has nothing to do" {
  tab = open_panel(example.refrigerator(), "Plates")
  enter(tab, "Capacity of Still", "9 mW")
  tab.click("Materials")
  use_table(tab, "Stainless steel", bad_rows)
  for news in [
    "This is the example. Undo brings back what you had.",
    "That's what you have already.",
  ] {
    tab.click("Reset")
    expect notices(tab).has(news)
    expect_refused_steel(tab)
  }
}

test "a table that was mended under a new name doesn't come back after Reset" {
  tab = open_panel(example.refrigerator(), "Materials")
  use_table(tab, "Stainless steel", bad_rows)
  enter(tab, "Name of Stainless steel", "SS304")
  use_table(tab, "SS304", good_rows)
  tab.click("Reset")
  expect tab.value("Table of Stainless steel") == example_rows()
  expect tab.count(css(".problem")) == 0
}

// A plain model of README.md's rules. Each material has a tag for as long as it exists.
data Tagged { tag: Int, name: Text, rows: Text }

data Model {
  materials: List<Tagged>,
  earlier: List<List<Tagged>> = [],
  later: List<List<Tagged>> = [],
  refused: Map<Int, Text> = Map(),
}

fn tagged_example(first_tag: Int) -> List<Tagged> {
  materials = example.refrigerator().materials
  List.filled_by(materials.size, at => Tagged {
    tag: first_tag + at,
    name: materials[at].name,
    rows: table_text.write(materials[at].table),
  })
}

fn Model.change(edit self, make_change: fn(edit List<Tagged>)) {
  before = copy @materials
  make_change(edit @materials)
  if @materials == before { return }
  @earlier.push(before)
  @later.clear()
}

type Step = refuse | mend | go_back | rename | duplicate | remove | undo | redo | reset

// `at` is the chosen material, and `number` is different at each step. Names and tables are few, so
// that materials often look alike.
fn take_step(tab: BrowserTab, edit model: Model, step: Step, at: Size, number: Int) {
  material = copy model.materials[at]
  match step {
    :refuse => {
      use_table(tab, material.name, "1 1\n{number}")
      tab.click("Dismiss")
      model.refused[material.tag] = "1 1\n{number}"
    }
    :mend => {
      rows = "1         1\n4         {2 + number % 2}"
      tab.type(css(".editor textarea"), rows)
      tab.click(css("h1"))
      model.change(all => all[at].rows = rows)
      _ = model.refused.swap_remove(material.tag)
    }
    :go_back => if model.refused.swap_remove(material.tag) is not none {
      tab.click("Go back to the last table")
    }
    :rename => {
      name = if number % 2 == 0 { "Stainless steel" } else { "SS304" }
      enter(tab, css(".about input"), name)
      model.change(all => all[at].name = name)
    }
    :duplicate => {
      tab.click("Copy as a new material")
      name = tab.value(css(".about input"))
      model.change(all => all.push(Tagged { ..material, tag: 10 * number, name }))
    }
    :remove => if at >= 5 {
      tab.click("Remove {material.name}")
      model.change(all => _ = all.remove(at))
    }
    :undo => if model.earlier.pop() is some(materials) {
      tab.click("Undo")
      model.later.push(replace(edit model.materials, materials))
    }
    :redo => if model.later.pop() is some(materials) {
      tab.click("Redo")
      model.earlier.push(replace(edit model.materials, materials))
    }
    :reset => {
      tab.click("Reset")
      tab.click("Dismiss")
      var fresh = tagged_example(10 * number)
      for place, edit one in fresh {
        if model.materials[place].name == one.name { one.tag = model.materials[place].tag }
      }

      model.change(all => all = copy fresh)
    }
  }
}

fn expect_editor(tab: BrowserTab, model: Model, at: Size) {
  tab.type("The material to edit", "{at}")
  refused = model.refused.get(model.materials[at].tag)
  expect tab.value(css(".editor textarea")) == (refused else model.materials[at].rows)
  expect tab.count(css(".problem")) == (if refused is none { 0 } else { 1 })
}

// The harm is text that has to be typed again, or that returns, or shows under another material.
test "each material shows its own refused text or its table, through any run of changes" {
  set_time_limit(10m)
  var rng = random.new(each(0..6))
  var model = Model { materials: tagged_example(0) }
  tab = open_panel(example.refrigerator(), "Materials")
  steps = Step.all[..] + [Step.refuse, :refuse, :duplicate, :undo, :undo, :redo]
  for number in 1..=40 {
    // Only steel and the copies are worked on, so that steps often meet.
    places = [0] + List.filled_by(model.materials.size - 5, at => at + 5)
    for at in places { expect_editor(tab, model, at) }
    at = places[rng.below(places.size)]
    tab.type("The material to edit", "{at}")
    take_step(tab, edit model, steps[rng.below(steps.size)], at, number)
  }

  for at in 0..model.materials.size { expect_editor(tab, model, at) }
}

test "after Open or another tab's change, text stays just with a material of its name and place" {
  var other = example.refrigerator()
  other.materials[0].table = other.materials[2].table
  other.materials[1].name = "Brass"
  other.materials.push(example.refrigerator().materials[1])
  tab = open_panel(example.refrigerator(), "Materials")
  for name in ["Stainless steel", "Cupronickel"] {
    tab.type("The material to edit", name)
    use_table(tab, name, bad_rows)
  }

  is_opened = each(true, false)
  text = json.encode(other)
  if is_opened { open_text(tab, text) } else { tab.store(:local, "refrigerator", text) }
  expect refused_names(tab) == ["Stainless steel"]
  if is_opened {
    tab.click("Undo")
    expect refused_names(tab) == ["Stainless steel", "Cupronickel"]
  }

  tab.reload()
  tab.click("Materials")
  expect refused_names(tab) == []
}

fn refused_names(tab: BrowserTab) -> List<Text> {
  tab.texts(css(".shelf option")).filter(name => {
    tab.type("The material to edit", name)
    tab.count(css(".problem")) > 0
  })
}

test "a refused table stays with its material while nothing can be saved" {
  tab = open_panel(example.refrigerator(), "Materials")
  tab.set_storage_full(true)
  for _ in 0..2 { tab.click("Copy as a new material") }
  use_table(tab, "Material 7", bad_rows)
  tab.type("The material to edit", "Material 6")
  tab.click("Remove Material 6")
  expect refused_names(tab) == ["Material 7"]
}
