// Whose a refused table's text is, as the materials change.
import json
import random
import test_tabs { BrowserTab, css }
import ./pages { enter, open_panel, open_text, spares, use_table }
import ./rules/example
import ./rules/table_text

with test_tabs

const bad_rows = "1 1\n2"
const good_rows = "0.01 0.001\n300 15"

fn expect_refused_steel(tab: BrowserTab) {
  expect tab.value("Table of Stainless steel") == bad_rows and spares(tab) == "+42 +59 +925 +896"
  expect tab.texts(css(".problem"))
    == ["Line 2 should have two numbers, as in 4 0.27. The figures still use the last table."]
}

test "a refused table stays when its material's new name is undone" {
  tab = open_panel(example.refrigerator(), "Materials")
  enter(tab, "Name of Stainless steel", "SS304")
  tab.type("Table of SS304", bad_rows)
  for target in ["Plates", "Undo", "Materials"] { tab.click(target) }
  expect_refused_steel(tab)
}

test "a refused table stays when the table before it is undone" {
  tab = open_panel(example.refrigerator(), "Materials")
  for text in [good_rows, bad_rows] { use_table(tab, "Stainless steel", text) }
  tab.click("Undo")
  expect_refused_steel(tab)
}

test "a table that was mended under a new name doesn't come back after Reset" {
  tab = open_panel(example.refrigerator(), "Materials")
  use_table(tab, "Stainless steel", bad_rows)
  enter(tab, "Name of Stainless steel", "SS304")
  use_table(tab, "SS304", good_rows)
  tab.click("Reset")
  expect tab.value("Table of Stainless steel")
    == table_text.write(example.refrigerator().materials[0].table)
  expect tab.count(css(".problem")) == 0
}

// A plain model of README.md's rules. Each material has a tag for as long as it exists.
data Tagged { tag: Int, name: Text, rows: Text }

data Model {
  materials: List<Tagged>,
  earlier: List<List<Tagged>> = [],
  later: List<List<Tagged>> = [],
  refused: Map<Int, Text> = Map(),
}

fn tagged_example(first_tag: Int) -> List<Tagged> {
  materials = example.refrigerator().materials
  List.filled_by(materials.size, at => Tagged {
    tag: first_tag + at,
    name: materials[at].name,
    rows: table_text.write(materials[at].table),
  })
}

fn Model.change(edit self, make_change: fn(edit List<Tagged>)) {
  before = copy @materials
  make_change(edit @materials)
  if @materials == before { return }
  @earlier.push(before)
  @later.clear()
}

type Step = refuse | mend | go_back | rename | duplicate | remove | undo | redo | reset

// `at` is the chosen material, and `number` is different at each step. Names and tables are few, so
// that materials often look alike.
fn take_step(tab: BrowserTab, edit model: Model, step: Step, at: Size, number: Int) {
  material = copy model.materials[at]
  match step {
    :refuse => {
      use_table(tab, material.name, "1 1\n{number}")
      tab.click("Dismiss")
      model.refused[material.tag] = "1 1\n{number}"
    }
    :mend => {
      rows = "1         1\n4         {2 + number % 2}"
      tab.type(css(".editor textarea"), rows)
      tab.click(css("h1"))
      model.change(all => all[at].rows = rows)
      _ = model.refused.swap_remove(material.tag)
    }
    :go_back => if model.refused.swap_remove(material.tag) is not none {
      tab.click("Go back to the last table")
    }
    :rename => {
      name = if number % 2 == 0 { "Stainless steel" } else { "SS304" }
      enter(tab, css(".about input"), name)
      model.change(all => all[at].name = name)
    }
    :duplicate => {
      tab.click("Copy as a new material")
      name = tab.value(css(".about input"))
      model.change(all => all.push(Tagged { ..material, tag: 10 * number, name }))
    }
    :remove => if at >= 5 {
      tab.click("Remove {material.name}")
      model.change(all => _ = all.remove(at))
    }
    :undo => if model.earlier.pop() is some(materials) {
      tab.click("Undo")
      model.later.push(replace(edit model.materials, materials))
    }
    :redo => if model.later.pop() is some(materials) {
      tab.click("Redo")
      model.earlier.push(replace(edit model.materials, materials))
    }
    :reset => {
      tab.click("Reset")
      tab.click("Dismiss")
      var fresh = tagged_example(10 * number)
      for place, edit one in fresh {
        if model.materials[place].name == one.name { one.tag = model.materials[place].tag }
      }

      model.change(all => all = copy fresh)
    }
  }
}

fn expect_editor(tab: BrowserTab, model: Model, at: Size) {
  tab.type("The material to edit", "{at}")
  refused = model.refused.get(model.materials[at].tag)
  expect tab.value(css(".editor textarea")) == (refused else model.materials[at].rows)
  expect tab.count(css(".problem")) == (if refused is none { 0 } else { 1 })
}

// The harm is text that has to be typed again, or that returns, or shows under another material.
test "each material shows its own refused text or its table, through any run of changes" {
  set_time_limit(10m)
  var rng = random.new(each(0..6))
  var model = Model { materials: tagged_example(0) }
  tab = open_panel(example.refrigerator(), "Materials")
  steps = Step.all[..] + [Step.refuse, :refuse, :duplicate, :undo, :undo, :redo]
  for number in 1..=40 {
    // Only steel and the copies are worked on, so that steps often meet.
    places = [0] + List.filled_by(model.materials.size - 5, at => at + 5)
    for at in places { expect_editor(tab, model, at) }
    at = places[rng.below(places.size)]
    tab.type("The material to edit", "{at}")
    take_step(tab, edit model, steps[rng.below(steps.size)], at, number)
  }

  for at in 0..model.materials.size { expect_editor(tab, model, at) }
}

test "after Open or another tab's change, text stays just with a material of its name and place" {
  var other = example.refrigerator()
  other.materials[0].table = other.materials[2].table
  other.materials[1].name = "Brass"
  other.materials.push(example.refrigerator().materials[1])
  tab = open_panel(example.refrigerator(), "Materials")
  for name in ["Stainless steel", "Cupronickel"] {
    tab.type("The material to edit", name)
    use_table(tab, name, bad_rows)
  }

  is_opened = each(true, false)
  text = json.encode(other)
  if is_opened { open_text(tab, text) } else { tab.store(:local, "refrigerator", text) }
  expect refused_names(tab) == ["Stainless steel"]
  if is_opened {
    tab.click("Undo")
    expect refused_names(tab) == ["Stainless steel", "Cupronickel"]
  }

  tab.reload()
  tab.click("Materials")
  expect refused_names(tab) == []
}

fn refused_names(tab: BrowserTab) -> List<Text> {
  tab.texts(css(".shelf option")).filter(name => {
    tab.type("The material to edit", name)
    tab.count(css(".problem")) > 0
  })
}

test "a refused table stays with its material while nothing can be saved" {
  tab = open_panel(example.refrigerator(), "Materials")
  tab.set_storage_full(true)
  for _ in 0..2 { tab.click("Copy as a new material") }
  use_table(tab, "Material 7", bad_rows)
  tab.type("The material to edit", "Material 6")
  tab.click("Remove Material 6")
  expect refused_names(tab) == ["Material 7"]
}
