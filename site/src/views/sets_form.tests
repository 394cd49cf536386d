import test_tabs { css, open_blank_tab, open_tab }
import ../pages { choose, enter, enter_set, example_before_sets, open_text, shown_set, spares }

with test_tabs

test "the set is edited, undone, kept and reset, and brings no heat" {
  tab = open_tab("/")
  expect shown_set(tab) == "8 8 1 0"
  enter_set(tab, [1000, 0, 1, 7])
  expect spares(tab) == "+42 +59 +925 +896"
  tab.click("Undo")
  expect shown_set(tab) == "1000 0 1 0"
  tab.reload()
  expect shown_set(tab) == "1000 0 1 0"
  tab.click("Reset")
  expect shown_set(tab) == "8 8 1 0"
}

test "a number in the set has to be whole, and from 0 to 1,000" {
  tab = open_tab("/")
  tab.click("Sets")
  for typed in ["1001", "-1", "2.5", ""] {
    enter(tab, "Flux lines of the set", typed)
    expect tab.texts(css(".problem"))
      == ["“{typed}” wasn't used. Enter a whole number from 0 to 1000."]
  }

  expect shown_set(tab) == "8 8 1 0" and tab.is_disabled("Undo")
}

test "a copied kind starts at 0 in the set, and a removed one leaves the others' numbers" {
  tab = open_tab("/")
  choose(tab, "Flux")
  for target in ["Lines", "Copy as a new kind"] { tab.click(target) }
  expect shown_set(tab) == "8 8 1 0 0"
  choose(tab, "Drive")
  for target in ["Lines", "Remove Drive"] { tab.click(target) }
  expect shown_set(tab) == "8 1 0 0"
}

test "a file or saved work from before there were sets opens with an empty one" {
  is_file = each(true, false)
  tab = open_blank_tab()
  if not is_file { tab.store(:local, "refrigerator", example_before_sets) }
  tab.visit("/")
  if is_file { open_text(tab, example_before_sets) }
  expect spares(tab) == "+42 +59 +925 +896" and shown_set(tab) == "0 0 0 0"
}
