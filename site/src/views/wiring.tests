import test_tabs { BrowserTab, css, open_tab }
import ../pages { choose, mounted, open_with, verdict }
import ../rules/helpers { small_fridge }

with test_tabs

fn drag_to_top(tab: BrowserTab, attenuator: Str) {
  tab.drag(css(".mounts li", text: attenuator), css(".mounts[aria-label=Upper]"))
}

test "an attenuator is dragged to another plate, and the answer follows" {
  tab = open_with(small_fridge())
  expect mounted(tab) == ["", "10 dB", "20 dB"]
  drag_to_top(tab, "20 dB")
  expect mounted(tab) == ["20 dB", "10 dB", ""]

  // Upper now has 1250.52 mW to spare, and each line brings it 50.49 mW.
  expect verdict(tab) == "24 more Drive lines fit"
}

test "an attenuator is moved by the keys, and Escape puts it back" {
  tab = open_with(small_fridge())
  tab.focus(css(".mounts[aria-label=Lower] button"))
  for key in ["space", "up", "escape"] { tab.press(key) }
  expect mounted(tab) == ["", "10 dB", "20 dB"] and tab.is_disabled("Undo")
  for key in ["space", "up", "up", "space"] { tab.press(key) }
  expect mounted(tab) == ["20 dB", "10 dB", ""]
}

test "a move is saved, and can be undone and redone" {
  tab = open_with(small_fridge())
  drag_to_top(tab, "10 dB")
  tab.click("Undo")
  expect mounted(tab) == ["", "10 dB", "20 dB"] and tab.is_disabled("Undo")
  tab.press("ctrl+shift+z")
  tab.reload()
  expect mounted(tab) == ["10 dB", "", "20 dB"]
}

test "another tab's move shows here, and can't be erased by Undo" {
  tab = open_with(small_fridge())
  drag_to_top(tab, "10 dB")
  drag_to_top(open_tab("/"), "20 dB")
  expect mounted(tab) == ["10 dB 20 dB", "", ""] and tab.is_disabled("Undo")
}

test "an attenuator that's lifted and then left doesn't move one of another kind" {
  tab = open_tab("/")
  tab.click(css(".mounts[aria-label='4 K plate'] button"))
  choose(tab, "Flux")
  tab.click(css(".mounts[aria-label='Cold plate']"))
  expect mounted(tab) == ["", "20 dB", "10 dB", "", ""] and tab.is_disabled("Undo")
}

test "an attenuator is moved by a tap on its handle and another on its new plate" {
  tab = open_tab("/")
  tab.click(css(".mounts[aria-label='4 K plate'] button"))
  tab.click(css(".mounts[aria-label='Still']"))
  expect mounted(tab) == ["", "", "20 dB", "10 dB 10 dB", "20 dB"]
}

test "a move changes only the chosen kind" {
  tab = open_tab("/")
  choose(tab, "Flux")
  tab.drag(css(".mounts li", text: "10 dB"), css(".mounts[aria-label='Cold plate']"))
  expect mounted(tab) == ["", "20 dB", "", "10 dB", ""]
  choose(tab, "Drive")
  expect mounted(tab) == ["", "20 dB", "", "10 dB 10 dB", "20 dB"]
}
