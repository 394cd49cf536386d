import test_tabs { BrowserTab, css, open_tab, wait }
import ../pages { choose, mounted, open_with, spares, stored_fridge, verdict }
import ../rules/attenuators { Attenuator }
import ../rules/example
import ../rules/helpers { small_fridge }

with test_tabs

fn drag_to_top(tab: BrowserTab, attenuator: Str) {
  tab.drag(css(".mounts li", text: attenuator), css(".mounts[aria-label=Upper]"))
}

test "an attenuator is dragged to another plate, and the answer follows" {
  tab = open_with(small_fridge())
  expect mounted(tab) == ["", "10 dB", "20 dB"]
  drag_to_top(tab, "20 dB")
  expect mounted(tab) == ["20 dB", "10 dB", ""]

  // Upper now has 1250.52 mW to spare, and each line brings it 50.49 mW.
  expect verdict(tab) == "24 more Drive lines fit"
}

test "an attenuator is moved by the keys, and Escape puts it back" {
  tab = open_with(small_fridge())
  tab.focus(css(".mounts[aria-label=Lower] button"))
  for key in ["space", "up", "escape"] { tab.press(key) }
  expect mounted(tab) == ["", "10 dB", "20 dB"] and tab.is_disabled("Undo")
  for key in ["space", "up", "up", "space"] { tab.press(key) }
  expect mounted(tab) == ["20 dB", "10 dB", ""]
}

test "a move is saved, and can be undone and redone" {
  tab = open_with(small_fridge())
  drag_to_top(tab, "10 dB")
  tab.click("Undo")
  expect mounted(tab) == ["", "10 dB", "20 dB"] and tab.is_disabled("Undo")
  tab.press("ctrl+shift+z")
  tab.reload()
  expect mounted(tab) == ["10 dB", "", "20 dB"]
}

test "another tab's move shows here, and can't be erased by Undo" {
  tab = open_with(small_fridge())
  drag_to_top(tab, "10 dB")
  drag_to_top(open_tab("/"), "20 dB")
  expect mounted(tab) == ["10 dB 20 dB", "", ""] and tab.is_disabled("Undo")
}

test "an attenuator that's lifted and then left doesn't move one of another kind" {
  tab = open_tab("/")
  tab.click(css(".mounts[aria-label='4 K plate'] button"))
  choose(tab, "Flux")
  tab.click(css(".mounts[aria-label='Cold plate']"))
  expect mounted(tab) == ["", "20 dB", "10 dB", "", ""] and tab.is_disabled("Undo")
}

test "an attenuator is moved by a tap on its handle and another on its new plate" {
  tab = open_tab("/")
  tab.click(css(".mounts[aria-label='4 K plate'] button"))
  tab.click(css(".mounts[aria-label='Still']"))
  expect mounted(tab) == ["", "", "20 dB", "10 dB 10 dB", "20 dB"]
}

test "a move changes only the chosen kind" {
  tab = open_tab("/")
  choose(tab, "Flux")
  tab.drag(css(".mounts li", text: "10 dB"), css(".mounts[aria-label='Cold plate']"))
  expect mounted(tab) == ["", "20 dB", "", "10 dB", ""]
  choose(tab, "Drive")
  expect mounted(tab) == ["", "20 dB", "", "10 dB 10 dB", "20 dB"]
}

type Carrier = mouse | finger | two_clicks

// Takes the first attenuator on the plate `from` to a point of `target`.
fn carry(tab: BrowserTab, by_what: Carrier, from: Str, target: Str, x: F64, y: F64) {
  chip = css(".mounts[aria-label='{from}'] li:first-of-type")
  match by_what {
    :mouse => {
      tab.hover(chip)
      tab.pointer_down()
      tab.point_at(chip, 50.0, 8.0)
      tab.point_at(target, x, y)
      tab.pointer_up()
    }
    :finger => {
      tab.finger_down(chip, 50.0, 15.0)
      wait(1s)
      tab.finger_move(target, x, y)
      tab.finger_up()
    }
    :two_clicks => {
      tab.click(css(".mounts[aria-label='{from}'] li:first-of-type button"))

      // This clicks whatever is at that point.
      (box, page) = (tab.bounding_box(target), tab.bounding_box(css(".stack-panel")))
      tab.point_at(css(".stack-panel"), box.x - page.x + x, box.y - page.y + y)
      tab.pointer_down()
      tab.pointer_up()
    }
  }
}

test "an attenuator that's let go anywhere down Still's bar is on Still" {
  set_time_limit(2m)
  tab = open_tab("/")
  bar = css(".plate", text: "900 mK")
  box = tab.bounding_box(bar)
  y = each(box.height - 2.0, box.height / 2.0, 2.0)
  carry(tab, each(Carrier.all), "4 K plate", bar, box.width / 2.0, y)
  expect mounted(tab) == ["", "", "20 dB", "10 dB 10 dB", "20 dB"]
  expect tab.texts(css(".verdict p")) == ["Still is already 1.85 mW over its capacity."]
}

test "an attenuator that's let go on the lower half of the top bar is on that plate" {
  tab = open_tab("/")
  carry(tab, :mouse, "4 K plate", css(".plate", text: "45 K"), 100.0, 13.0)
  expect mounted(tab) == ["20 dB", "", "", "10 dB 10 dB", "20 dB"]
  expect spares(tab) == "+42 +59 +942 +912"
}

// The harm is heat that's counted on a plate which nobody chose. A tall pile makes its stage
// taller, and mustn't move the plates about while one of it is carried.
test "every corner of a bar, and of the wires above it, counts as that plate" {
  set_time_limit(10m)
  (width, kind, pile) = each((1280, 0, 1), (360, 3, 5))
  by_what = each(Carrier.all)
  var fridge = example.refrigerator()
  fridge.lines[kind].attenuators = List.filled(pile, Attenuator { decibels: 3, plate: 1 })
  tab = open_with(fridge)
  tab.resize(width, 1800)
  choose(tab, fridge.lines[kind].name)
  for plate in [0, 2, 4] {
    stage = ".stage:nth-of-type({plate + 2})"
    (bar, wires) = (css("{stage} .plate"), css("{stage} .wiring"))
    (low, high) = (tab.bounding_box(bar), tab.bounding_box(wires))
    for (target, x, y) in [
      (bar, 2.0, low.height - 2.0),
      (bar, low.width - 2.0, low.height - 2.0),
      (wires, 2.0, 2.0),
      (wires, high.width - 2.0, 2.0),
    ] {
      carry(tab, by_what, "4 K plate", target, x, y)
      var expected = copy fridge
      expected.lines[kind].attenuators[0].plate = plate
      expect stored_fridge(tab).lines == expected.lines
      tab.click("Undo")
    }
  }
}

test "no attenuator goes below its line's last plate" {
  var fridge = small_fridge()
  fridge.lines[0] = fridge.lines[0].ending_at(1)
  fridge.lines[0].attenuators[0].plate = 0
  (tab, by_what) = (open_with(fridge), each(Carrier.all))
  carry(tab, by_what, "Upper", css(".plate", text: "500 mK"), 80.0, 8.0)
  expect mounted(tab)
    == (if by_what == :two_clicks { ["10 dB", "20 dB"] } else { ["", "10 dB 20 dB"] })
}

test "a tap on a handle, and another on the bar of a plate that has attenuators, moves it there" {
  tab = open_tab("/")
  tab.tap(css(".mounts[aria-label='4 K plate'] button"))
  tab.finger_down(css(".mounts[aria-label='Cold plate']"), each(33.0, 90.0), 102.0)
  tab.finger_up()
  expect mounted(tab) == ["", "", "", "20 dB 10 dB 10 dB", "20 dB"]
}
