// Each notice's words, its kind, and how long it lasts.
import test_tabs { BrowserTab, css, open_tab, wait }
import ../pages { choose, enter, notices, open_panel, open_text }
import ../rules/example

with test_tabs

// The one notice that shows is still there after `stays`, and has gone by `goes`.
fn expect_notice(tab: BrowserTab, text: Str, kind: Str, stays: Duration, goes: Duration) {
  tab.hover(css("h1"))  // A notice that comes up under the pointer waits for it to leave.
  wait(stays)
  expect notices(tab) == [text] and tab.attribute(css(".toast"), "data-kind") == kind
  wait(goes - stays)
  expect notices(tab) == []
}

test "the reason that a button did nothing is a brief warning" {
  tab = open_panel(example.refrigerator(), "Lines")
  choose(tab, "Readout")
  tab.click("Spread evenly")
  expect_notice(tab, "Readout lines have no attenuators to spread.", "warning", 4s, 6s)
}

test "the news of fitted sets, and of Reset, is brief" {
  tab = open_panel(example.refrigerator(), "Sets")
  for (button, news) in [
    ("Fit sets", "Those sets are fitted. Undo brings back what you had."),
    ("Reset", "This is the example. Undo brings back what you had."),
    ("Reset", "That's what you have already."),
  ] {
    tab.click(button)
    expect_notice(tab, news, "info", 4s, 6s)
  }
}

test "the notice of two sizes is a lasting warning" {
  tab = open_panel(example.refrigerator(), "Lines")
  tab.click("Add an attenuator")
  tab.type("From plate for Drive", "Still")
  tab.click("Spread evenly")
  text = "70 dB doesn't divide among 3 plates in whole tenths. To keep that total, the sizes differ by 0.1 dB."
  expect_notice(tab, text, "warning", 10s, 13s)
}

test "the notice of a refused entry is a lasting warning" {
  tab = open_panel(example.refrigerator(), "Plates")
  enter(tab, "Capacity of Still", "0")
  tab.click("Compare")
  text = "Capacity of Still: “0” wasn't used. Enter 1 pW to 1000 W."
  expect_notice(tab, text, "warning", 10s, 13s)
}

test "the refusal of a file is a lasting error" {
  tab = open_tab("/")
  open_text(tab, "hello")
  text = "That isn't a refrigerator that this page can read: must be JSON, but has a syntax error at byte 0"
  expect_notice(tab, text, "error", 10s, 13s)
}
