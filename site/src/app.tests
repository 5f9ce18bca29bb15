import test_tabs { css, open_tab, role, wait }
import ./page_helpers { drawn, open_on_a4 }

with test_tabs

test "the pattern shows its markings, and each can be hidden" {
  tab = open_tab("/")
  expect tab.count(css("#sheet .marking")) == 3 and tab.count(css("#sheet .block")) == 9
  tab.click("Crease")
  expect tab.count(css("#sheet .marking.crease")) == 0 and tab.count(css("#sheet .marking")) == 2
  tab.click("Artwork")
  expect tab.count(css("#sheet .block")) == 0

  // The product is 66 × 88 × 32, with 1 mm round it, in card of 0.4 mm.
  expect tab.texts(css(".panel-name .size"))[..2] == ["68.8 × 91.2", "35.2 × 90.4"]
}

test "the pattern and the model show every piece, and the pattern numbers them" {
  tab = open_on_a4("100", "100", "100")
  cut = drawn(tab, "#sheet .marking.cut")
  expect cut.count(step => step is :close) == 4 and tab.count(css("#sheet .block")) == 9
  expect tab.count(css("[data-panel]")) == 16
  expect tab.texts(css(".piece-number")) == ["1", "2", "3", "4"]

  // The front is 102.4 mm wide, and the left wall lies before it.
  expect [1, 4].map(i => tab.attribute(css(".piece-number:nth-of-type({i})"), "x"))
    == [some("51.2"), some("-77.6")]
  tab.type(css("#box-paper"), "a2")
  expect tab.count(css("[data-panel]")) == 13 and tab.count(css(".piece-number")) == 0
}

fn facing(tab: test_tabs.BrowserTab) -> Text? { tab.attribute(css("#viewport"), "aria-label") }

test "the model turns by itself until a face is chosen" {
  tab = open_tab("/")
  tab.set_frame_rate(20)
  expect facing(tab) == "The box, with its front toward you"
  wait(3s)
  expect facing(tab) == "The box, with its right toward you"
  tab.click("Top")
  wait(10s)
  expect facing(tab) == "The box, with its top toward you"
  expect tab.attribute("Keep turning", "aria-pressed") == "false"
}

test "the box unfolds, and closes again to show a face" {
  tab = open_tab("/")
  tab.set_frame_rate(5)
  tab.click("Unfold")
  wait(4s)
  expect tab.value("How far it's folded") == "0" and tab.is_visible("Fold up")
  tab.click("Back")
  wait(4s)
  expect tab.value("How far it's folded") == "100"
}

test "a warning leads to its block, and goes once that's put right" {
  tab = open_tab("/")
  tab.click("Sleeve")
  tab.click("“Wren” is on an open end of the sleeve, so it won't be printed.")
  tab.click("Delete")
  expect not tab.has_text(css(".checks"), "“Wren”")
}

test "a warning that the box is tight leads to its allowance" {
  tab = open_tab("/")
  tab.type("Allowance", "0")
  tab.click(role(:tab, "Run"))
  tab.click(css(".checks button", showing: "may be tight"))
  expect tab.value("Allowance") == "0"
}

test "the page fits a phone" {
  tab = open_tab("/")
  tab.resize(360, 740)
  for name in ["Box", "Blocks", "Colors", "Run"] {
    tab.click(role(:tab, name))
    expect not tab.overflows_horizontally(css("html"))
  }
}

test "nothing that someone clicks or types makes the page panic" {
  set_time_limit(120s)
  tab = open_tab("/")
  tab.set_frame_rate(2)
  tab.run_random_steps(70)
}
