import test_tabs { BrowserTab, becomes_true, css, role }
import ../design/design { Design }
import ../design/samples
import ../page_helpers {
  choose, design_on_screen, earlier_designs, open_file, open_on_a4, open_still,
}

with test_tabs

fn chosen(tab: BrowserTab) -> Text { tab.value(css("#box-paper")) }

test "both lists give each paper's pieces, and both places give the run's sheets" {
  tab = open_on_a4("100", "100", "100")
  listed: List<Text> = [
    "Automatic", "US Letter (4 pieces)", "A4 (4 pieces)", "Tabloid (2 pieces)", "A3 (2 pieces)",
    "A2 (1 piece)", "Just large enough",
  ]

  expect tab.texts(css("#box-paper option")) == listed
  expect tab.texts(css(".panel .sheets")) == ["The run needs 40 sheets of 210 × 297 mm"]
  tab.click("Export")
  expect tab.texts(css("dialog option")) == listed
  for (paper, sheets) in [
    ("a3", "20 sheets of 297 × 420"),
    ("automatic", "10 sheets of 439.6 × 354.8"),
    ("just_large_enough", "10 sheets of 439.6 × 354.8"),
  ] {
    tab.type(css("dialog select"), paper)
    expect tab.texts(css("dialog .sheets")) == ["The run needs {sheets} mm"]
  }
}

test "paper that's chosen in Export is part of the design" {
  tab = open_still()
  expect chosen(tab) == "automatic"
  tab.click("Export")
  tab.type(css("dialog select"), "letter")
  tab.click("Close")
  expect chosen(tab) == "letter"
  tab.click("Undo")
  expect chosen(tab) == "automatic"
  tab.click("Redo")
  expect chosen(tab) == "letter"
  tab.reload()
  expect chosen(tab) == "letter"

  choose(tab, "Save the design as a file")
  choose(tab, "Start a blank box")
  expect chosen(tab) == "automatic" and earlier_designs(tab) == ["Wren, 66 × 88 × 32 mm"]
  open_file(tab, tab.downloads()[0].body)
  expect becomes_true(1s, () => chosen(tab) == "letter")
  expect design_on_screen(tab) == Design { ..samples.example(), paper: :letter }

  // An example with only a color changed is kept too, under the same caption.
  choose(tab, "Start from the example")
  tab.click(role(:tab, "Colors"))
  tab.type(css(".tone:first-child input"), "#102030")
  choose(tab, "Start a blank box")
  expect earlier_designs(tab) == ["Wren, 66 × 88 × 32 mm", "Wren, 66 × 88 × 32 mm"]
}
