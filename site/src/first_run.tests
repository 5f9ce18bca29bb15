// The example in README.md, step by step. If one changes, change the other.
import test_tabs { css, open_tab, role }
import ./files/pdf_reader { page_titles }
import ./page_helpers { choose, enter, figures, look_at, set_size }

with test_tabs

test "the README's first run goes from a product's size to a PDF, with the figures that it gives" {
  tab = open_tab("/")
  tab.set_frame_rate(10)
  choose(tab, "Start a blank box")
  set_size(tab, "120", "80", "35")
  expect [tab.value("Card thickness"), tab.value("Allowance")] == ["0.4", "1"]
  tab.type(css("#box-paper"), "A4 (2 pieces)")
  expect figures(tab)
    == ["122 × 82 × 37 mm", "123.6 × 83.6 × 38.6 mm", "175 × 163.7 mm", "175 × 163.7 mm"]

  look_at(tab, "Front")
  tab.click("Add Name")
  tab.type("Text", "Lark")
  tab.click(role(:tab, "Run"))
  enter(tab, "Boxes", "5")
  enter(tab, "Prefix", "LARK-")
  expect tab.is_visible("Nothing overlaps, and nothing is too small or too faint.")

  tab.click("Export")
  expect tab.texts(css("dialog .range")) == ["LARK-0001 to LARK-0005"]
  expect tab.texts(css("dialog .sheets")) == ["The run needs 10 sheets of 297 × 210 mm"]
  expect tab.has_text(css(".steps"), "175 mm on piece 1, 175 mm on piece 2.")
  tab.click("PDF")
  [file] = tab.downloads() else panic("one file is downloaded")
  expect file.name == "lark-LARK-0001-to-LARK-0005.pdf" and page_titles(file.text()).size == 10
  tab.click("Close")
  expect tab.is_visible("Start the next run at LARK-0006")
}
