import test_tabs { css }
import ../page_helpers { enter, figures, open_still }

with test_tabs

test "the figures follow the product, the card, the allowance and the style" {
  tab = open_still()
  for (field, text) in [
    ("Width", "100"), ("Height", "50.5"), ("Depth", "24"), ("Card thickness", "1.5"),
    ("Allowance", "2"),
  ] {
    enter(tab, field, text)
  }

  // Across the sheet are 32.5 + 107 + 32.5 + 105.5 + 14, and down it 16 + 31 + 59 + 31 + 16.
  expect figures(tab) == ["104 × 54.5 × 28 mm", "108.5 × 60.5 × 34 mm", "291.5 × 153 mm"]
  tab.click("Sleeve")

  // Across are 56 + 31 + 56 + 29.5 + 14.
  expect figures(tab) == ["104 × 54.5 × 28 mm", "104 × 57.5 × 32.5 mm", "186.5 × 104 mm"]
  expect tab.count(css("[data-panel]")) == 5 and not tab.is_visible("Left")
}

test "changes can be undone and redone, and outlast a reload" {
  tab = open_still()
  expect tab.is_disabled("Undo")
  enter(tab, "Depth", "22")
  enter(tab, "Depth", "23")
  tab.click("Undo")
  expect tab.value("Depth") == "22"
  tab.click("Redo")
  tab.reload()
  expect tab.value("Depth") == "23" and tab.is_disabled("Redo")
}

test "two tabs build on each other's changes, and neither can undo the other's" {
  (first, second) = (open_still(), open_still())
  enter(first, "Width", "81")
  enter(second, "Height", "82")
  expect [first.value("Height"), second.value("Width")] == ["82", "81"]
  expect first.is_disabled("Undo") and second.is_enabled("Undo")
}
