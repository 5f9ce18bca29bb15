import test_tabs { BrowserTab, css, role }
import ../art/samples
import ../files/svg_reader { read_svg }
import ../helpers { segments }
import ../page_helpers { download, download_zip, enter, figures, open_in_chromium, open_still }

with test_tabs

test "the figures follow the product, the card, the allowance and the style" {
  tab = open_still()
  for (field, text) in [
    ("Width", "100"), ("Height", "50.5"), ("Depth", "24"), ("Card thickness", "1.5"),
    ("Allowance", "2"),
  ] {
    enter(tab, field, text)
  }

  // Across the sheet are 32.5 + 107 + 32.5 + 105.5 + 14, and down it 16 + 31 + 59 + 31 + 16.
  expect figures(tab) == ["104 × 54.5 × 28 mm", "108.5 × 60.5 × 34 mm", "291.5 × 153 mm"]
  tab.click("Sleeve")

  // Across are 56 + 31 + 56 + 29.5 + 14.
  expect figures(tab) == ["104 × 54.5 × 28 mm", "104 × 57.5 × 32.5 mm", "186.5 × 104 mm"]
  expect tab.count(css("[data-panel]")) == 5 and not tab.is_visible("Left")
}

test "a size that can't be made is turned down, and the field shows the real one" {
  tab = open_still()
  enter(tab, "Width", "80")
  for typed in ["601", "9.9", "", "-80"] {
    enter(tab, "Width", typed)
    expect tab.texts(css(".toast > span")) == ["Width can be 10 to 600 mm, so it's still 80."]
    expect tab.value("Width") == "80"
  }

  enter(tab, "Width", "600")
  expect tab.count(css(".toast")) == 0
}

test "changes can be undone and redone, and outlast a reload" {
  tab = open_still()
  expect tab.is_disabled("Undo")
  enter(tab, "Depth", "22")
  enter(tab, "Depth", "23")
  tab.click("Undo")
  expect tab.value("Depth") == "22"
  tab.click("Redo")
  tab.reload()
  expect tab.value("Depth") == "23" and tab.is_disabled("Redo")
}

test "two tabs build on each other's changes, and neither can undo the other's" {
  (first, second) = (open_still(), open_still())
  enter(first, "Width", "81")
  enter(second, "Height", "82")
  expect [first.value("Height"), second.value("Width")] == ["82", "81"]
  expect first.is_disabled("Undo") and second.is_enabled("Undo")
}

test "an allowance of 1,5 is a millimeter and a half" {
  tab = open_in_chromium()
  enter(tab, "Allowance", "1,5")
  expect figures(tab)[0] == "69 × 91 × 35 mm"
}

test "a length is taken as it's written or turned down, and never becomes another number" {
  set_time_limit(120s)
  tab = open_in_chromium()
  var misread = List<Text>()
  for (field, whole) in [
    ("Width", 12), ("Height", 25), ("Depth", 40), ("Card thickness", 1), ("Allowance", 0),
  ] {
    for (typed, meant) in [
      ("{whole}.5", "{whole}.5"),
      ("{whole},25", "{whole}.25"),
      (" {whole},7 mm ", "{whole}.7"),
    ] {
      enter(tab, field, typed)
      if tab.value(field) != meant { misread.push("{field} {typed}") }
    }

    // These have another unit, or aren't one number.
    for typed in ["{whole} cm", "{whole}\"", "1/{whole}", "1 {whole}", "{whole}.1,5"] {
      before = tab.value(field)
      enter(tab, field, typed)
      if tab.value(field) != before or not tab.has_text(css(".toasts"), "{field} can be") {
        misread.push("{field} {typed}")
      }
    }
  }

  expect misread == []
}

test "the arrow keys step a length, as far as its limit" {
  tab = open_in_chromium()
  tab.press_in("Width", "up")
  for _ in 0..5 { tab.press_in("Card thickness", "down") }
  expect [tab.value("Width"), tab.value("Card thickness")] == ["67", "0.2"]
  expect figures(tab)[1] == "69.6 × 90.8 × 34.8 mm"
}

// Types one entry, presses an arrow, and types another over the result.
fn correct(tab: BrowserTab, field: Str, first: Str, arrow: Str, second: Str) {
  tab.type(field, first)
  tab.press(arrow)
  tab.type(field, second)
}

test "a width that's stepped and then typed back is the one in use, however it's left" {
  tab = open_in_chromium()
  correct(tab, "Width", "60", "up", "66")
  match each("enter", "tab", "Blocks", "Export") {
    "Blocks" => for name in ["Blocks", "Box"] { tab.click(role(:tab, name)) }
    "Export" => for button in ["Export", "Close"] { tab.click(button) }
    key => tab.press(key)
  }

  for _ in 0..2 {
    expect tab.value("Width") == "66" and figures(tab)[0] == "68 × 90 × 34 mm"
    creases =
      read_svg(download_zip(tab)["boxes/WREN-0001.svg"]).lines(samples.example().page(1)).creases

    // The front is the panel that starts at zero.
    corners = segments(creases).filter(((from, to)) => from.x == to.x).map(it => it.0.x)
    expect corners.has(0) and corners.filter(x => x > 0).min() == 68_800
    tab.reload()
  }
}

test "so is every other length that's stepped and typed back" {
  tab = open_in_chromium()
  for (field, first, arrow, second) in [
    ("Allowance", "0", "up", "1"), ("Card thickness", "0.3", "down", "0.4"),
    ("Height", "80", "up", "88"), ("Depth", "30", "down", "32"),
  ] {
    correct(tab, field, first, arrow, second)
    tab.press("enter")
  }

  expect figures(tab)[..2] == ["68 × 90 × 34 mm", "69.2 × 91.6 × 35.6 mm"]
  expect not tab.has_text(css(".checks"), "may be tight")
}
