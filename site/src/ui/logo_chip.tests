import codec
import test_tabs { BrowserTab, becomes_true, css }
import ../page_helpers { ink_bounds, open_still }

with test_tabs

// A black bar of 160 × 40 pixels, on a white picture of 200 × 100.
const bar_png = [
  "iVBORw0KGgoAAAANSUhEUgAAAMgAAABkCAAAAADm7SDXAAAAb0lEQVR42u3aQREAAAjDsPk3DQYQwEHqIP+mjhQQ",
  "EBAQEBAQEBAQEBAQkAeQLA8EBAQEBAQEBAQEBAQEBAQEBAQEBAQEBAQEBAQEBGQTxPkAAgICAgICAgICAgICAgIC",
  "AgICAgICAgICAgICAgIy1pE/7e1FO/ikAAAAAElFTkSuQmCC",
]

pub fn bar_picture() -> List<u8> {
  codec.from_base64(bar_png.join("")) else panic("it's base64")
}

pub fn choose_logo(tab: BrowserTab, contents: [u8]) {
  tab.add_file("logo.png", "image/png", contents)
  tab.type(css(".palette [type=file]"), "logo.png")
}

test "a logo is traced in proportion, and is still there after a reload" {
  tab = open_still()
  choose_logo(tab, bar_picture())
  expect becomes_true(5s, () => tab.count(css("#sheet [data-block=Logo]")) == 1)
  tab.type("Size", "40000")
  tab.reload()
  area = ink_bounds(tab, "Logo").0
  expect (area.width() - 32_000).abs() < 200 and (area.height() - 8000).abs() < 200
}

test "a file that's no picture is explained" {
  tab = open_still()
  choose_logo(tab, "not a picture")
  expect becomes_true(5s, () => tab.has_text(css(".toasts"), "That picture couldn't be read."))
  expect tab.is_disabled("Undo")
}
