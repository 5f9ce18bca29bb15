import codec
import test_tabs { BrowserTab, becomes_true, css }
import ../geometry/plane { point }
import ../helpers { covers }
import ../page_helpers { design_on_screen, ink_bounds, open_still }

with test_tabs

// A black bar of 160 × 40 pixels, on a white picture of 200 × 100.
const bar_png = [
  "iVBORw0KGgoAAAANSUhEUgAAAMgAAABkCAAAAADm7SDXAAAAb0lEQVR42u3aQREAAAjDsPk3DQYQwEHqIP+mjhQQ",
  "EBAQEBAQEBAQEBAQkAeQLA8EBAQEBAQEBAQEBAQEBAQEBAQEBAQEBAQEBAQEBGQTxPkAAgICAgICAgICAgICAgIC",
  "AgICAgICAgICAgICAgIy1pE/7e1FO/ikAAAAAElFTkSuQmCC",
]

pub fn bar_picture() -> List<u8> {
  codec.from_base64(bar_png.join("")) else panic("it's base64")
}

pub fn choose_logo(tab: BrowserTab, contents: [u8]) {
  tab.add_file("logo.png", "image/png", contents)
  tab.type(css(".palette [type=file]"), "logo.png")
}

test "a logo is traced in proportion, and is still there after a reload" {
  tab = open_still()
  choose_logo(tab, bar_picture())
  expect becomes_true(5s, () => tab.count(css("#sheet [data-block=Logo]")) == 1)
  tab.type("Size", "40000")
  tab.reload()
  area = ink_bounds(tab, "Logo").0
  expect (area.width() - 32_000).abs() < 200 and (area.height() - 8000).abs() < 200
}

test "a file that's no picture is explained" {
  tab = open_still()
  choose_logo(tab, "not a picture")
  expect becomes_true(5s, () => tab.has_text(css(".toasts"), "That picture couldn't be read."))
  expect tab.is_disabled("Undo")
}

// Chromium drew these, at 1200 × 400. Each has a black disc beside a gray "Acme", which is #999999
// in the PNGs and #a0a0a0 in the JPEG.
const gray_on_white: [u8] = embed "pictures/gray-on-white.png"
const gray_on_white_jpeg: [u8] = embed "pictures/gray-on-white.jpg"
const gray_on_clear: [u8] = embed "pictures/gray-on-clear.png"

fn expect_disc_and_name(picture: [u8]) {
  tab = open_still()
  choose_logo(tab, picture)
  expect becomes_true(5s, () => tab.count(css("#sheet [data-block=Logo]")) == 1)
  some(:logo(logo)) = design_on_screen(tab).blocks.all.last()?.content else panic("it's the last")

  // There's an outline for the disc, for each letter and for the two holes, and none for a speck.
  expect logo.count(step => step is :close) == 7
  (solid, holes) =
    ([(200, 200), (425, 270), (583, 220), (711, 240), (900, 220)], [(479, 190), (939, 198)])
  expect solid.all(((x, y)) => covers(logo, point(5 * x, 5 * y)))
  expect not holes.any(((x, y)) => covers(logo, point(5 * x, 5 * y)))
}

test "a gray name beside a black disc is printed from a white background" {
  expect_disc_and_name(each(gray_on_white, gray_on_white_jpeg))
}

test "a gray name beside a black disc is printed from a clear background" {
  expect_disc_and_name(gray_on_clear)
}

// These have the same disc and name, both in #e0e0e0, or in #f0f0f0 where they're too faint.
const faint: [u8] = embed "pictures/faint-on-white.png"
const faint_webp: [u8] = embed "pictures/faint-on-white.webp"
const too_faint: [u8] = embed "pictures/too-faint-on-white.png"

// Black and white squares of 8 pixels fill this one.
const checkers: [u8] = embed "pictures/checkers.png"

test "a logo that's faint all over is printed whole, from a PNG or a WebP" {
  expect_disc_and_name(each(faint, faint_webp))
}

test "a picture that's too faint or too detailed is explained, and adds nothing" {
  (picture, reason) =
    each((too_faint, "seems to be blank"), (checkers, "has too much detail to trace"))
  tab = open_still()
  choose_logo(tab, picture)
  message = "That picture {reason}. Try a PNG or a JPEG of a plain logo."
  expect becomes_true(10s, () => tab.is_visible(message))
  expect tab.is_disabled("Undo")
}
