// The thumb notch, from its switch to the files that the page downloads.
import test_tabs { BrowserTab, becomes_true, css }
import ./design/samples
import ./files/pdf_reader { read_pdf }
import ./files/svg_reader { read_svg }
import ./geometry/plane { mm, rect }
import ./helpers { cut_into, expect_notch }
import ./page_helpers {
  choose, design_on_screen, download, download_pdf, download_zip, drawn, enter, figures,
  open_blank_box, open_file, open_on_a4, open_still, set_size,
}

with test_tabs

const notch = "Thumb notch"
const example_front = rect(0, 0, 68_800, 91_200)

fn sheets_and_figures(tab: BrowserTab) -> List<Text> {
  tab.texts(css(".panel .sheets")) + figures(tab)
}

// The names of the files that differ.
fn changed(before: Map<Text, Text>, after: Map<Text, Text>) -> List<Text> {
  expect before.keys() == after.keys()
  before.keys().filter(name => before[name] != after[name])
}

test "the example's notch is in the pattern, the model and both downloads, and changes nothing else" {
  tab = open_still()
  expect not tab.is_checked(notch)
  (plain, plain_figures) = (download_zip(tab, has_lines: false), sheets_and_figures(tab))
  tab.click(notch)
  expect sheets_and_figures(tab) == plain_figures
  expect [plain_figures[1], plain_figures[3]] == ["68 × 90 × 34 mm", "221.6 × 192.8 mm"]

  (files, printed) = (download_zip(tab, has_lines: false), read_pdf(download_pdf(tab)))
  expect changed(plain, files) == ["cut.svg"] and printed.size == 10
  page = samples.example().page(1)
  exported = (printed + [read_svg(files["cut.svg"])]).map(it => it.lines(page).cut)
  shown = ["#sheet .marking.cut", "[data-panel=front] .bare", "[data-panel=front] clipPath path"]
  for cut in exported + shown.map(selector => drawn(tab, selector)) {
    expect_notch(cut, example_front, 24_400, 44_400)
  }
}

test "a notch is 20 mm across, or a third of the product's width or height" {
  tab = open_blank_box()
  expect not tab.is_checked(notch)
  tab.click(notch)

  // The front is 2.8 mm wider than the product, and 3.2 mm higher.
  for (width, height, depth, across) in [
    (60, 60, 30, 20_000), (30, 90, 20, 10_000), (90, 24, 30, 8000), (10, 10, 10, 3332),
  ] {
    set_size(tab, "{width}", "{height}", "{depth}")
    front = rect(0, 0, width * mm + 2800, height * mm + 3200)
    cut = drawn(tab, "#sheet .marking.cut")
    expect_notch(cut, front, (front.right - across) / 2, (front.right + across) / 2)
  }
}

test "of a box's pieces, only the first has a notch" {
  (width, depth, pieces, front_width) = each(("100", "100", 4, 102_400), ("120", "35", 2, 122_800))
  tab = open_on_a4(width, "100", depth)
  (plain, plain_figures) = (download_zip(tab), sheets_and_figures(tab))
  tab.click(notch)
  expect sheets_and_figures(tab) == plain_figures
    and tab.has_text(css(".sheets"), "needs {10 * pieces} sheets")
  (files, page) = (download_zip(tab), design_on_screen(tab).page(1))
  names = changed(plain, files)
  expect names == List.filled_by(11, i => {
    if i == 0 { "cut-piece-1.svg" } else { "boxes/WREN-{i.zero_pad(4)}-piece-1.svg" }
  })

  for name in names {
    cut = read_svg(files[name]).lines(page).cut
    expect_notch(
      cut,
      rect(0, 0, front_width, 103_200),
      front_width / 2 - 10 * mm,
      front_width / 2 + 10 * mm,
    )
  }
}

test "the pages of markings are turned as their pieces' are, and only the first has a notch" {
  tab = open_on_a4("240", "155", "10")
  enter(tab, "Allowance", "0")
  plain = read_pdf(download_pdf(tab, has_lines: false))
  tab.click(notch)
  printed = read_pdf(download_pdf(tab, has_lines: false))
  sizes = printed.map(it => (it.width / mm, it.height / mm))
  expect printed.size == 44 and sizes[..4] == sizes[40..]
  expect sizes[40..] == [(297, 210), (210, 297), (297, 210), (210, 297)]
  expect printed[..40] == plain[..40] and printed[41..] == plain[41..]
  cut = printed[40].lines(design_on_screen(tab).page(1)).cut
  expect_notch(cut, rect(0, 0, 240_400, 156_200), 110_200, 130_200)
}

test "a sleeve has no notch and no switch, but the design remembers it" {
  tab = open_still()
  tab.click("Sleeve")
  plain = ["PDF", "SVG files"].map(button => download(tab, button))
  for control in ["Tuck box", notch, "Sleeve"] { tab.click(control) }
  expect not tab.is_visible(notch)
  expect ["PDF", "SVG files"].map(button => download(tab, button)) == plain
  tab.reload()
  tab.click("Tuck box")
  expect has_notch(tab)
}

// Whether the switch is on. The flat pattern has to agree with it.
pub fn has_notch(tab: BrowserTab) -> Bool {
  is_cut = not cut_into(drawn(tab, "#sheet .marking.cut"), example_front).is_empty()
  expect tab.is_checked(notch) == is_cut
  is_cut
}

test "the notch is undone and redone, and outlasts a reload, a file and being replaced" {
  (tab, other) = (open_still(), open_still())
  tab.click(notch)
  expect has_notch(tab) and has_notch(other)
  tab.click("Undo")
  expect not has_notch(tab) and tab.is_disabled("Undo")
  tab.click("Redo")
  expect has_notch(tab)
  tab.reload()
  expect has_notch(tab)

  choose(tab, "Save the design as a file")
  choose(tab, "Start from the example")
  expect not has_notch(tab)
  open_file(tab, tab.downloads()[0].body)
  expect becomes_true(1s, () => has_notch(tab))

  tab.click(notch)
  expect not has_notch(tab)
  choose(tab, "Earlier designs")
  tab.click("Wren, 66 × 88 × 32 mm")
  expect becomes_true(1s, () => has_notch(tab))
}
