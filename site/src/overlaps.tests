// A label grows when its number gains a digit, so it may cover a block on only some boxes of a run.
import test_tabs { BrowserTab, css, role }
import ./art/position { Spot, middle }
import ./design/samples
import ./helpers { block_on }
import ./page_helpers { enter, look_at, on_stage, open_blank_box, open_with }

with test_tabs

fn expect_overlap_before_10000(tab: BrowserTab, title: Str) {
  for (first, count) in [("9995", "10"), ("9995", "5"), ("9999", "250"), ("10000", "5")] {
    tab.click(role(:tab, "Run"))
    enter(tab, "First number", first)
    enter(tab, "Boxes", count)
    expected: List<Text> = if first == "10000" {
      []
    } else {
      ["“Serial label” overlaps “{title}”."]
    }

    expect tab.texts(css(".checks button")) == expected
    expect tab.has_text(css(".checks"), "Nothing overlaps") == expected.is_empty()
    tab.click("Export")
    expect tab.texts(css("dialog .warning li")) == expected
    tab.click("Close")
  }
}

fn move_to_top_left(tab: BrowserTab) {
  for key in ["shift+left", "shift+up"] {
    for _ in 0..12 { tab.press_in(css("#viewport"), key) }
  }
}

fn open_with_label_by_notch() -> BrowserTab {
  tab = open_blank_box()
  enter(tab, "Width", "112")
  tab.click("Thumb notch")
  look_at(tab, "Front")
  tab.click("Add Name")
  tab.type("Text", "Wren")
  tab.type("Size", "10000")
  move_to_top_left(tab)
  tab.click("Add Serial label")
  move_to_top_left(tab)
  tab
}

test "a label that's beside the notch only while it's short is reported" {
  expect_overlap_before_10000(open_with_label_by_notch(), "Wren")
}

test "a label beside the notch is picked up where the model shows it, and not where the last box has it" {
  set_time_limit(120s)
  tab = open_with_label_by_notch()
  tab.click(role(:tab, "Run"))
  enter(tab, "First number", "9995")
  (x, y) = on_stage(tab, "[data-panel=front] [data-block='Serial label']")
  tab.point_at(css("#viewport"), x, y)
  tab.pointer_down()
  tab.pointer_up()
  expect tab.texts(css(".panel h2")) == ["Serial label"]
}

test "a label that's taller while it's short is reported" {
  var design = samples.blank()
  design.run.prefix = ""
  lower = Spot { ..middle, y: 6700 }
  _ = design.blocks.add(block_on(:front, :serial, 8000))
  _ = design.blocks.add(block_on(:front, :note("Not for resale"), 3000, spot: lower))
  expect_overlap_before_10000(open_with(design), "Not for resale")
}
