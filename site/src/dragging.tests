import test_tabs { BrowserTab, css, wait }
import ./page_helpers { blocks_on, ink_bounds, look_at, on_stage, open_still }

with test_tabs

fn point_to(tab: BrowserTab, selector: Str, dy: F64 = 0.0) {
  (x, y) = on_stage(tab, selector)
  tab.point_at(css("#viewport"), x, y + dy)
}

const tagline = "The pocket air monitor"

fn pick_up_tagline(tab: BrowserTab) {
  point_to(tab, "[data-block='{tagline}']")
  tab.pointer_down()
}

fn pick_up_chip(tab: BrowserTab) {
  tab.hover("Add Name")
  tab.pointer_down()
}

test "a block follows the pointer, and the move is one step to undo" {
  tab = open_still()
  (on_sheet, on_model) =
    (ink_bounds(tab, tagline).0, tab.bounding_box(css("#viewport [data-block='{tagline}']")))
  pick_up_tagline(tab)
  point_to(tab, "[data-block='{tagline}']", dy: 120.0)
  tab.pointer_up()
  expect tab.bounding_box(css("#viewport [data-block='{tagline}']")).y
    .is_near(on_model.y + 120.0, 3.0)
  expect tab.value("Text") == tagline
  tab.press("ctrl+z")
  expect ink_bounds(tab, tagline).0 == on_sheet and tab.is_disabled("Undo")
}

test "a block goes round a corner, and stops at the margin if it's pulled off the box" {
  tab = open_still()
  (front, right) = (blocks_on(tab, "front"), blocks_on(tab, "right"))
  pick_up_tagline(tab)
  point_to(tab, "[data-panel=right]")
  expect (blocks_on(tab, "front"), blocks_on(tab, "right")) == (front - 1, right + 1)
  point_to(tab, "[data-panel=front]")
  tab.point_at(css("#viewport"), 2.0, 2.0)
  tab.pointer_up()
  area = ink_bounds(tab, tagline).0
  expect (area.left, area.top) == (3000, 3000)
}

test "a block that's dragged at the notch stops at the guide round it" {
  tab = open_still()
  tab.click("Thumb notch")
  pick_up_tagline(tab)
  point_to(tab, "[data-panel=front]", dy: -400.0)
  expect tab.count(css(`.guide[d="M21.4 3L47.4 3L47.4 13L21.4 13Z"]`)) == 1
  tab.pointer_up()
  expect ink_bounds(tab, tagline).0.top == 13_000
}

test "Escape, a canceled touch and a plain click all leave a block where it was" {
  tab = open_still()
  before = ink_bounds(tab, tagline).0
  pick_up_tagline(tab)
  tab.pointer_up()
  expect tab.is_visible("Text")

  pick_up_tagline(tab)
  point_to(tab, "[data-panel=front]", dy: 100.0)
  expect ink_bounds(tab, tagline).0 != before
  tab.press("escape")
  tab.pointer_up()
  expect ink_bounds(tab, tagline).0 == before

  (x, y) = on_stage(tab, "[data-block='{tagline}']")
  tab.finger_down(css("#viewport"), x, y)
  tab.finger_move(css("#viewport"), x, y + 100.0)
  expect ink_bounds(tab, tagline).0 != before
  tab.cancel_touch()
  expect ink_bounds(tab, tagline).0 == before and tab.is_disabled("Undo")
}

test "a chip that's dropped on the lid makes one block, in the middle of the lid" {
  tab = open_still()
  look_at(tab, "Top")
  (before, all_before) = (blocks_on(tab, "top"), tab.count(css("#sheet .block")))
  pick_up_chip(tab)
  point_to(tab, "[data-panel=top] .handle")
  tab.pointer_up()
  expect blocks_on(tab, "top") == before + 1 and tab.count(css("#sheet .block")) == all_before + 1
  (dropped, greeting) =
    (ink_bounds(tab, "Your product").0.center(), ink_bounds(tab, "Hello, fresh air.").0.center())
  expect (dropped.x - greeting.x).abs() <= 1 and (dropped.y - greeting.y).abs() <= 1
}

test "nothing can be dropped on a flap" {
  tab = open_still()
  tab.click("Unfold")
  wait(4s)
  for flap in ["back_left_tab", "top_tuck", "bottom_left_dust"] {
    pick_up_chip(tab)
    point_to(tab, "[data-panel={flap}]")
    expect tab.is_visible("Drop it on a face")
    tab.pointer_up()
    expect tab.is_disabled("Undo") and tab.has_text(css(".toasts"), "Flaps are glued or hidden")
  }
}

test "dragging beside the blocks turns the model, and a click there deselects" {
  tab = open_still()
  tab.click("Add Name")
  tab.point_at(css("#viewport"), 300.0, 5.0)
  tab.pointer_down()
  tab.point_at(css("#viewport"), 100.0, 5.0)
  tab.pointer_up()
  expect tab.attribute(css(".controls button", text: "Right"), "aria-pressed") == "true"
    and tab.is_visible("Text")
  tab.pointer_down()
  tab.pointer_up()
  expect not tab.is_visible("Text")
}

test "a block is chosen on the pattern, and then moved, turned and deleted by keys" {
  tab = open_still()
  before = ink_bounds(tab, tagline).0
  tab.click(css("#sheet [data-block='{tagline}']"))
  tab.press_in(css("#viewport"), "shift+down")
  expect (ink_bounds(tab, tagline).0.top - before.top - 5000).abs() < 20
  tab.press("r")
  expect ink_bounds(tab, tagline).0.height() == before.width()

  // The same keys in the text field are only typing.
  tab.press_in("Text", "delete")
  expect tab.is_visible("Text")
  tab.press_in(css("#viewport"), "delete")
  expect tab.count(css("[data-block='{tagline}']")) == 0
}

test "a block keeps its way up when it's dragged round a corner" {
  tab = open_still()
  pick_up_tagline(tab)
  tab.pointer_up()
  tab.click("Reading up")
  right = blocks_on(tab, "right")
  pick_up_tagline(tab)
  point_to(tab, "[data-panel=right]")
  tab.pointer_up()
  expect blocks_on(tab, "right") == right + 1
  expect tab.attribute("Reading up", "aria-pressed") == "true"
}
