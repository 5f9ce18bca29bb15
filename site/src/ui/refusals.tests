import test_tabs { BrowserTab, css, role, wait }
import ../page_helpers { enter, open_still }

with test_tabs

fn messages(tab: BrowserTab) -> List<Text> { tab.texts(css(".toast > span")) }

const about_width = "Width can be 10 to 600 mm, so it's still 66."
const about_boxes = "A run has 1 to 250 boxes. The run hasn't changed."

test "each message stays until it's dismissed, whatever other fields take" {
  tab = open_still()
  tab.set_frame_rate(1)
  for (field, typed) in [("Width", "650"), ("Width", "12 cm"), ("Height", "90")] {
    enter(tab, field, typed)
  }

  tab.click(role(:tab, "Run"))
  for (field, typed) in [("Boxes", "300"), ("Prefix", "A")] { enter(tab, field, typed) }
  wait(10m)
  expect messages(tab) == [about_boxes, about_width]
  tab.click(css(".toast:last-child .toast-dismiss"))
  expect messages(tab) == [about_boxes]
  tab.click("OK")
  expect messages(tab) == []
  enter(tab, "Boxes", "300")
  expect messages(tab) == [about_boxes]
}

test "a field that's left by Undo is explained with the size that's then in use" {
  tab = open_still()
  enter(tab, "Width", "80")
  tab.type("Width", "12 cm")
  tab.click("Undo")
  expect tab.value("Width") == "66" and messages(tab) == [about_width]
}

test "a field that's only passed through doesn't undo another tab's entry" {
  (first, second) = (open_still(), open_still())
  first.focus("Width")
  enter(second, "Width", "81")
  first.press("tab")
  expect [first.value("Width"), second.value("Width")] == ["81", "81"] and messages(first) == []
}
