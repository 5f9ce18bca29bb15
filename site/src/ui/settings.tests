import test_tabs { BrowserTab, css, role }
import ../page_helpers { on_stage, open_still }

with test_tabs

fn touch_a_block(tab: BrowserTab) {
  (x, y) = on_stage(tab, "[data-block='The pocket air monitor']")
  tab.finger_down(css("#viewport"), x, y)
  tab.finger_up()
}

test "a size that's typed just before touching a block counts" {
  tab = open_still()
  tab.type("Width", "120")
  touch_a_block(tab)
  expect tab.value("Text") == "The pocket air monitor"
  tab.click(role(:tab, "Box"))
  expect tab.value("Width") == "120"
}
