import test_tabs { BrowserTab, becomes_true, css }
import ../page_helpers { open_blank_box }
import ./logo_chip { bar_picture, choose_logo }

with test_tabs

// What's said once the selected block has this size, in micrometers.
fn warnings_at(tab: BrowserTab, size: Int) -> List<Text> {
  tab.type("Size", "{size}")
  expect tab.value("Size") == "{size}"
  tab.texts(css(".checks button"))
}

test "small print can be read at 1.8 mm, but not at 1.7" {
  tab = open_blank_box()
  tab.click("Add Small print")
  tab.type("Text", "Rev B")
  expect warnings_at(tab, 1800) == []
  expect warnings_at(tab, 1700) == ["“Rev B” is too small to read."]
}

test "a serial label can be scanned at 1.9 mm, but not at 1.8" {
  tab = open_blank_box()
  tab.click(css("#sheet [data-block='Serial label']"))
  expect warnings_at(tab, 1900) == []
  expect warnings_at(tab, 1800) == ["“Serial label” is too small to scan reliably."]
}

test "neither a symbol nor a logo is called too small, even at 1 mm" {
  tab = open_blank_box()
  tab.click("Add Symbol")
  expect warnings_at(tab, 1000) == []
  choose_logo(tab, bar_picture())
  expect becomes_true(5s, () => tab.texts(css(".panel h2")) == ["Logo"])
  expect warnings_at(tab, 1000) == []
}
