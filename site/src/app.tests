import test_tabs { css, open_tab }

with test_tabs

test "the pattern shows its markings, and each can be hidden" {
  tab = open_tab("/")
  expect tab.count(css("#sheet .marking")) == 3 and tab.count(css("#sheet .block")) == 7
  tab.click("Crease")
  expect tab.count(css("#sheet .marking.crease")) == 0 and tab.count(css("#sheet .marking")) == 2
  tab.click("Artwork")
  expect tab.count(css("#sheet .block")) == 0

  // The product is 70 × 95 × 40, with 1 mm round it, in card of 0.4 mm.
  expect tab.texts(css(".panel-name .size"))[..2] == ["72.8 × 98.2", "43.2 × 97.4"]
}
