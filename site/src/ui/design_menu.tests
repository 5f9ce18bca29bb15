import test_tabs { becomes_true, css }
import ../page_helpers { choose, enter, open_file, open_still }

with test_tabs

test "a design is saved, replaced and opened again" {
  tab = open_still()
  enter(tab, "Width", "77")
  choose(tab, "Save the design as a file")
  choose(tab, "Start a blank box")
  expect tab.count(css("#sheet .block")) == 1 and tab.value("Width") == "66"
  open_file(tab, tab.downloads()[0].body)
  expect becomes_true(1s, () => tab.value("Width") == "77")
  expect tab.count(css("#sheet .block")) == 9
  tab.click("Undo")
  expect tab.count(css("#sheet .block")) == 1
}

test "a file that breaks a rule is turned down" {
  good = json.encode(samples.example())
  for bad in [
    "",
    "[]",
    good.replace(`"allowance":1000`, `"allowance":-1000`),
    good.replace(`"content":"serial"`, `"content":{"name":"x"}`),
  ] {
    tab = open_still()
    open_file(tab, bad)
    expect becomes_true(1s, () => tab.has_text(css(".toasts"), "That file isn't a design"))
    expect tab.is_disabled("Undo")
    tab.close()
  }
}

test "the shortcuts are listed" {
  tab = open_still()
  choose(tab, "Keyboard shortcuts")
  expect tab.has_text(css("dialog"), "Turn the block")
}

test "a design that a blank box replaced can be had back after a reload" {
  tab = open_still()
  enter(tab, "Width", "123")
  choose(tab, "Start a blank box")
  tab.reload()
  choose(tab, "Earlier designs")
  tab.click("Wren, 123 × 88 × 32 mm")
  expect tab.value("Width") == "123" and tab.count(css("#sheet .block")) == 9
}
