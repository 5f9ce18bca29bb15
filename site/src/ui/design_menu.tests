import test_tabs { BrowserTab, becomes_true, css }
import ../page_helpers { choose, design_on_screen, earlier_designs, enter, open_file, open_still }

with test_tabs

test "a design is saved, replaced and opened again" {
  tab = open_still()
  enter(tab, "Width", "77")
  choose(tab, "Save the design as a file")
  choose(tab, "Start a blank box")
  expect tab.count(css("#sheet .block")) == 1 and tab.value("Width") == "66"
  open_file(tab, tab.downloads()[0].body)
  expect becomes_true(1s, () => tab.value("Width") == "77")
  expect tab.count(css("#sheet .block")) == 9
  tab.click("Undo")
  expect tab.count(css("#sheet .block")) == 1
}

test "a file that breaks a rule is turned down" {
  good = json.encode(samples.example())
  for bad in [
    "",
    "[]",
    good.replace(`"allowance":1000`, `"allowance":-1000`),
    good.replace(`"content":"serial"`, `"content":{"name":"x"}`),
  ] {
    tab = open_still()
    open_file(tab, bad)
    expect becomes_true(1s, () => tab.has_text(css(".toasts"), "That file isn't a design"))
    expect tab.is_disabled("Undo")
    tab.close()
  }
}

test "the shortcuts are listed" {
  tab = open_still()
  choose(tab, "Keyboard shortcuts")
  expect tab.has_text(css("dialog"), "Turn the block")
}

test "a design that a blank box replaced can be had back after a reload" {
  tab = open_still()
  enter(tab, "Width", "123")
  choose(tab, "Start a blank box")
  tab.reload()
  choose(tab, "Earlier designs")
  tab.click("Wren, 123 × 88 × 32 mm")
  expect tab.value("Width") == "123" and tab.count(css("#sheet .block")) == 9
}

fn wrens(widths: [Int]) -> List<Text> { widths.map(width => "Wren, {width} × 88 × 32 mm") }

test "the untouched samples aren't kept, and a design comes back whole" {
  tab = open_still()
  expect earlier_designs(tab) == []
  enter(tab, "Width", "123")
  mine = design_on_screen(tab)
  choose(tab, "Start a blank box")
  choose(tab, "Start from the example")
  tab.reload()
  expect earlier_designs(tab) == wrens([123])
  choose(tab, "Earlier designs")
  tab.click("Wren, 123 × 88 × 32 mm")
  expect design_on_screen(tab) == mine
  tab.click("Undo")
  expect design_on_screen(tab) == samples.example() and earlier_designs(tab) == wrens([123])
}

fn replace_at_width(tab: BrowserTab, width: Int) {
  enter(tab, "Width", "{width}")
  choose(tab, "Start from the example")
}

test "the last five designs are kept, and one that's there already moves to the front" {
  tab = open_still()
  for width in 101..=106 { replace_at_width(tab, width) }
  expect earlier_designs(tab) == wrens([106, 105, 104, 103, 102])
  replace_at_width(tab, 104)
  expect earlier_designs(tab) == wrens([104, 106, 105, 103, 102])

  // The oldest can be chosen, though keeping the design on screen pushes it out.
  enter(tab, "Width", "107")
  choose(tab, "Earlier designs")
  tab.click("Wren, 102 × 88 × 32 mm")
  expect tab.value("Width") == "102" and earlier_designs(tab) == wrens([107, 104, 106, 105, 103])
}

test "a list of earlier designs that can't be read shows as empty, and then starts afresh" {
  tab = open_still()
  replace_at_width(tab, 101)
  enter(tab, "Width", "123")
  whole = tab.stored(:local, "replaced-designs") else panic("it's stored")
  tab.store(:local, "replaced-designs", whole.first_bytes(whole.size - 20), is_heard: false)
  tab.reload()
  expect tab.value("Width") == "123" and not tab.has_text(css("body"), "couldn't be read")
  expect earlier_designs(tab) == []
  choose(tab, "Start a blank box")
  tab.reload()
  expect earlier_designs(tab) == wrens([123])
}

test "a design that the browser can't keep is replaced only once it's saved as a file" {
  tab = open_still()
  enter(tab, "Width", "123")
  tab.set_storage_full(true)
  choose(tab, "Start a blank box")
  tab.click("Cancel")
  expect tab.value("Width") == "123" and tab.downloads().is_empty()
  choose(tab, "Start a blank box")
  tab.click("Save it as a file and go on")
  expect tab.value("Width") == "66"
  expect json.decode<Design>(tab.downloads()[0].text()).sizing.width == 123_000
}
