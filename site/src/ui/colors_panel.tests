import test_tabs { BrowserTab, css, role }
import ../page_helpers { enter, open_still, path_points }

with test_tabs

fn open_colors() -> BrowserTab {
  tab = open_still()
  tab.click(role(:tab, "Colors"))
  tab
}

fn front_ink(tab: BrowserTab, layer: Int, attribute: Str) -> Text {
  tab.attribute(css("[data-panel=front] .print > path:nth-child({layer})"), attribute)
    else "missing"
}

test "a scheme recolors the box, and one of its colors can be changed" {
  tab = open_colors()
  tab.click("Sunflower")
  expect [front_ink(tab, 1, "fill"), front_ink(tab, 2, "fill")] == ["#ffd23fff", "#b3261eff"]
  tab.type(css(".tone:first-child input"), "#102030")
  expect front_ink(tab, 1, "fill") == "#102030ff"
  expect tab.attribute("Sunflower", "aria-pressed") == "false"
}

test "a stripe is drawn where its sliders say" {
  tab = open_colors()
  tab.click("Remove stripe 1")
  expect tab.value("Lines") == "3"
  tab.click("Remove stripe 1")
  tab.click(role(:tab, "Box"))
  enter(tab, "Height", "96.8")
  tab.click(role(:tab, "Colors"))
  tab.click("Add a stripe")
  tab.type("Course", "Round the sides")
  tab.type("Place", "2500")
  tab.type("Width", "10000")

  // The front is now 100 mm high.
  expect Set.of(path_points(front_ink(tab, 2, "d")).map(at => at.y)) == Set.of([20_000, 30_000])
  tab.type("Slant", "100")
  expect tab.texts(css(".stripe .amount")) == ["25%", "10 mm", "45°", "1"]
}
