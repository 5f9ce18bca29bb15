import test_tabs { BrowserTab, css, role }
import ../helpers { points_of }
import ../page_helpers { drawn, enter, open_panel }

with test_tabs

fn front_layer(layer: Int) -> Text { "[data-panel=front] .print > path:nth-child({layer})" }

fn front_color(tab: BrowserTab, layer: Int) -> Text {
  tab.attribute(css(front_layer(layer)), "fill") else "missing"
}

test "a scheme recolors the box, and one of its colors can be changed" {
  tab = open_panel("Colors")
  tab.click("Sunflower")
  expect [front_color(tab, 1), front_color(tab, 2)] == ["#ffd23fff", "#b3261eff"]
  tab.type(css(".tone:first-child input"), "#102030")
  expect front_color(tab, 1) == "#102030ff"
  expect tab.attribute("Sunflower", "aria-pressed") == "false"
}

test "a stripe is drawn where its sliders say" {
  tab = open_panel("Colors")
  tab.click("Remove stripe 1")
  expect tab.value("Lines") == "3"
  tab.click("Remove stripe 1")
  tab.click(role(:tab, "Box"))
  enter(tab, "Height", "96.8")
  tab.click(role(:tab, "Colors"))
  tab.click("Add a stripe")
  tab.type("Course", "Round the sides")
  tab.type("Place", "2500")
  tab.type("Width", "10000")

  // The front is now 100 mm high.
  expect Set.of(points_of(drawn(tab, front_layer(2))).map(at => at.y)) == Set.of([20_000, 30_000])
  tab.type("Slant", "100")
  expect tab.texts(css(".stripe .amount")) == ["25%", "10 mm", "45°", "1"]
}
