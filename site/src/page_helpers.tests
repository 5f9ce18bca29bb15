// What the page tests share.
import colors
import json
import test_tabs { BrowserTab, becomes_true, css, open_tab, role, wait }
import ./design/design { Design }
import ./files/print_shop { Painted, unzipped }
import ./files/svg_reader { read_path }
import ./geometry/plane { Point, Rect }
import ./geometry/shape { Shape }
import ./helpers { around, points_of }

// Opens the page, and stops the model with its front toward the eye.
pub fn open_still() -> BrowserTab {
  tab = open_tab("/")
  tab.set_frame_rate(10)
  look_at(tab, "Front")
  tab
}

// A real browser's field may drop some of what's typed or pasted. Asking for a layout moves the
// test to one.
pub fn open_in_chromium() -> BrowserTab {
  tab = open_still()
  _ = tab.bounding_box(css("#viewport"))
  tab
}

// Opens the page at "Blocks", "Colors" or "Run".
pub fn open_panel(panel: Str) -> BrowserTab {
  tab = open_still()
  tab.click(role(:tab, panel))
  tab
}

pub fn open_blank_box() -> BrowserTab {
  tab = open_still()
  choose(tab, "Start a blank box")
  tab
}

// Opens the page with a design of the test's own.
pub fn open_with(design: Design) -> BrowserTab {
  tab = open_still()
  open_file(tab, json.encode(design))
  expect becomes_true(1s, () => tab.is_enabled("Undo"))
  tab
}

pub fn open_file(tab: BrowserTab, contents: [u8]) {
  tab.add_file("design.json", "application/json", contents)
  tab.type(css("header [type=file]"), "design.json")
}

// Picks an item from the "…" menu.
pub fn choose(tab: BrowserTab, item: Str) {
  tab.click("More")
  tab.click(item)
}

pub fn look_at(tab: BrowserTab, face: Str) {
  tab.click(css(".controls button", text: face))
  wait(1s)
}

pub fn enter(tab: BrowserTab, field: Str, text: Str) {
  tab.type(field, text)
  tab.press_in(field, "enter")
}

pub fn set_size(tab: BrowserTab, width: Str, height: Str, depth: Str) {
  for (field, text) in [("Width", width), ("Height", height), ("Depth", depth)] {
    enter(tab, field, text)
  }
}

// Opens the example at this size, on A4.
pub fn open_on_a4(width: Str, height: Str, depth: Str) -> BrowserTab {
  tab = open_still()
  tab.type(css("#box-paper"), "a4")
  set_size(tab, width, height, depth)
  tab
}

// What Box gives for Free inside, for Outside and then for each piece.
pub fn figures(tab: BrowserTab) -> List<Text> { tab.texts(css(".figures dd")) }

// How many blocks the model shows on a panel.
pub fn blocks_on(tab: BrowserTab, panel: Str) -> Int {
  tab.count(css("[data-panel={panel}] .block"))
}

// The shape of one of the page's SVG paths.
pub fn drawn(tab: BrowserTab, selector: Str) -> Shape {
  read_path(tab.attribute(css(selector), "d") else panic("it isn't drawn"))
}

// The rectangle round a block's ink on the flat pattern, and the points of that ink.
pub fn ink_bounds(tab: BrowserTab, title: Str) -> (Rect, List<Point>) {
  points = points_of(drawn(tab, "#sheet [data-block='{title}'] path:first-child"))
  (around(points), points)
}

// The artwork inside one of the page's <svg>s, from the lowest shape up. `ground` is the group that
// starts with the background and the stripes.
pub fn shown_artwork(tab: BrowserTab, svg: Str, ground: Str) -> List<Painted> {
  expect tab.count(css("{svg} [transform]")) == 0
  var found = filled_paths(tab, "{svg} {ground}")
  for i in 1..=tab.count(css("{svg} g")) {
    found.append(filled_paths(tab, "{svg} g.block:nth-of-type({i})"))
  }

  found
}

fn filled_paths(tab: BrowserTab, group: Str) -> List<Painted> {
  List.filled_by(tab.count(css("{group} > path[fill]")), i => {
    path = css("{group} > path:nth-child({i + 1})")
    fill = colors.parse(tab.attribute(path, "fill") else panic("it has no color"))
    Painted { layer: "Artwork", fill, shape: read_path(tab.attribute(path, "d") else "") }
  })
}

// The middle of something on the model, as the browser has really drawn it. It's in pixels from the
// stage's top left corner.
pub fn on_stage(tab: BrowserTab, selector: Str) -> (F64, F64) {
  (stage, goal) =
    (tab.bounding_box(css("#viewport")), tab.bounding_box(css("#viewport {selector}")))
  (goal.x + goal.width / 2.0 - stage.x, goal.y + goal.height / 2.0 - stage.y)
}

// The whole of the design that's on screen, from the file that the page saves it as.
pub fn design_on_screen(tab: BrowserTab) -> Design {
  count = tab.downloads().size
  choose(tab, "Save the design as a file")
  expect becomes_true(2s, () => tab.downloads().size > count)
  json.decode<Design>(tab.downloads()[count].text())
}

// The captions that "Earlier designs" lists.
pub fn earlier_designs(tab: BrowserTab) -> List<Text> {
  choose(tab, "Earlier designs")
  captions = tab.texts(css("dialog li"))
  expect tab.is_visible("There are none.") == captions.is_empty()
  tab.click("Close")
  captions
}

pub fn download(tab: BrowserTab, button: Str, has_lines: Bool = true) -> List<u8> {
  tab.click("Export")
  if not has_lines { tab.click(css("dialog [type=checkbox]")) }
  tab.click(button)
  tab.click("Close")
  tab.downloads().last()?.body else panic("it's downloaded")
}

pub fn download_pdf(tab: BrowserTab, has_lines: Bool = true) -> Text {
  download(tab, "PDF", has_lines).utf8_lossy()
}

pub fn download_zip(tab: BrowserTab, has_lines: Bool = true) -> Map<Text, Text> {
  unzipped(download(tab, "SVG files", has_lines))
}
