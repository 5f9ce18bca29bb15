// What the page tests share.
import test_tabs { BrowserTab, css, open_tab, wait }
import ./geometry/plane { Point, Rect, point, rect }

// Opens the page, and stops the model with its front toward the eye.
pub fn open_still() -> BrowserTab {
  tab = open_tab("/")
  tab.set_frame_rate(10)
  look_at(tab, "Front")
  tab
}

pub fn look_at(tab: BrowserTab, face: Str) {
  tab.click(css(".controls button", text: face))
  wait(1s)
}

pub fn enter(tab: BrowserTab, field: Str, text: Str) {
  tab.type(field, text)
  tab.press_in(field, "enter")
}

// How many blocks the model shows on a panel.
pub fn blocks_on(tab: BrowserTab, panel: Str) -> Int {
  tab.count(css("[data-panel={panel}] .block"))
}

// The points of an SVG path, in micrometers.
pub fn path_points(path: Str) -> List<Point> {
  var spaced: Text = path
  for letter in ["M", "L", "Q", "Z"] { spaced = spaced.replace(letter, " ") }
  numbers = spaced.words()
    .list()
    .map(word => ((word.to_float() else panic("not a number")) * 1000.0).round().to_int_clamped())
  List.filled_by(numbers.size / 2, i => point(numbers[2 * i], numbers[2 * i + 1]))
}

// The rectangle round a block's ink on the flat pattern, and the points of that ink.
pub fn ink_bounds(tab: BrowserTab, title: Str) -> (Rect, List<Point>) {
  path = tab.attribute(css("#sheet [data-block='{title}'] path:first-child"), "d")
    else panic("it isn't drawn")
  points = path_points(path)
  var area = rect(points[0].x, points[0].y, 0, 0)
  for at in points { area = area.joined(rect(at.x, at.y, 0, 0)) }
  (area, points)
}
