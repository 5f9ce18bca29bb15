// What several test files share.
import colors { Color }
import ./art/drawing { Ink }
import ./box/carton { Carton, Sizing }
import ./box/panels { Split, Style }
import ./geometry/plane { Point, Rect, mm, point }
import ./geometry/shape { Step }

// Its tuck box is 63 × 93.5 × 33.5 mm from crease to crease.
pub fn gadget(style: Style, split: Split = :one) -> Carton { gadget_sizing(style).carton(split) }

pub fn gadget_sizing(style: Style) -> Sizing {
  Sizing { style, width: 60 * mm, height: 90 * mm, depth: 30 * mm, thickness: 500, allowance: mm }
}

// The straight pieces of a shape, with each curve taken as the line between its ends.
pub fn segments(shape: [Step]) -> List<(Point, Point)> {
  var found = List<(Point, Point)>(), start = point(0, 0), pen = point(0, 0)
  for step in shape {
    to = step.end() else start
    if step is :move(_) { start = to } else { found.push((pen, to)) }
    pen = to
  }

  found
}

// Whether a point is painted when the shape is filled by the nonzero rule, as SVG and PDF do.
pub fn covers(shape: [Step], at: Point) -> Bool {
  var winding = 0
  for (from, to) in segments(shape) {
    side = (to.x - from.x) * (at.y - from.y) - (to.y - from.y) * (at.x - from.x)
    if from.y <= at.y < to.y and side > 0 { winding += 1 }
    if to.y <= at.y < from.y and side < 0 { winding -= 1 }
  }

  winding != 0
}

// A shape as rows of `#` and `.`, so that a test can show what a person would see.
pub fn sketch(shape: [Step], area: Rect, columns: Int, rows: Int) -> Text {
  List
    .filled_by(rows, row => {
      y = area.top + area.height() * (2 * row + 1) / (2 * rows)
      List
        .filled_by(columns, column => {
          x = area.left + area.width() * (2 * column + 1) / (2 * columns)
          if covers(shape, point(x, y)) { "#" } else { "." }
        })
        .join("")
    })
    .join("\n")
}

// The smallest rectangle that has all of these points.
pub fn around(points: [Point]) -> Rect {
  (xs, ys) = (points.map(at => at.x).sorted(), points.map(at => at.y).sorted())
  Rect { left: xs[0], top: ys[0], right: xs[xs.size - 1], bottom: ys[ys.size - 1] }
}

// The color that's seen at a point, if anything is printed there.
pub fn color_at(inks: [Ink], at: Point) -> Color? {
  inks.last_where(ink => covers(ink.shape, at))?.color
}
