// What several test files share.
import colors { Color }
import ./art/block { Block, BlockSize, Content }
import ./art/drawing { Ink }
import ./art/position { Spot, Position }
import ./box/carton { Carton, Sizing }
import ./box/panels { Face, Split, Style }
import ./geometry/plane { Point, Rect, Side, mm, point }
import ./geometry/shape { Step }

// Its tuck box is 63 × 93.5 × 33.5 mm from crease to crease.
pub fn gadget(style: Style, split: Split = :one) -> Carton { gadget_sizing(style).carton(split) }

// Its notch runs from 21.5 to 41.5 mm along the front's top edge.
pub fn notched_gadget() -> Carton {
  Sizing { ..gadget_sizing(:tuck), has_notch: true }.carton(:one)
}

pub fn gadget_sizing(style: Style) -> Sizing {
  Sizing { style, width: 60 * mm, height: 90 * mm, depth: 30 * mm, thickness: 500, allowance: mm }
}

// A block gets its real id when it's added to a design.
pub fn block_on(
  face: Face,
  content: Content,
  size: BlockSize,
  spot: Spot = position.middle,
  up: Side = :top,
) -> Block {
  Block { id: 0, content, position: Position { face, spot, up }, size }
}

// The straight pieces of a shape, with each curve taken as the line between its ends.
pub fn segments(shape: [Step]) -> List<(Point, Point)> {
  var found = List<(Point, Point)>(), start = point(0, 0), pen = point(0, 0)
  for step in shape {
    to = step.end() else start
    if step is :move(_) { start = to } else { found.push((pen, to)) }
    pen = to
  }

  found
}

// Every point of a shape, with the control points of its curves.
pub fn points_of(shape: [Step]) -> List<Point> {
  shape.flat_map(step => match step {
    :move(at) | :line(at) => List.filled(1, at)
    :curve(control, end) => [control, end]
    :close => []
  })
}

// The same shape, with each curve followed closely by short lines.
pub fn flattened(shape: [Step]) -> List<Step> {
  var steps = List<Step>(), pen = point(0, 0)
  for step in shape {
    if step is :curve(control, end) {
      for i in 1..=16 {
        (a, b, c) = ((16 - i) * (16 - i), 2 * i * (16 - i), i * i)
        x = (a * pen.x + b * control.x + c * end.x) / 256
        steps.push(:line(point(x, (a * pen.y + b * control.y + c * end.y) / 256)))
      }
    } else {
      steps.push(step)
    }

    pen = step.end() else pen
  }

  steps
}

// The points where a cut runs inside a wall, and not along its edges.
pub fn cut_into(cut: [Step], wall: Rect) -> List<Point> {
  flattened(cut).filter_map(step => step.end()).filter(at => wall.grown(-1).has(at))
}

// The cut is one closed line. It leaves the wall only for a half circle, which runs between these
// two places on the top edge.
pub fn expect_notch(cut: [Step], wall: Rect, from: Int, to: Int) {
  expect cut.count(step => step is :move(_)) == 1 and cut.count(step => step is :close) == 1
  expect cut.last() == Step.close
  (ends, inside) = (cut.filter_map(step => step.end()), cut_into(cut, wall))
  expect ends.filter(at => at.y == wall.top and wall.left < at.x < wall.right).map(at => at.x)
    == [from, to]
  (middle, radius) = ((from + to) / 2, (to - from) / 2)
  for at in inside {
    expect F64(at.x - middle).hypot(F64(at.y - wall.top)).is_near(F64(radius), 100.0)
  }

  expect inside.size > 50 and around(inside).bottom == wall.top + radius
  expect not covers(cut, point(middle, wall.top + radius / 2))
}

// Whether a point is painted when the shape is filled by the nonzero rule, as SVG and PDF do.
pub fn covers(shape: [Step], at: Point) -> Bool {
  var winding = 0
  for (from, to) in segments(shape) {
    side = (to.x - from.x) * (at.y - from.y) - (to.y - from.y) * (at.x - from.x)
    if from.y <= at.y < to.y and side > 0 { winding += 1 }
    if to.y <= at.y < from.y and side < 0 { winding -= 1 }
  }

  winding != 0
}

// A shape as rows of `#` and `.`, so that a test can show what a person would see.
pub fn sketch(shape: [Step], area: Rect, columns: Int, rows: Int) -> Text {
  List
    .filled_by(rows, row => {
      y = area.top + area.height() * (2 * row + 1) / (2 * rows)
      List
        .filled_by(columns, column => {
          x = area.left + area.width() * (2 * column + 1) / (2 * columns)
          if covers(shape, point(x, y)) { "#" } else { "." }
        })
        .join("")
    })
    .join("\n")
}

// The smallest rectangle that has all of these points.
pub fn around(points: [Point]) -> Rect {
  (xs, ys) = (points.map(at => at.x).sorted(), points.map(at => at.y).sorted())
  Rect { left: xs[0], top: ys[0], right: xs[xs.size - 1], bottom: ys[ys.size - 1] }
}

// The color that's seen at a point, if anything is printed there.
pub fn color_at(inks: [Ink], at: Point) -> Color? {
  inks.last_where(ink => covers(ink.shape, at))?.color
}
