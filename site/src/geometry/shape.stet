// Outlines made of straight lines and quadratic curves. Everything that's printed or cut is one.
import json { Json }
import ./plane { Point, Rect, in_mm, point }

pub type Step = move(Point) | line(Point) | curve(control: Point, end: Point) | close
pub Step is Json

pub type Shape = List<Step>

pub fn polyline(points: [Point]) -> Shape {
  var steps = List<Step>()
  for at in points {
    steps.push(if steps.is_empty() { :move(at) } else { :line(at) })
  }

  steps
}

pub fn polygon(points: [Point]) -> Shape {
  if points.is_empty() { [] } else { polyline(points) + [Step.close] }
}

pub fn Step.mapped(self, change: fn(Point) -> Point) -> Step {
  match self {
    :move(at) => :move(change(at))
    :line(at) => :line(change(at))
    :curve(control, end) => :curve(change(control), change(end))
    :close => :close
  }
}

pub fn resized(shape: [Step], from: Int, to: Int) -> Shape {
  shape.map(step => step.mapped(at => point(at.x * to / from, at.y * to / from)))
}

// A line or a curve that has no outline to carry on begins one instead. Otherwise it would have no
// start, and a PDF could draw it from anywhere on the sheet.
pub fn well_begun(shape: [Step]) -> Shape {
  var steps = List<Step>()
  for step in shape {
    if steps.last() is some(last) and last is not :close {
      steps.push(step)
    } else if step.end() is some(start) {
      steps.push(:move(start))
    }
  }

  steps
}

pub fn Step.end(self) -> Point? {
  match self {
    :move(at) | :line(at) | :curve(_, at) => at
    :close => none
  }
}

// A curve never leaves the triangle of its ends and its control point, so a shape whose steps are
// all in a rectangle is in it too.
pub fn Step.is_in(self, area: Rect) -> Bool {
  match self {
    :move(at) | :line(at) => area.has(at)
    :curve(control, end) => area.has(control) and area.has(end)
    :close => true
  }
}

// Reads a closed outline that comes with the program. `1,2` is a point on it, and `1~2` is a
// control point. As in TrueType, two control points in a row imply a point on the curve halfway
// between them.
pub fn read_contour(words: [Str]) -> Shape {
  var steps: List<Step> = [:move(read_point(words[0]))]
  for i in 1..words.size {
    (word, next_word) = (words[i], words[(i + 1) % words.size])
    if word.has('~') {
      (control, next) = (read_point(word), read_point(next_word))
      halfway = point((control.x + next.x) / 2, (control.y + next.y) / 2)
      steps.push(:curve(control, if next_word.has('~') { halfway } else { next }))
    } else if not words[i - 1].has('~') {
      steps.push(:line(read_point(word)))
    }
  }

  steps.push(:close)
  steps
}

pub fn read_point(word: Str) -> Point {
  (x, y) = word.cut(if word.has('~') { '~' } else { ',' })
  point(x.to_int() else panic("x isn't a number"), y?.to_int() else panic("y isn't a number"))
}

// The shape as the `d` of an SVG path, in millimeters.
pub fn svg_path(shape: [Step]) -> Text {
  var path = ""
  for step in shape {
    path.add(match step {
      :move(at) => "M{pair(at)}"
      :line(at) => "L{pair(at)}"
      :curve(control, end) => "Q{pair(control)} {pair(end)}"
      :close => "Z"
    })
  }

  path
}

fn pair(at: Point) -> Text { "{in_mm(at.x)} {in_mm(at.y)}" }

expect svg_path(polygon(plane.rect(0, -500, 2000, 1250).corners()))
  == "M0 -0.5L2 -0.5L2 0.75L0 0.75Z"
