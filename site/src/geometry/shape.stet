// Outlines made of straight lines and quadratic curves. Everything that's printed or cut is one.
import json { Json }
import ./plane { Point, Rect, in_mm }

pub type Step = move(Point) | line(Point) | curve(control: Point, end: Point) | close
pub Step is Json

pub type Shape = List<Step>

pub fn polyline(points: [Point]) -> Shape {
  var steps = List<Step>()
  for at in points {
    steps.push(if steps.is_empty() { :move(at) } else { :line(at) })
  }

  steps
}

pub fn polygon(points: [Point]) -> Shape {
  if points.is_empty() { [] } else { polyline(points) + [Step.close] }
}

pub fn Step.mapped(self, change: fn(Point) -> Point) -> Step {
  match self {
    :move(at) => :move(change(at))
    :line(at) => :line(change(at))
    :curve(control, end) => :curve(change(control), change(end))
    :close => :close
  }
}

pub fn Step.end(self) -> Point? {
  match self {
    :move(at) | :line(at) | :curve(_, at) => at
    :close => none
  }
}

// A curve never leaves the triangle of its ends and its control point, so a shape whose steps are
// all in a rectangle is in it too.
pub fn Step.is_in(self, area: Rect) -> Bool {
  match self {
    :move(at) | :line(at) => area.has(at)
    :curve(control, end) => area.has(control) and area.has(end)
    :close => true
  }
}

// The shape as the `d` of an SVG path, in millimeters.
pub fn svg_path(shape: [Step]) -> Text {
  var path = ""
  for step in shape {
    path.add(match step {
      :move(at) => "M{pair(at)}"
      :line(at) => "L{pair(at)}"
      :curve(control, end) => "Q{pair(control)} {pair(end)}"
      :close => "Z"
    })
  }

  path
}

fn pair(at: Point) -> Text { "{in_mm(at.x)} {in_mm(at.y)}" }

expect svg_path(polygon(plane.rect(0, -500, 2000, 1250).corners()))
  == "M0 -0.5L2 -0.5L2 0.75L0 0.75Z"
