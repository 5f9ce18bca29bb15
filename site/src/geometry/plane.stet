// Flat geometry. Lengths are whole micrometers, so the rules are exact and can be proved. x runs to
// the right and y runs down.
import json { Json }

pub const mm = 1000

pub data Point { x: Int, y: Int }

pub fn point(x: Int, y: Int) -> Point { Point { x, y } }

// The sides of a rectangle, clockwise. A side also names a quarter turn: the one that brings the
// top round to it.
pub type Side = top | right | bottom | left
pub Side is Json

pub table Side.clockwise(self) -> Side {
  :top    => :right
  :right  => :bottom
  :bottom => :left
  :left   => :top
}

pub fn Side.opposite(self) -> Side { @clockwise().clockwise() }

pub fn Side.is_sideways(self) -> Bool { self is :left | :right }

pub fn Side.turned(self, turn: Side) -> Side {
  match turn {
    :top => self
    :right => @clockwise()
    :bottom => @opposite()
    :left => @opposite().clockwise()
  }
}

pub data Rect { left: Int, top: Int, right: Int, bottom: Int }

pub fn rect(left: Int, top: Int, width: Int, height: Int) -> Rect {
  Rect { left, top, right: left + width, bottom: top + height }
}

pub fn Rect.width(self) -> Int { @right - @left }

pub fn Rect.height(self) -> Int { @bottom - @top }

pub fn Rect.center(self) -> Point { point((@left + @right) / 2, (@top + @bottom) / 2) }

// Clockwise from the top left.
pub fn Rect.corners(self) -> List<Point> {
  [point(@left, @top), point(@right, @top), point(@right, @bottom), point(@left, @bottom)]
}

pub fn Rect.has(self, at: Point) -> Bool { @left <= at.x <= @right and @top <= at.y <= @bottom }

// Rectangles that only touch don't overlap.
pub fn Rect.overlaps(self, other: Rect) -> Bool {
  @left < other.right and other.left < @right and @top < other.bottom and other.top < @bottom
}

pub fn Rect.grown(self, by: Int) -> Rect {
  Rect { left: @left - by, top: @top - by, right: @right + by, bottom: @bottom + by }
}

pub fn Rect.moved(self, by: Point) -> Rect { rect(@left + by.x, @top + by.y, @width(), @height()) }

pub fn Rect.joined(self, other: Rect) -> Rect {
  Rect {
    left: min(@left, other.left),
    top: min(@top, other.top),
    right: max(@right, other.right),
    bottom: max(@bottom, other.bottom),
  }
}

pub fn Rect.shared_with(self, other: Rect) -> Rect {
  Rect {
    left: max(@left, other.left),
    top: max(@top, other.top),
    right: min(@right, other.right),
    bottom: min(@bottom, other.bottom),
  }
}

// One side, as a rectangle with no thickness.
pub fn Rect.edge(self, side: Side) -> Rect {
  match side {
    :top => Rect { ..self, bottom: @top }
    :right => Rect { ..self, left: @right }
    :bottom => Rect { ..self, top: @bottom }
    :left => Rect { ..self, right: @left }
  }
}

// The rectangle as an SVG's viewBox, in millimeters.
pub fn Rect.view_box(self) -> Text { [@left, @top, @width(), @height()].map(in_mm).join(" ") }

// Writes a length in millimeters, with no more decimals than it needs.
pub fn in_mm(length: Int) -> Text {
  sign = if length < 0 { "-" } else { "" }
  (whole, rest) = (length.abs() / mm, length.abs() % mm)
  if rest == 0 { return "{sign}{whole}" }
  if rest % 100 == 0 { return "{sign}{whole}.{rest / 100}" }
  if rest % 10 == 0 { return "{sign}{whole}.{(rest / 10).zero_pad(2)}" }
  "{sign}{whole}.{rest.zero_pad(3)}"
}

expect [12_000, 12_500, 50, -7, 0].map(in_mm) == ["12", "12.5", "0.05", "-0.007", "0"]
