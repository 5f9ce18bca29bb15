// A picture that knows its own size, so it can be fitted to a face.
import colors { Color }
import ../geometry/plane { Point, Rect, point, rect }
import ../geometry/shape { Shape, Step }

// A shape that's filled with one color.
pub data Ink { color: Color, shape: Shape }

pub fn Ink.is_in(self, area: Rect) -> Bool { @shape.all(step => step.is_in(area)) }

pub fn Ink.mapped(self, change: fn(Point) -> Point) -> Ink {
  Ink { color: @color, shape: @shape.map(step => step.mapped(change)) }
}

// It's drawn upright, with its top left corner at zero.
pub type Drawing { pub readonly width: Int, pub readonly height: Int, pub readonly inks: List<Ink> }
  claim @width >= 0 and @height >= 0
  // Its size is honest: no ink is outside it.
  claim every ink in @inks { ink.is_in(rect(0, 0, @width, @height)) }

// Makes a drawing that's just large enough for these inks, wherever they were drawn.
pub fn Drawing.new(inks: [Ink]) -> Drawing {
  area = bounds(inks)
  Drawing {
    width: area.width(),
    height: area.height(),
    inks: inks.map(ink => ink.mapped(at => point(at.x - area.left, at.y - area.top))),
  }
}

fn bounds(inks: [Ink]) -> Rect {
  claim result.width() >= 0 and result.height() >= 0
  claim every ink in inks { ink.is_in(result) }

  start = inks.filter_map(ink => ink.shape.first()?.end()).first() else point(0, 0)
  var area = around(start)
  for ink in inks {
    for step in ink.shape {
      match step {
        :move(at) | :line(at) => area = area.joined(around(at))
        :curve(control, end) => area = area.joined(around(control)).joined(around(end))
        :close => {}
      }
    }
  }

  area
}

fn around(at: Point) -> Rect { rect(at.x, at.y, 0, 0) }

pub const full_scale = 10_000

pub type Scale = Int where 0 <= it <= full_scale

// The largest scale at which the drawing fits. It's never enlarged.
pub fn Drawing.scale_to_fit(self, width: Int, height: Int) -> Scale {
  require width >= 0 and height >= 0
  claim scaled(@width, result) <= width and scaled(@height, result) <= height
  claim if @width <= width and @height <= height { result == full_scale }

  min(fitting_scale(@width, width), fitting_scale(@height, height))
}

fn fitting_scale(length: Int, room: Int) -> Scale {
  require length >= 0 and room >= 0

  if length <= room { full_scale } else { room * full_scale / length }
}

pub fn scaled(length: Int, scale: Scale) -> Int { length * scale / full_scale }

pub fn Drawing.shrunk(self, scale: Scale) -> Drawing {
  claim result.width == scaled(@width, scale) and result.height == scaled(@height, scale)

  Drawing {
    width: scaled(@width, scale),
    height: scaled(@height, scale),
    inks: @inks.map(ink => ink.mapped(at => point(scaled(at.x, scale), scaled(at.y, scale)))),
  }
}
