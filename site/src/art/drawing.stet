// A picture that knows its own size, so it can be fitted to a face.
import colors { Color }
import ../geometry/plane { Point, Rect, point, rect }
import ../geometry/shape { Shape, Step }

// A shape that's filled with one color.
pub data Ink { color: Color, shape: Shape }

pub fn Ink.is_in(self, area: Rect) -> Bool { @shape.all(step => step.is_in(area)) }

pub fn Ink.mapped(self, change: fn(Point) -> Point) -> Ink {
  Ink { color: @color, shape: @shape.map(step => step.mapped(change)) }
}

// Whether `copied` has the same colors, lines and curves as `inks`, in the same order, and each
// point has gone where `goes_to` allows. It's kept apart from `mapped`, which it judges.
pub spec fn is_copy_of(copied: [Ink], inks: [Ink], goes_to: fn(Point, Point) -> Bool) -> Bool {
  copied.size == inks.size and every i in 0..inks.size {
    copied[i].color == inks[i].color
      and copied[i].shape.size == inks[i].shape.size
      and every j in 0..inks[i].shape.size {
        match (inks[i].shape[j], copied[i].shape[j]) {
          (:move(from), :move(to)) | (:line(from), :line(to)) => goes_to(from, to)
          (:curve(control, end), :curve(new_control, new_end)) =>
            goes_to(control, new_control) and goes_to(end, new_end)
          (:close, :close) => true
          else => false
        }
      }
  }
}

// It's drawn upright, with its top left corner at zero.
pub type Drawing { pub readonly width: Int, pub readonly height: Int, pub readonly inks: List<Ink> }
  claim @width >= 0 and @height >= 0
  // Its size is honest: no ink is outside it.
  claim every ink in @inks { ink.is_in(rect(0, 0, @width, @height)) }

// Makes a drawing that's just large enough for these inks, wherever they were drawn.
pub fn Drawing.new(inks: [Ink]) -> Drawing {
  // All of the ink slides by the same amount, so nothing is turned or mirrored.
  spec before = bounds(inks)
  claim is_copy_of(result.inks, inks, (from, to) => {
    to.x == from.x - before.left and to.y == from.y - before.top
  })

  area = bounds(inks)
  Drawing {
    width: area.width(),
    height: area.height(),
    inks: inks.map(ink => ink.mapped(at => point(at.x - area.left, at.y - area.top))),
  }
}

pub fn bounds(inks: [Ink]) -> Rect {
  claim result.width() >= 0 and result.height() >= 0
  claim every ink in inks { ink.is_in(result) }

  start = inks.filter_map(ink => ink.shape.first()?.end()).first() else point(0, 0)
  var area = around(start)
  for ink in inks {
    for step in ink.shape {
      match step {
        :move(at) | :line(at) => area = area.joined(around(at))
        :curve(control, end) => area = area.joined(around(control)).joined(around(end))
        :close => {}
      }
    }
  }

  area
}

fn around(at: Point) -> Rect { rect(at.x, at.y, 0, 0) }

pub const full_scale = 10_000

pub type Scale = Int where 0 <= it <= full_scale

// The largest scale at which the drawing fits. It's never enlarged.
pub fn Drawing.scale_to_fit(self, width: Int, height: Int) -> Scale {
  require width >= 0 and height >= 0
  claim scaled(@width, result) <= width and scaled(@height, result) <= height
  claim if @width <= width and @height <= height { result == full_scale }
  claim if result < full_scale {
    @width * (result + 1) > width * full_scale or @height * (result + 1) > height * full_scale
  }

  min(fitting_scale(@width, width), fitting_scale(@height, height))
}

pub fn fitting_scale(length: Int, room: Int) -> Scale {
  require length >= 0 and room >= 0

  if length <= room { full_scale } else { room * full_scale / length }
}

pub fn scaled(length: Int, scale: Scale) -> Int { length * scale / full_scale }

pub fn Drawing.shrunk(self, scale: Scale) -> Drawing {
  claim result.width == scaled(@width, scale) and result.height == scaled(@height, scale)
  claim is_copy_of(result.inks, @inks, (from, to) => {
    to.x == from.x * scale / full_scale and to.y == from.y * scale / full_scale
  })

  Drawing {
    width: scaled(@width, scale),
    height: scaled(@height, scale),
    inks: @inks.map(ink => ink.mapped(at => point(scaled(at.x, scale), scaled(at.y, scale)))),
  }
}
