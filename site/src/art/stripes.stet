// A stripe is a slice through the folded box, between two parallel planes. Each panel is painted
// wherever it lies in that slice. So a stripe meets itself at every edge of the box, even where the
// two sides of that edge are far apart on the sheet.
import json { Json }
import ../box/carton { Carton }
import ../box/panels { Hinge, Panel }
import ../geometry/plane { Point, Rect, mm, point }
import ../geometry/shape { Shape, Step, polygon }
import ../geometry/solid { Point3, point3 }
import ./position { whole, Share }
import ./scheme { Tone }

pub table Course | label: Str {
  belt           | "Round the sides"
  ribbon         | "Over the top, front to back"
  hoop           | "Over the top, side to side"
}

pub const narrowest = mm / 2
pub const widest = 80 * mm
pub const most_lines = 12

pub type StripeWidth = Int where narrowest <= it <= widest
pub type Slant = Int where -100 <= it <= 100  // As a percentage, so 100 is 45°.
pub type LineCount = Int where 1 <= it <= most_lines

// Several lines have gaps as wide as themselves between them.
pub data Stripe {
  course: Course,
  position: Share,
  width: StripeWidth,
  tone: Tone,
  slant: Slant = 0,
  lines: LineCount = 1,
}

pub Stripe is Json

pub fn Stripe.degrees(self) -> Int {
  (F64(@slant) / 100.0).atan().to_degrees().round().to_int_clamped()
}

// The direction across the stripe.
fn Stripe.normal(self) -> Point3 {
  match @course {
    :belt => point3(@slant, 100, 0)
    :ribbon => point3(100, @slant, 0)
    :hoop => point3(0, @slant, 100)
  }
}

// How far across the stripe a point of the sheet will be, once its panel is folded.
fn Stripe.level(self, carton: Carton, panel: Panel, at: Point) -> Int {
  require carton.has(panel)

  (normal, folded) = (@normal(), carton.slab(panel).fold(at))
  normal.x * folded.x + normal.y * folded.y + normal.z * folded.z
}

// A point of a crease is at the same place across the stripe for the panels on both sides of it.
pub proof fn continues_across_folds(
  stripe: Stripe,
  carton: Carton,
  panel: Panel,
  hinge: Hinge,
  at: Point,
) {
  require carton.hinge(panel) == hinge and carton.crease(panel, hinge).has(at)
  claim stripe.level(carton, panel, at) == stripe.level(carton, hinge.parent, at)
}

// At a seam, a wall's edge lies on its neighbor's tab, one thickness past the crease. The stripe
// reaches that edge at the same place from both sides.
pub proof fn continues_across_seams(
  stripe: Stripe,
  carton: Carton,
  tab: Panel,
  hinge: Hinge,
  wall: Panel,
  at: Point,
) {
  require carton.hinge(tab) == hinge and tab.wall_over() == wall
  require carton.crease(tab, hinge).has(at)

  spec area = carton.area(wall)
  spec past = point(
    at.x + if hinge.side == :right { carton.sizing.thickness } else { -carton.sizing.thickness },
    at.y,
  )
  spec edge = point(if hinge.side == :right { area.left } else { area.right }, at.y)
  claim area.has(edge) and carton.slab(hinge.parent).fold(past) == carton.slab(wall).fold(edge)
  claim stripe.level(carton, hinge.parent, past) == stripe.level(carton, wall, edge)
}

// The lowest and the highest level of each line.
fn Stripe.slices(self, carton: Carton) -> List<(Int, Int)> {
  (normal, size) = (@normal(), carton.creased())
  spans = [normal.x * size.x, normal.y * size.y, normal.z * size.z]
  center = spans.sum(span => min(span, 0)) + spans.sum(span => span.abs()) * @position / whole
  width = (F64(@width) * F64(@slant).hypot(100.0)).to_int_clamped()
  first = center - width * (2 * @lines - 1) / 2
  List.filled_by(@lines, line => (first + 2 * line * width, first + (2 * line + 1) * width))
}

// The stripe's shape on one panel, carried on for `bleed` past the panel's edges.
pub fn Stripe.shape_on(self, carton: Carton, panel: Panel, bleed: Int) -> Shape {
  corners = carton.area(panel).grown(bleed).corners()
  var steps = List<Step>()
  for (low, high) in @slices(carton) {
    past_low = clipped(corners, at => @level(carton, panel, at) - low)
    steps.append(polygon(clipped(past_low, at => high - @level(carton, panel, at))))
  }

  steps
}

pub type Cover = nothing | part | all

// How much of a rectangle of a panel is under the stripe.
pub fn Stripe.cover(self, carton: Carton, panel: Panel, area: Rect) -> Cover {
  levels = area.corners().map(at => @level(carton, panel, at)).sorted()
  (least, most, slices) = (levels[0], levels[3], @slices(carton))
  if slices.any(((low, high)) => low <= least and most <= high) { return :all }
  if slices.any(((low, high)) => low < most and least < high) { :part } else { :nothing }
}

// The part of a convex polygon where `height`, which slopes evenly, isn't negative.
fn clipped(corners: [Point], height: fn(Point) -> Int) -> List<Point> {
  var kept = List<Point>()
  for i, from in corners {
    to = corners[(i + 1) % corners.size]
    (start, end) = (height(from), height(to))
    if start >= 0 { kept.push(from) }
    if (start < 0) != (end < 0) {
      drop = start - end
      kept.push(
        point(from.x + (to.x - from.x) * start / drop, from.y + (to.y - from.y) * start / drop)
      )
    }
  }

  kept
}
