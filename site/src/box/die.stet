// The markings that a cutter needs: where to cut, where to crease and where to glue.
import ../geometry/plane { Point, Rect, Side, mm, point }
import ../geometry/shape { Shape, Step, polygon }
import ./carton { Carton }
import ./panels { Panel }

// The colors are the ones that print shops commonly expect.
pub table Marking | label: Str | color: Literal {
  cut             | "Cut"      | "#e4002b"
  crease          | "Crease"   | "#0072ce"
  glue            | "Glue"     | "#00a651"
}

// Color goes on this far past the cut, so that a cut that's slightly off shows no white.
pub const bleed = 2 * mm

pub fn marking(carton: Carton, piece: Int, kind: Marking) -> Shape {
  require 1 <= piece <= carton.split.count

  // The creases are the very hinges that carton_rules folds on, and there are no others.
  claim if kind == :crease {
    result == carton.panels_on(piece).flat_map(panel => hinge_line(carton, panel))
  }

  match kind {
    :cut => cut_line(carton, piece)
    :crease => creases(carton, piece)
    :glue => carton.tabs_on(piece).flat_map(tab => polygon(glue_patch(carton, tab).corners()))
  }
}

// One panel's own outline.
pub fn outline(carton: Carton, panel: Panel) -> Shape {
  if panel.face() is none and carton.hinge(panel) is some(hinge) {
    closed(flap_edge(carton, panel, hinge.side))
  } else {
    closed(Side.all.flat_map(side => side_start(carton, panel, side)))
  }
}

// Each piece is a single closed cut, so a knife never has to be lifted.
fn cut_line(carton: Carton, piece: Int) -> Shape {
  var steps = List<Step>()
  for side in Side.all { steps.append(walk_side(carton, carton.anchor(piece), side)) }
  closed(steps)
}

// Goes clockwise along one side of a face, and round whatever hangs from that side.
fn walk_side(carton: Carton, face: Panel, side: Side) -> Shape {
  var steps = side_start(carton, face, side)
  child = Panel.all.first_where(panel => carton.hinge(panel) == panels.Hinge { parent: face, side })
    else return steps

  if child.face() is none { return steps + flap_edge(carton, child, side) }
  for next in [side.turned(:left), side, side.clockwise()] {
    steps.append(walk_side(carton, child, next))
  }

  steps.push(:line(first_corner(carton.area(child), side.opposite())))
  steps
}

// Goes to the corner where a side of a face begins, and on round any notch in that side.
fn side_start(carton: Carton, face: Panel, side: Side) -> Shape {
  corner: Shape = [:line(first_corner(carton.area(face), side))]
  if side == :top and carton.notch_in(face) is some(notch) {
    corner + half_circle(notch)
  } else {
    corner
  }
}

// It runs from left to right, along four curves that stray by 0.3% of the radius.
fn half_circle(area: Rect) -> Shape {
  require area.height() >= 0 and area.width() == 2 * area.height()
  claim every step in result { step.is_in(area) }

  (x, y, radius) = (area.center().x, area.top, area.height())

  // These go by the tangent of 22.5° and the sine of 45°.
  (near, diagonal) = (radius * 41_421 / 100_000, radius * 70_711 / 100_000)
  [
    :line(point(area.left, y)),
    :curve(point(area.left, y + near), point(x - diagonal, y + diagonal)),
    :curve(point(x - near, area.bottom), point(x, area.bottom)),
    :curve(point(x + near, area.bottom), point(x + diagonal, y + diagonal)),
    :curve(point(area.right, y + near), point(area.right, y)),
  ]
}

// The corner where a side begins, going clockwise.
fn first_corner(area: Rect, side: Side) -> Point { area.corners()[Int(side)] }

// Makes a closed shape of a run of lines and curves, and leaves out the lines of no length.
fn closed(steps: [Step]) -> Shape {
  start = steps[0].end() else panic("an edge begins with a line")
  var shape: List<Step> = [:move(start)]
  for step in steps {
    if step.end() != shape.last()?.end() { shape.push(step) }
  }

  shape + [Step.close]
}

// A flap's free edge, clockwise, for a flap that hangs from this side of its parent.
fn flap_edge(carton: Carton, flap: Panel, side: Side) -> Shape {
  area = carton.area(flap)
  (length, depth) = if side.is_sideways() {
    (area.height(), area.width())
  } else {
    (area.width(), area.height())
  }

  profile(flap, length, depth).map(step => step.mapped(at => match side {
    :top => point(area.left + at.x, area.bottom - at.y)
    :right => point(area.left + at.y, area.top + at.x)
    :bottom => point(area.right - at.x, area.top + at.y)
    :left => point(area.right - at.y, area.bottom - at.x)
  }))
}

// A flap's shape, where x runs along its crease and y runs out from it. Corners are rounded or
// tapered, so that the flap slides in.
fn profile(flap: Panel, length: Int, depth: Int) -> Shape {
  if flap is :top_tuck | :bottom_tuck {
    radius = rounding_of(length, depth)
    return [
      :line(point(0, 0)),
      :line(point(0, depth - radius)),
      :curve(point(0, depth), point(radius, depth)),
      :line(point(length - radius, depth)),
      :curve(point(length, depth), point(length, depth - radius)),
      :line(point(length, 0)),
    ]
  }

  taper = taper_of(length, depth)
  [
    :line(point(0, 0)),
    :line(point(taper, depth)),
    :line(point(length - taper, depth)),
    :line(point(length, 0)),
  ]
}

// How far from each corner of a tuck flap its curve begins.
pub fn rounding_of(length: Int, depth: Int) -> Int { min(depth * 2 / 3, length / 3) }

fn taper_of(length: Int, depth: Int) -> Int { min(depth / 4, length / 6) }

// A panel's hinge, from one end to the other.
spec fn hinge_line(carton: Carton, panel: Panel) -> [Step] {
  hinge = carton.hinge(panel) else return []
  edge = carton.crease(panel, hinge)
  [Step.move(Point { x: edge.left, y: edge.top }), :line(Point { x: edge.right, y: edge.bottom })]
}

fn creases(carton: Carton, piece: Int) -> Shape {
  claim result == carton.panels_on(piece).flat_map(panel => hinge_line(carton, panel))

  var lines = List<Step>()
  panels_here = carton.panels_on(piece)
  for panel in panels_here {
    hinge = carton.hinge(panel) else continue
    crease = carton.crease(panel, hinge)
    lines.extend([:move(point(crease.left, crease.top)), :line(point(crease.right, crease.bottom))])
  }

  lines
}

// Glue stays 2 mm from the tab's edges, where it would squeeze out, and where the color bleeds over
// the crease. Every tab hangs from the left or the right of its parent.
pub fn glue_patch(carton: Carton, tab: Panel) -> Rect {
  require carton.has(tab)

  area = carton.area(tab)
  taper = taper_of(area.height(), area.width())
  Rect { ..area, top: area.top + taper, bottom: area.bottom - taper }.grown(-2 * mm)
}
