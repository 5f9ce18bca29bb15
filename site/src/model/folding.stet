// Folds the flat sheet by any amount, one hinge at a time, for the model. It knows only the flat
// pattern, its hinges and where its seams meet, so the model shows what a real sheet would do.
import vectors { Vec3, vec3 }
import extra/space { Affine, Mat3 }
import ../box/carton { Carton, Slab }
import ../box/panels { Panel, Style }
import ../geometry/plane { Point, Side, point }
import ../geometry/solid { Direction, Lie, Point3, point3 }

pub type Vector = Vec3<F64>
pub type Pose = Affine<F64>

pub fn vector(at: Point3) -> Vector { vec3(F64(at.x), F64(at.y), F64(at.z)) }

pub fn on_sheet(at: Point) -> Vector { vec3(F64(at.x), F64(at.y), 0.0) }

pub fn unit(direction: Direction) -> Vector { vector(point3(0, 0, 0).moved(direction, 1)) }

pub fn shift(by: Vector) -> Pose { Affine { linear: Mat3.identity<F64>(), at: by } }

// A turn about an axis through zero.
pub fn turn(axis: Direction, degrees: F64) -> Pose {
  linear = Mat3.from_axis_cos_sin(unit(axis), space.direction_from_degrees(degrees))
  Affine { linear: linear else panic("an axis has a length"), at: Vec3.zero<F64>() }
}

pub fn lying(lie: Lie, corner: Point3) -> Pose {
  linear = Mat3 { x: unit(lie.across), y: unit(lie.down), z: unit(lie.inward) }
  Affine { linear, at: vector(corner) }
}

// Takes a panel's points from the sheet into space. `folded` runs from 0 for flat to 1 for closed.
pub fn pose(carton: Carton, panel: Panel, folded: F64) -> Pose {
  hinge = carton.sizing.style.joint(panel) else {
    front = carton.slab(:front)
    return lying(front.lie, front.corner)
  }

  degrees = angle(carton.sizing.style, panel, folded)
  (pivot, held) = if carton.hinge(panel) is none {
    // A piece slides up to its neighbor as it turns, so the two lie apart when they're flat.
    (own, parent) = (carton.slab(panel), carton.slab(hinge.parent))
    (start, end) = (meeting(parent, own), meeting(own, parent))
    (start, start + (end - start).scale(degrees / 90.0))
  } else {
    crease = on_sheet(carton.crease(panel, hinge).center())
    (crease, crease)
  }

  pose(carton, hinge.parent, folded)
    .times(shift(pivot))
    .times(turn(hinge_axis(hinge.side), degrees))
    .times(shift(held.scale(-1.0)))
}

// How far across the sheet a wall would meet the next one, if it ran right to their corner.
fn meeting(wall: Slab, next: Slab) -> Vector {
  across = next.corner.reach(wall.lie.across) - wall.corner.reach(wall.lie.across)
  on_sheet(point(wall.area.left + across, 0))
}

table hinge_axis(side: Side) -> Direction {
  :top    => :left
  :right  => :up
  :bottom => :right
  :left   => :down
}

fn angle(style: Style, panel: Panel, folded: F64) -> F64 {
  (start, end) = if panel.is_tab() { tab_timing(style) } else { timing(style, panel) }
  progress = eased(((folded - start) / (end - start)).clamp(0.0, 1.0))

  // A tuck flap is bent further while its lid is ajar, so that it slips in behind the wall.
  if panel is :top_tuck | :bottom_tuck and style.joint(panel) is some(hinge) {
    return progress * (90.0 + min(90.0 - angle(style, hinge.parent, folded), 40.0))
  }

  progress * 90.0
}

// When each fold starts and ends, in the order that a person would make them. The tabs go first.
table tab_timing(style: Style) -> (F64, F64) {
  :sleeve => (0.0, 0.5)
  :tuck   => (0.0, 0.25)
}

table timing(style: Style, panel: Panel) -> (F64, F64) {
  :sleeve | :back                                   => (0.3, 1.0)
  :sleeve | _                                       => (0.0, 0.75)
  :tuck   | :left                                   => (0.1, 0.46)
  :tuck   | :bottom_left_dust or :bottom_right_dust => (0.42, 0.54)
  :tuck   | :bottom_tuck                            => (0.46, 0.6)
  :tuck   | :bottom                                 => (0.52, 0.7)
  :tuck   | :top_left_dust or :top_right_dust       => (0.72, 0.84)
  :tuck   | :top_tuck                               => (0.76, 0.9)
  :tuck   | :top                                    => (0.82, 1.0)
  :tuck   | _                                       => (0.0, 0.4)
}

// Goes from 0 to 1, starting and stopping gently.
pub fn eased(progress: F64) -> F64 { progress * progress * (3.0 - 2.0 * progress) }

test "the closed model is the box that the proofs are about" (carton: Carton) {
  for panel in carton.panels() {
    for corner in carton.area(panel).corners() {
      folded = pose(carton, panel, 1.0).transform_point(on_sheet(corner))
      expect (folded - vector(carton.slab(panel).fold(corner))).length() < 0.01
    }
  }
}

test "the open model is the flat pattern, with its pieces apart" (carton: Carton) {
  for panel in carton.panels() {
    for corner in carton.area(panel).corners() {
      open = pose(carton, panel, 0.0).transform_point(on_sheet(corner))
      expect (open - vector(carton.slab(:front).fold(corner))).length() < 0.01
    }
  }
}
