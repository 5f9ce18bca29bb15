// The box as the camera sees it, and what's under the pointer.
//
// The scene's unit is a hundredth of the stage's shorter side, which CSS calls a cqmin. Zero is the
// middle of the stage, and z runs away from the eye.
import vectors { vec3 }
import extra/space { Affine, Bounds, Mat3 }
import ../box/carton { Carton }
import ../box/panels { Face, Panel }
import ../geometry/plane { Point, Rect, point, rect }
import ../geometry/solid { Lie }
import ./folding { Pose, Vector, lying, on_sheet, shift, turn, unit }

pub const eye_distance = 260.0

// The angles are in degrees. More yaw looks from further right, and more pitch from higher up.
pub data Camera { yaw: F64 = 28.0, pitch: F64 = 18.0, zoom: F64 = 1.0, folded: F64 = 1.0 }

// The yaw and pitch that look at a face, from just enough to one side to show that it's a box.
pub table angles_for(face: Face) -> (F64, F64) {
  :front  => (14.0, 10.0)
  :right  => (104.0, 10.0)
  :back   => (194.0, 10.0)
  :left   => (284.0, 10.0)
  :top    => (0.0, 72.0)
  :bottom => (0.0, -72.0)
}

// Takes a position in pixels, on a stage of this size, to the scene's units.
pub fn stage_point(x: F64, y: F64, width: F64, height: F64) -> (F64, F64) {
  cqmin = min(width, height) / 100.0
  ((x - width / 2.0) / cqmin, (y - height / 2.0) / cqmin)
}

// A flat rectangle in the scene. `pose` takes the points of `area` there, and scales them.
pub data Plate { area: Rect, pose: Pose }

pub data Scene { carton: Carton, folded: F64, lens: Pose }

// The box is centered and fills the stage, however far it's folded.
pub fn Scene.new(carton: Carton, camera: Camera) -> Scene {
  corners = carton.panels().flat_map(panel => {
    pose = folding.pose(carton, panel, camera.folded)
    carton.area(panel).corners().map(corner => pose.transform_point(on_sheet(corner)))
  })

  center = Bounds.from_points(corners).center()
  radius = corners.map(corner => (corner - center).length()).max() else panic("a box has corners")
  scale = 45.0 * camera.zoom / radius
  magnify = Affine { linear: Mat3.from_scale(vec3(scale, scale, scale)), at: vec3(0.0, 0.0, 0.0) }
  lens = magnify.times(turn(:right, camera.pitch)).times(turn(:down, camera.yaw))
  Scene { carton, folded: camera.folded, lens: lens.times(shift(center.scale(-1.0))) }
}

pub fn Scene.plate(self, panel: Panel) -> Plate {
  Plate { area: @carton.area(panel), pose: @lens.times(folding.pose(@carton, panel, @folded)) }
}

// One side of the product.
pub fn Scene.product_plate(self, face: Face) -> Plate {
  product = @carton.product()
  (down, inward) = (face.up.opposite(), face.outward.opposite())
  across = solid.Direction.all.first_where(way => unit(way) == unit(down).cross(unit(inward)))
    else panic("two axes have a third")
  (width, height) = (product.size().reach(across).abs(), product.size().reach(down).abs())
  depth = product.size().reach(inward).abs()
  pose = lying(Lie { across, down, inward }, product.center().moved(face.outward, depth / 2))
  Plate { area: rect(-width / 2, -height / 2, width, height), pose: @lens.times(pose) }
}

const eye: Vector = vec3(0.0, 0.0, -eye_distance)

pub fn Plate.scale(self) -> F64 { @pose.linear.x.length() }

fn Plate.inward(self) -> Vector { @pose.linear.z.normalize_or_zero() }

// Whether the eye is on its printed side.
pub fn Plate.shows_print(self) -> Bool { @pose.linear.z.dot(@pose.at - eye) > 0.0 }

// How brightly the side that shows is lit, from above and to the left.
pub fn Plate.brightness(self) -> F64 {
  light = @inward().dot(vec3(0.35, 0.55, 0.76))
  0.74 + 0.36 * (if @shows_print() { light } else { -light })
}

// Where a point of the plate is seen on the stage.
pub fn Plate.project(self, at: Point) -> (F64, F64) {
  seen = @pose.transform_point(on_sheet(at))
  nearness = eye_distance / (eye_distance + seen.z)
  (seen.x * nearness, seen.y * nearness)
}

// The point of the plate's plane that's seen at a point of the stage, and how far off it is.
pub fn Plate.point_under(self, x: F64, y: F64) -> (Point, F64)? {
  inverse = try @pose.inverse()
  (start, way) = (inverse.transform_point(eye), inverse.transform_vector(vec3(x, y, 0.0) - eye))
  distance = -start.z / way.z
  if not (distance > 0.0) { return none }

  // A plane that's seen almost edge on is met absurdly far away.
  (found, limit) = (start + way.scale(distance), 100_000_000)
  (
    point(try found.x.round().to_int(-limit, limit), try found.y.round().to_int(-limit, limit)),
    distance,
  )
}

pub data Hit { panel: Panel, at: Point, is_on_print: Bool }

// The face that was hit, unless it was a flap or the inside of the box.
pub fn Hit.face(self) -> Face? {
  if @is_on_print { @panel.face() } else { none }
}

// The nearest card at a point of the stage.
pub fn Scene.pick(self, x: F64, y: F64) -> Hit? {
  var nearest: Hit? = none, least = F64.infinity()
  for panel in @carton.panels() {
    plate = @plate(panel)
    (at, distance) = plate.point_under(x, y) else continue
    if plate.area.has(at) and not @carton.is_in_notch(panel, at) and distance < least {
      (nearest, least) = (Hit { panel, at, is_on_print: plate.shows_print() }, distance)
    }
  }

  nearest
}

// The face that's turned most squarely to the eye, or would be if the box were closed.
pub fn Scene.facing(self) -> Face {
  nearest =
    @carton.sizing.style.faces().min_by(face => @lens.transform_vector(unit(face.outward)).z)
  nearest else panic("a box has faces")
}
