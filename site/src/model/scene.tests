import ../art/position { Spot, face_frame }
import ../helpers { gadget, notched_gadget }

fn looking_at(carton: Carton, face: Face) -> Scene {
  (yaw, pitch) = angles_for(face)
  Scene(carton, Camera { yaw, pitch })
}

test "each face is seen upright, and a press on it finds the point that's drawn there" (
  carton: Carton,
  face: Face,
) {
  if not carton.has_face(face) { return }
  (scene, frame) = (looking_at(carton, face), face_frame(carton, face))
  plate = scene.plate(face.panel())
  expect scene.facing() == face

  at = frame.point_at(Spot { x: 3000, y: 3000 })
  (x, y) = plate.project(at)
  expect scene.pick(x, y) == Hit { panel: face.panel(), at, is_on_print: true }
  expect plate.project(frame.point_at(Spot { x: 7000, y: 3000 })).0 > x
  expect plate.project(frame.point_at(Spot { x: 3000, y: 7000 })).1 > y
}

test "flaps, the inside and the space round the box are no place for a block" {
  flat = Scene(gadget(:tuck), Camera { yaw: 0.0, pitch: 0.0, folded: 0.0 })
  (x, y) = flat.plate(:back_left_tab).project(gadget(:tuck).area(:back_left_tab).center())
  expect flat.pick(x, y) is some(hit) and hit.panel == :back_left_tab and hit.face() is none
  expect flat.pick(49.0, 49.0) is none

  behind = Scene(gadget(:tuck), Camera { yaw: 180.0, pitch: 0.0, folded: 0.0 })
  expect behind.pick(0.0, 0.0) is some(inside) and inside.face() is none
}

test "a press in the notch finds the tuck flap, or nothing once the box is flat" {
  (folded, behind) = each((1.0, some(Panel.top_tuck)), (0.0, none))
  scene = Scene(notched_gadget(), Camera { yaw: 0.0, pitch: 0.0, folded })

  // The last two are just outside the half circle.
  found = [
    point(31_500, 9500), point(38_000, 7000), point(31_500, 10_500), point(39_000, 7500),
  ].map(at => {
    (x, y) = scene.plate(:front).project(at)
    scene.pick(x, y)?.panel
  })

  expect found == [behind, behind, some(Panel.front), some(Panel.front)]
}

test "the box stays on the stage as it turns and folds" (
  carton: Carton,
  yaw: u8,
  pitch: i8,
  folded: u8,
) {
  scene =
    Scene(carton, Camera { yaw: F64(yaw) * 1.5, pitch: F64(pitch), folded: F64(folded) / 255.0 })
  for panel in carton.panels() {
    for corner in carton.area(panel).corners() {
      (x, y) = scene.plate(panel).project(corner)
      expect x.hypot(y) < 50.0
    }
  }
}

test "the product is drawn at its size, just behind the front" {
  scene = Scene(gadget(:tuck), Camera { yaw: 0.0, pitch: 0.0 })
  (product, front) = (scene.product_plate(:front), scene.plate(:front))
  expect product.area == rect(-30_000, -45_000, 60_000, 90_000) and product.shows_print()
  expect ((product.pose.at.z - front.pose.at.z) / front.scale()).is_near(1750.0, 0.01)
  expect scene.product_plate(:top).area == rect(-30_000, -15_000, 60_000, 30_000)
}
