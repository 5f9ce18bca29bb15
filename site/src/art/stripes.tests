import ../box/panels { Face }
import ../geometry/plane { rect }
import ../helpers { covers, gadget }
import ./placing { Spot, face_frame }

fn stripe(course: Course, position: Share) -> Stripe {
  Stripe { course, position, width: 10 * mm, tone: :accent }
}

test "a belt runs level across the walls, and misses the lids" {
  (carton, belt) = (gadget(:tuck), stripe(:belt, 5000))
  expect Set.of(belt.shape_on(carton, :right, 0).filter_map(step => step.end()))
    == Set.of(rect(63 * mm, 41_750, 33_500, 10 * mm).corners())
  expect belt.shape_on(carton, :top, 0).is_empty()
}

test "a ribbon on the front's left comes down the back's right, and meets itself on the lid" {
  (carton, ribbon) = (gadget(:tuck), stripe(:ribbon, 2000))

  // Its middle is 12.6 mm from the left wall, which is at 0 on the front and 159.5 on the back.
  for (panel, x, y) in [
    (Panel.front, 12_600, mm),
    (Panel.top, 146_900, -mm),
    (Panel.back, 146_900, mm),
  ] {
    shape = ribbon.shape_on(carton, panel, 0)
    expect [-5100, -4900, 4900, 5100].map(by => covers(shape, point(x + by, y)))
      == [false, true, true, false]
  }
}

test "slanted lines keep their width, and have gaps as wide" {
  lines = Stripe { ..stripe(:belt, 5000), slant: 75, lines: 2 }
  shape = lines.shape_on(gadget(:tuck), :front, 0)

  // At a slope of 3 in 4, a line 10 mm wide is 12.5 mm high.
  expect [0, 6200, 6300, 18_700, 18_800].map(by => covers(shape, point(31_500, 46_750 + by)))
    == [false, false, true, true, false]
}

test "a face is painted just where it lies in a slice" (
  carton: Carton,
  lines: Stripe,
  face: Face,
  spots: List<Spot>,
) {
  if not carton.style.has(face.panel()) { return }
  shape = lines.shape_on(carton, face.panel(), mm)
  for spot in spots {
    at = face_frame(carton, face).point_at(spot)
    level = lines.level(carton, face.panel(), at)
    depths = lines.slices(carton).map(((low, high)) => min(level - low, high - level))

    // Corners are rounded to the micrometer, which is up to 200 levels.
    if depths.all(depth => depth.abs() > 500) {
      expect covers(shape, at) == depths.any(depth => depth > 0)
    }
  }
}
