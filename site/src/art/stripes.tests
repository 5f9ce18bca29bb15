import ../box/panels { Face }
import ../geometry/plane { rect }
import ../helpers { color_at, covers, gadget }
import ./backdrop { backdrop }
import ./position { Spot, Frame, face_frame }
import ./scheme { Preset }

fn stripe(course: Course, position: Share) -> Stripe {
  Stripe { course, position, width: 10 * mm, tone: :accent }
}

test "a belt runs level across the walls, and misses the lids" {
  (carton, belt) = (gadget(:tuck), stripe(:belt, 5000))
  expect Set.of(belt.shape_on(carton, :right, 0).filter_map(step => step.end()))
    == Set.of(rect(63 * mm, 41_750, 33_500, 10 * mm).corners())
  expect belt.shape_on(carton, :top, 0).is_empty()
}

test "a ribbon on the front's left comes down the back's right, and meets itself on the lid" {
  (carton, ribbon) = (gadget(:tuck), stripe(:ribbon, 2000))

  // Its middle is 12.6 mm from the left wall, which is at 0 on the front and 159.5 on the back.
  for (panel, x, y) in [
    (Panel.front, 12_600, mm),
    (Panel.top, 146_900, -mm),
    (Panel.back, 146_900, mm),
  ] {
    shape = ribbon.shape_on(carton, panel, 0)
    expect [-5100, -4900, 4900, 5100].map(by => covers(shape, point(x + by, y)))
      == [false, true, true, false]
  }
}

test "slanted lines keep their width, and have gaps as wide" {
  lines = Stripe { ..stripe(:belt, 5000), slant: 75, lines: 2 }
  shape = lines.shape_on(gadget(:tuck), :front, 0)

  // At a slope of 3 in 4, a line 10 mm wide is 12.5 mm high.
  expect [0, 6200, 6300, 18_700, 18_800].map(by => covers(shape, point(31_500, 46_750 + by)))
    == [false, false, true, true, false]
}

test "a face is painted just where it lies in a slice" (
  carton: Carton,
  lines: Stripe,
  face: Face,
  spots: List<Spot>,
) {
  if not carton.has_face(face) { return }
  shape = lines.shape_on(carton, face.panel(), mm)
  for spot in spots {
    at = face_frame(carton, face).point_at(spot)
    level = lines.level(carton, face.panel(), at)
    depths = lines.slices(carton).map(((low, high)) => min(level - low, high - level))

    // Corners are rounded to the micrometer, which is up to 200 levels.
    if depths.all(depth => depth.abs() > 500) {
      expect covers(shape, at) == depths.any(depth => depth > 0)
    }
  }
}

// A plain model, which knows the folded box and nothing of the sheet. It says how far inside one of
// the stripe's lines a point is, which is negative if it's outside them all.
fn depth_in(lines: Stripe, size: Point3, at: Point3) -> F64 {
  angle = (F64(lines.slant) / 100.0).atan()
  (x, y, z) = match lines.course {
    :belt => (angle.sin(), angle.cos(), 0.0)
    :ribbon => (angle.cos(), angle.sin(), 0.0)
    :hoop => (0.0, angle.sin(), angle.cos())
  }

  from_center = x * F64(2 * at.x - size.x) / 2.0
    + y * F64(2 * at.y - size.y) / 2.0
    + z * F64(2 * at.z - size.z) / 2.0
  span = x.abs() * F64(size.x) + y.abs() * F64(size.y) + z.abs() * F64(size.z)
  from_middle = from_center - span * (F64(lines.position) / 10_000.0 - 0.5)
  width = F64(lines.width)
  List
      .filled_by(
        lines.lines,
        i => width / 2.0 - (from_middle - width * F64(2 * i + 1 - lines.lines)).abs(),
      )
      .max()
    else panic("a stripe has a line")
}

type FewStripes = List<Stripe> where it.size <= 3

// The spots by a panel's edges are the ones that have to match across a fold or a seam.
test "the printed sheet folds into a box whose stripes run unbroken round it" (
  carton: Carton,
  stripes: FewStripes,
  along: Share,
) {
  set_time_limit(60s)
  colors = Preset.harbor.scheme()
  inks = carton.pieces().map(piece => backdrop(carton, piece, colors, stripes))
  for panel in carton.panels() {
    if panel.is_tab() { continue }
    frame = Frame { area: carton.area(panel).grown(-1), up: :top }
    for (x, y) in [(along, 0), (along, whole), (0, along), (whole, along), (along, along)] {
      at = frame.point_at(Spot { x, y })
      depths = stripes.map(it => depth_in(it, carton.creased(), carton.slab(panel).fold(at)))

      // A stripe's corners are rounded to the micrometer.
      if depths.any(depth => depth.abs() < 5.0) { continue }
      tone = if depths.find_last_where(depth => depth > 0.0) is some(i) {
        stripes[i].tone
      } else {
        Tone.ground
      }

      expect color_at(inks[carton.piece_of(panel) - 1], at) == colors.color(tone)
    }
  }
}
