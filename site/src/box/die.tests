import ../geometry/shape { svg_path }
import ../geometry/solid { point3 }
import ../glued_box { GluedBox, Lines }
import ../helpers { covers, cut_into, expect_notch, flattened, gadget, notched_gadget, segments }
import ./carton { Sizing }

test "a sleeve's markings are where a ruler says they should be" {
  sleeve = gadget(:sleeve)
  expect svg_path(marking(sleeve, 1, :cut))
    == "M0 0L92.5 0L125 0L139 3.5L139 58.5L125 62L92.5 62L0 62L-33 62L-125.5 62L-125.5 0L-33 0L0 0Z"
  expect svg_path(marking(sleeve, 1, :crease))
    == "M-33 0L-33 62M0 0L0 62M92.5 0L92.5 62M125 0L125 62"
  expect svg_path(marking(sleeve, 1, :glue)) == "M127 5.5L137 5.5L137 56.5L127 56.5Z"
}

test "a tuck box's creases and its glue are where a ruler says they should be" {
  tuck = gadget(:tuck)
  expect svg_path(marking(tuck, 1, :crease))
    == [
      "M63 0.5L63 93",  // The right wall, the back and the left wall.
      "M96.5 0.5L96.5 93",
      "M0 0.5L0 93",
      "M96.5 0L159 0",  // The lids.
      "M0 93.5L63 93.5",
      "M159 1L159 92.5",    // The glue tab.
      "M97 -33L158.5 -33",  // The tuck flaps.
      "M1 126.5L62.5 126.5",
      "M-32.5 0.5L-1 0.5",  // The dust flaps.
      "M64 0.5L95.5 0.5",
      "M-32.5 93L-1 93",
      "M64 93L95.5 93",
    ].join("")
  expect svg_path(marking(tuck, 1, :glue)) == "M161 6.5L171 6.5L171 87L161 87Z"
}

fn folded(carton: Carton) -> GluedBox {
  pieces = carton.pieces().map(piece => Lines {
    cut: marking(carton, piece, :cut),
    creases: marking(carton, piece, :crease),
    glue: marking(carton, piece, :glue),
  })

  GluedBox(pieces, point(mm, mm), carton.sizing.thickness)
}

test "the box that's folded and glued from the lines alone clears the product by the allowance" (
  carton: Carton,
) {
  (outside, inside) = folded(carton).measure()
  gaps = 2 * carton.sizing.allowance

  // A sleeve lies on its side on the sheet.
  upright = [outside, inside].map(size => if carton.sizing.style == :sleeve {
    point3(size.y, size.x, size.z)
  } else {
    size
  })

  expect upright[1]
    == point3(carton.sizing.width + gaps, carton.sizing.height + gaps, carton.sizing.depth + gaps)
  expect upright == [carton.outside(), carton.inside()]
}

test "the box that's folded and glued from the lines has each panel where the proofs put it" (
  carton: Carton,
) {
  (box, front) = (folded(carton), carton.slab(:front))
  for panel in carton.panels() {
    for corner in carton.area(panel).corners() {
      at = box.carry(carton.piece_of(panel), corner, carton.area(panel).center())
      expect front.fold(point(at.x, at.y)).moved(:back, at.z) == carton.slab(panel).fold(corner)
    }
  }
}

test "a piece's cut is one closed line round its panels and nothing else" (carton: Carton) {
  for piece in carton.pieces() {
    (cut, own) = (marking(carton, piece, :cut), carton.panels_on(piece))
    expect cut.count(step => step is :move(_)) == 1 and cut.last() == Step.close
    expect double_area(cut) == own.sum(panel => double_area(outline(carton, panel)))
    expect carton.panels().filter(panel => covers(cut, carton.area(panel).center())) == own
  }
}

fn double_area(shape: [Step]) -> Int {
  segments(shape).sum(((from, to)) => from.x * to.y - to.x * from.y)
}

test "a flap's outline stays in the room that the proofs give it" (carton: Carton) {
  for panel in carton.panels() {
    expect outline(carton, panel).all(step => step.is_in(carton.area(panel)))
  }
}

test "every crease has card on both sides, and is never cut" (carton: Carton) {
  var count = 0
  for piece in carton.pieces() {
    cut = marking(carton, piece, :cut)
    for (from, to) in segments(marking(carton, piece, :crease)) {
      middle = point((from.x + to.x) / 2, (from.y + to.y) / 2)
      expect plane.rect(middle.x, middle.y, 0, 0).grown(50).corners().all(at => covers(cut, at))
      count += 1
    }
  }

  // A seam takes away a crease between walls, and adds one for its tab.
  expect count == if carton.sizing.style == :tuck { 12 } else { 4 }
}

test "glue goes on every tab, and only there" (carton: Carton) {
  for piece in carton.pieces() {
    (patches, tabs) = (marking(carton, piece, :glue).chunks(5).list(), carton.tabs_on(piece))
    expect patches.size == tabs.size
    for i, patch in patches {
      expect double_area(patch) > 0
      for (corner, _) in segments(patch) { expect covers(outline(carton, tabs[i]), corner) }
    }
  }
}

test "a notch is where a ruler says it should be, in the cut and in the front's own outline" {
  carton = notched_gadget()
  for cut in [marking(carton, 1, :cut), outline(carton, :front)] {
    expect_notch(cut, plane.rect(0, 0, 63_000, 93_500), 21_500, 41_500)
  }
}

test "any tuck box's notch is a half circle in the middle of its front" (drawn: Carton) {
  carton = Sizing { ..drawn.sizing, style: :tuck, has_notch: true }.carton(drawn.split)
  (front, radius) =
    (carton.area(:front), min(10 * mm, min(carton.sizing.width / 6, carton.sizing.height / 6)))
  expect_notch(marking(carton, 1, :cut), front, front.right / 2 - radius, front.right / 2 + radius)
}

test "a notch changes no line but the cut along a tuck box's front" (drawn: Carton) {
  (plain, notched) = (
    Sizing { ..drawn.sizing, has_notch: false }.carton(drawn.split),
    Sizing { ..drawn.sizing, has_notch: true }.carton(drawn.split),
  )
  for piece in plain.pieces() {
    for kind in Marking.all {
      (before, after) = (marking(plain, piece, kind), marking(notched, piece, kind))
      is_notched = drawn.sizing.style == :tuck and piece == 1 and kind == :cut
      expect before == if is_notched { after[..1] + after[6..] } else { after }
    }
  }
}

// Each point of the notch's edge is carried round by the folds, and looked for on the flap's own
// outline. The flap is convex, so it then covers all that's between those points.
fn expect_flap_behind_notch(carton: Carton) {
  (box, flap) = (folded(carton), carton.area(:top_tuck))
  behind = flattened(outline(carton, :top_tuck)).map(step => step.mapped(at => {
    spot = box.carry(carton.piece_of(:top_tuck), at, flap.center())
    expect spot.z == carton.sizing.thickness
    point(spot.x, spot.y)
  }))

  edge = cut_into(marking(carton, 1, :cut), carton.area(:front))
  expect not edge.is_empty() and edge.all(at => covers(behind, at))
}

test "on the box that's folded from its lines, the tuck flap is behind the whole notch" (
  carton: Carton,
) {
  expect_flap_behind_notch(
    Sizing { ..carton.sizing, style: :tuck, has_notch: true }.carton(carton.split)
  )
}

test "the tuck flap is behind the notch of the narrowest and the lowest boxes, in thin and thick card" {
  (width, height) = (each(10 * mm, 60 * mm), each(10 * mm, 60 * mm))
  (thickness, split) = (each(200, 3 * mm), each(panels.Split.one, :two, :four))
  sizing = Sizing { ..notched_gadget().sizing, width, height, thickness, allowance: 0 }
  expect_flap_behind_notch(sizing.carton(split))
}
