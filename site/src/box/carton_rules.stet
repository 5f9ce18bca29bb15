// What's proved about every carton. The first proofs show that a slab's place in the box is where
// folding the flat sheet really puts it, and the others build on that.
import ../geometry/plane { Point, Rect, mm }
import ../geometry/solid { Direction, Point3, point3 }
import ./carton { Carton, Sizing, Slab }
import ./die
import ./panels { Face, Hinge, Panel, Split, Style }

// A panel stays joined to its parent all along their crease, and turns a right angle toward the
// parent's plain side.
pub proof fn folds_on_its_crease(carton: Carton, panel: Panel, hinge: Hinge, at: Point) {
  require carton.hinge(panel) == hinge

  spec (child, parent) = (carton.slab(panel), carton.slab(hinge.parent))
  spec crease = carton.crease(panel, hinge)
  claim crease.width() >= 0 and crease.height() >= 0 and crease.width() + crease.height() > 0
  claim if crease.has(at) {
    child.area.edge(hinge.side.opposite()).has(at) and parent.area.edge(hinge.side).has(at)
  }

  claim if child.area.has(at) and parent.area.has(at) { crease.has(at) }
  claim if crease.has(at) { child.fold(at) == parent.fold(at) }
  claim child.lie.toward(hinge.side) == parent.lie.inward
}

// So that covers every panel but one wall of each piece, and no crease joins two pieces.
pub proof fn hangs_together(carton: Carton, panel: Panel, other: Panel) {
  require carton.has(panel) and carton.has(other)
  claim carton.hinge(:front) is none
  claim if carton.hinge(panel) is some(hinge) {
    carton.has(hinge.parent) and carton.piece_of(hinge.parent) == carton.piece_of(panel)
  }

  claim if carton.hinge(panel) is none and carton.hinge(other) is none {
    panel.face() is not none
      and (panel == other) == (carton.piece_of(panel) == carton.piece_of(other))
  }
}

// Each panel is on exactly one piece, and the faces are on the pieces that the README lists.
pub proof fn is_on_one_piece(carton: Carton, panel: Panel, piece: Int) {
  require carton.has(panel)
  claim carton.pieces().has(carton.piece_of(panel))
  claim carton.panels_on(piece).has(panel) == (piece == carton.piece_of(panel))
  claim if panel.face() is some(face) {
    carton.piece_of(panel) == listed_piece(carton.sizing.style, carton.split, face)
  }
}

spec fn listed_piece(style: Style, split: Split, face: Face) -> Int {
  match (style, split, face) {
    (_, :one, _) | (_, _, :front) | (:tuck, _, :bottom) => 1
    (:tuck, :two, :left) | (:sleeve, :two, :bottom) => 1
    (_, :two, _) | (:tuck, :four, :right) | (:sleeve, :four, :bottom) => 2
    (_, :four, :back) | (:tuck, :four, :top) => 3
    else => 4
  }
}

// No slab is mirrored: its print is on the side that faces away from `inward`.
pub proof fn keeps_its_print_side(carton: Carton, panel: Panel) {
  require carton.has(panel)

  spec lie = carton.slab(panel).lie
  claim is_right_handed(lie.across, lie.down, lie.inward)
}

// Whether the cross product of the first two directions is the third.
pub spec fn is_right_handed(first: Direction, second: Direction, third: Direction) -> Bool {
  origin = point3(0, 0, 0)
  (a, b, c) = (origin.moved(first, 1), origin.moved(second, 1), origin.moved(third, 1))
  c.x == a.y * b.z - a.z * b.y and c.y == a.z * b.x - a.x * b.z and c.z == a.x * b.y - a.y * b.x
}

// The pattern can be cut from one sheet: every panel has some size, and none overlaps another.
pub proof fn lies_flat(carton: Carton, panel: Panel, other: Panel) {
  require carton.has(panel) and carton.has(other)
  claim carton.area(panel).width() > 0 and carton.area(panel).height() > 0
  claim panel == other or not carton.area(panel).overlaps(carton.area(other))
}

// Every bit of card, flaps included and through its whole thickness, keeps the allowance from the
// product. `sunk` is how far the bit is from the middle of the card.
pub proof fn clears_the_product(carton: Carton, panel: Panel, at: Point, sunk: Int) {
  require carton.has(panel) and carton.area(panel).has(at)
  require -carton.sizing.thickness <= 2 * sunk <= carton.sizing.thickness

  spec (product, gap) = (carton.product(), carton.sizing.allowance)
  spec bit = carton.slab(panel).fold(at).moved(carton.slab(panel).lie.inward, sunk)
  claim product.size() == point3(carton.sizing.width, carton.sizing.height, carton.sizing.depth)
  claim bit.x <= product.low.x - gap
    or bit.x >= product.high.x + gap
    or bit.y <= product.low.y - gap
    or bit.y >= product.high.y + gap
    or bit.z <= product.low.z - gap
    or bit.z >= product.high.z + gap
}

// The product is inside the box and not beside it, and the box is no looser than it has to be. Past
// the allowance there's half a wall, and at most one flap.
pub proof fn holds_the_product(carton: Carton, face: Face) {
  require carton.has_face(face)

  spec (product, wall) = (carton.product(), carton.slab(face.panel()))
  spec side = max(product.low.reach(face.outward), product.high.reach(face.outward))
  spec gap = wall.corner.reach(face.outward) - side
  claim carton.sizing.thickness
    <= 2 * (gap - carton.sizing.allowance)
    <= 3 * carton.sizing.thickness
}

// Each wall is wide and high enough to cover the product, with the allowance all round it.
pub proof fn covers_the_product(carton: Carton, face: Face, spot: Point3) {
  require carton.has_face(face)

  spec (product, gap, wall) = (carton.product(), carton.sizing.allowance, carton.slab(face.panel()))
  claim if product.low.x - gap <= spot.x <= product.high.x + gap
      and product.low.y - gap <= spot.y <= product.high.y + gap
      and product.low.z - gap <= spot.z <= product.high.z + gap {
    is_on(
      wall,
      spot.moved(face.outward, wall.corner.reach(face.outward) - spot.reach(face.outward)),
    )
  }
}

// A face shows its print to the outside, and no card is ever in front of it. So nothing hides it.
pub proof fn shows_its_faces(carton: Carton, face: Face, other: Panel, at: Point) {
  require carton.has_face(face) and carton.has(other)
  require carton.area(other).has(at)

  spec wall = carton.slab(face.panel())
  claim wall.lie.inward == face.outward.opposite()
  claim carton.slab(other).fold(at).reach(face.outward) <= wall.corner.reach(face.outward)
}

// Every tab lies against the inside of its wall, exactly one thickness in, and within its edges.
pub proof fn can_be_glued(carton: Carton, panel: Panel, over: Panel, at: Point) {
  require carton.has(panel) and panel.wall_over() == over
  require carton.area(panel).has(at)

  spec (tab, wall) = (carton.slab(panel), carton.slab(over))
  claim tab.lie.inward == wall.lie.inward
  claim is_on(wall, tab.fold(at).moved(wall.lie.inward, -carton.sizing.thickness))
}

// The four walls make a ring. Where two meet there's a crease or else a tab, and never both.
pub proof fn joins_every_corner(carton: Carton, wall: Panel, next: Panel) {
  require (wall, next) is (:front, :right) | (:right, :back) | (:back, :left) | (:left, :front)
      and carton.sizing.style == :tuck
    or (wall, next) is (:front, :bottom) | (:bottom, :back) | (:back, :top) | (:top, :front)
      and carton.sizing.style == :sleeve

  spec is_creased = carton.hinge(wall)?.parent == next or carton.hinge(next)?.parent == wall
  claim is_creased != any tab: Panel {
    joins(carton, tab, wall, next) or joins(carton, tab, next, wall)
  }
}

spec fn joins(carton: Carton, tab: Panel, from: Panel, to: Panel) -> Bool {
  carton.hinge(tab)?.parent == from and tab.wall_over() == to
}

// Every tab has a wall to go inside, and nothing else does.
claim every panel: Panel { (panel.wall_over() is not none) == panel.is_tab() }

// Through its whole thickness, a tab touches no other tab and no flap.
pub proof fn tabs_keep_clear(
  carton: Carton,
  tab: Panel,
  other: Panel,
  at: Point,
  other_at: Point,
  sunk: Int,
  other_sunk: Int,
) {
  require carton.has(tab) and tab.is_tab() and carton.area(tab).has(at)
  require carton.has(other) and other != tab and other.face() is none
  require carton.area(other).has(other_at)
  require -carton.sizing.thickness <= 2 * sunk <= carton.sizing.thickness
  require -carton.sizing.thickness <= 2 * other_sunk <= carton.sizing.thickness

  spec (own, others) = (carton.slab(tab), carton.slab(other))
  claim own.fold(at).moved(own.lie.inward, sunk)
    != others.fold(other_at).moved(others.lie.inward, other_sunk)
}

spec fn is_on(slab: Slab, spot: Point3) -> Bool {
  (corner, lie) = (slab.corner, slab.lie)
  spot.reach(lie.inward) == corner.reach(lie.inward)
    and 0 <= spot.reach(lie.across) - corner.reach(lie.across) <= slab.area.width()
    and 0 <= spot.reach(lie.down) - corner.reach(lie.down) <= slab.area.height()
}

// The box can be closed: two panels never want the same place, except at their very edges.
pub proof fn closes(carton: Carton, panel: Panel, other: Panel, at: Point) {
  require carton.has(panel) and carton.has(other) and panel != other
  require carton.area(panel).grown(-1).has(at)
  claim not is_on(carton.slab(other), carton.slab(panel).fold(at))
}

// Only a tuck box's front has a notch. It's in the middle of the edge that ends up on top, and is
// the size that the README gives, to the micrometer.
pub proof fn has_its_notch(carton: Carton, panel: Panel) {
  claim (carton.notch_in(panel) is not none)
    == (carton.sizing.has_notch and carton.sizing.style == :tuck and panel == :front)
  claim if carton.notch_in(panel) is some(notch) {
    front = carton.slab(:front)
    (across, deep) = (notch.right - notch.left, notch.bottom - notch.top)
    notch.top == front.area.top
      and front.lie.toward(:top) == :up
      and 0 <= (front.area.right - notch.right) - (notch.left - front.area.left) <= 1
      and across == 2 * deep
      and 0 <= min(60 * mm, min(carton.sizing.width, carton.sizing.height)) - 3 * across < 6
  }
}

// In the closed box, the lid's tuck flap is one thickness behind every point of the notch, so the
// product never shows. That holds even if the flap's rounded corners are cut straight across.
pub proof fn hides_the_product(carton: Carton, notch: Rect, at: Point) {
  require carton.notch_in(:front) == notch and notch.has(at)

  spec (flap, spot) =
    (carton.slab(:top_tuck), carton.slab(:front).fold(at).moved(:back, carton.sizing.thickness))
  claim is_on(flap, spot) and spot.z < carton.product().low.z

  // The flap's tip is the top of its area.
  spec along = spot.reach(flap.lie.across) - flap.corner.reach(flap.lie.across)
  spec from_tip = spot.reach(flap.lie.down) - flap.corner.reach(flap.lie.down)
  claim min(along, flap.area.width() - along) + from_tip
    >= die.rounding_of(flap.area.width(), flap.area.height())
}

// A notch moves no panel, crease or glue patch, and changes neither the room inside nor the
// outside.
pub proof fn notch_moves_nothing(carton: Carton, panel: Panel) {
  require carton.has(panel)

  spec plain = Sizing { ..carton.sizing, has_notch: false }.carton(carton.split)
  claim carton.slab(panel) == plain.slab(panel) and carton.hinge(panel) == plain.hinge(panel)
  claim die.glue_patch(carton, panel) == die.glue_patch(plain, panel)
  claim carton.inside() == plain.inside() and carton.outside() == plain.outside()
}
