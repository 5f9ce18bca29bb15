// What's proved about every drawing that's placed on a box.
import ../box/carton { Carton, Sizing }
import ../box/carton_rules { is_right_handed }
import ../box/panels { Face, Panel }
import ../geometry/plane { Point, Rect, Side, mm, point, rect }
import ../geometry/solid { Direction }
import ./block { Block }
import ./drawing { Drawing, Ink, full_scale, is_copy_of }
import ./placing { Placed, Zone, place, print_block, room, round_the_notch }
import ./position { Position, face_frame }
import ./scheme { Scheme }

// Which way a reader's head points, for each face and each side of it that can be chosen as the
// top.
spec fn chosen_up(face: Face, side: Side) -> Direction {
  (up, right) = match face {
    :front => (Direction.up, Direction.right)
    :right => (Direction.up, Direction.back)
    :back => (Direction.up, Direction.left)
    :left => (Direction.up, Direction.front)
    :top => (Direction.back, Direction.right)
    :bottom => (Direction.front, Direction.right)
  }

  match side {
    :top => up
    :right => right
    :bottom => up.opposite()
    :left => right.opposite()
  }
}

// Once the sheet is folded, a step up the drawing is a step in the chosen direction. A step along
// its lines is a step to the right of someone who reads it from outside, so it isn't mirrored.
pub proof fn reads_the_chosen_way(
  carton: Carton,
  position: Position,
  drawing: Drawing,
  zone: Zone,
  at: Point,
  right: Direction,
) {
  require rect(0, 0, 1000 * mm, 1000 * mm).has(at)  // No face is as large as that.
  require carton.has_face(position.face)

  spec (frame, slab) =
    (place(carton, position, drawing, zone: zone).frame, carton.slab(position.face.panel()))
  spec (here, up) = (slab.fold(frame.to_sheet(at)), chosen_up(position.face, position.up))
  claim slab.fold(frame.to_sheet(point(at.x, at.y - 1))) == here.moved(up, 1)
  claim if is_right_handed(right, up, position.face.outward) {
    slab.fold(frame.to_sheet(point(at.x + 1, at.y))) == here.moved(right, 1)
  }
}

// The ink reads the chosen way, shrunk or not. On the folded box, every point of the drawing is as
// far to the reader's right, and as far below its corner, as it was drawn, but for one scale.
pub proof fn ink_reads_the_chosen_way(
  carton: Carton,
  position: Position,
  drawing: Drawing,
  zone: Zone,
  right: Direction,
) {
  require carton.has_face(position.face)
  require is_right_handed(right, chosen_up(position.face, position.up), position.face.outward)

  spec (placed, slab) =
    (place(carton, position, drawing, zone: zone), carton.slab(position.face.panel()))
  spec corner = slab.fold(placed.frame.to_sheet(point(0, 0)))
  spec (up, scale) = (chosen_up(position.face, position.up), placed.scale)
  claim is_copy_of(placed.inks, drawing.inks, (drawn, printed) => {
    slab.fold(printed) == corner
      .moved(right, drawn.x * scale / full_scale)
      .moved(up, -(drawn.y * scale / full_scale))
  })
}

// Every reader has a right hand, so the proofs above leave out no face and no way up.
claim every face: Face {
  every side: Side {
    any right: Direction { is_right_handed(right, chosen_up(face, side), face.outward) }
  }
}

// All of the ink is on the chosen face, and stays more than a millimeter from every other panel,
// so from every flap.
pub proof fn stays_off_the_flaps(
  carton: Carton,
  position: Position,
  drawing: Drawing,
  zone: Zone,
  other: Panel,
) {
  require carton.has_face(position.face)
  require carton.has(other) and other != position.face.panel()

  spec placed = place(carton, position, drawing, zone: zone)
  claim every ink in placed.inks { ink.is_in(placed.frame.area) }
  claim placed.frame.area.joined(carton.area(position.face.panel()))
    == carton.area(position.face.panel())
  claim not placed.frame.area.grown(mm).overlaps(carton.area(other))
}

// The ink is the whole drawing, carried by its frame.
pub proof fn prints_the_drawing(carton: Carton, position: Position, drawing: Drawing, zone: Zone) {
  require carton.has_face(position.face)

  spec placed = place(carton, position, drawing, zone: zone)
  claim placed.inks == placed.frame.carry(drawing.shrunk(placed.scale))
}

// A drawing keeps 3 mm from the edges of its face, or a sixth of a face that's under 18 mm. One
// that's shrunk would cross that margin if it were a step larger, and one that has room is centered
// on its spot.
pub proof fn fits_its_face(carton: Carton, position: Position, drawing: Drawing) {
  require carton.has_face(position.face)

  spec (placed, face) = (place(carton, position, drawing), carton.area(position.face.panel()))
  spec (area, width, height) = (placed.frame.area, face.right - face.left, face.bottom - face.top)
  spec margin = if min(width, height) >= 18 * mm { 3 * mm } else { min(width, height) / 6 }
  claim face.left + margin <= area.left <= area.right <= face.right - margin
  claim face.top + margin <= area.top <= area.bottom <= face.bottom - margin

  spec is_sideways = placed.frame.up is :left | :right
  spec across = if is_sideways { drawing.height } else { drawing.width }
  spec down = if is_sideways { drawing.width } else { drawing.height }
  claim placed.scale == full_scale
    or across * (placed.scale + 1) > (width - 2 * margin) * full_scale
    or down * (placed.scale + 1) > (height - 2 * margin) * full_scale

  spec spot = face_frame(carton, position.face).point_at(position.spot)
  claim if face.left + margin < area.left and area.right < face.right - margin {
    0 <= area.left + area.right - 2 * spot.x <= 1
  }

  claim if face.top + margin < area.top and area.bottom < face.bottom - margin {
    0 <= area.top + area.bottom - 2 * spot.y <= 1
  }
}

// A drawing that's sent below a notch keeps that margin from it too. It's shrunk no more than it
// has to be there, and goes no further down than it has to.
pub proof fn fits_below_the_notch(
  carton: Carton,
  position: Position,
  drawing: Drawing,
  notch: Rect,
) {
  require position.face == :front and carton.notch_in(:front) == notch

  spec (placed, face) = (place(carton, position, drawing, zone: :below_notch), carton.area(:front))
  spec (area, width, height) = (placed.frame.area, face.right - face.left, face.bottom - face.top)
  spec margin = if min(width, height) >= 18 * mm { 3 * mm } else { min(width, height) / 6 }
  claim notch.bottom + margin <= area.top

  spec is_sideways = placed.frame.up is :left | :right
  spec across = if is_sideways { drawing.height } else { drawing.width }
  spec down = if is_sideways { drawing.width } else { drawing.height }
  claim placed.scale == full_scale
    or across * (placed.scale + 1) > (width - 2 * margin) * full_scale
    or down * (placed.scale + 1) > (face.bottom - notch.bottom - 2 * margin) * full_scale

  spec spot = face_frame(carton, :front).point_at(position.spot)
  claim area.top == notch.bottom + margin or area.top + area.bottom <= 2 * spot.y + 1
}

// Every block of a design, as the page and the files print it, is on a face, the way up that was
// chosen for it, and nowhere near a flap.
pub proof fn blocks_are_placed(
  carton: Carton,
  colors: Scheme,
  block: Block,
  serial: Str,
  placed: Placed,
  position: Position,
  flap: Panel,
) {
  require print_block(carton, colors, block, serial) == placed
  require block.position_on(carton.sizing.style) == position
  require carton.has(flap) and flap is not :front | :right | :back | :left | :top | :bottom
  claim every ink in placed.inks { ink.is_in(placed.frame.area) }
  claim not placed.frame.area.grown(mm).overlaps(carton.area(flap))
  claim carton.slab(position.face.panel()).lie.toward(placed.frame.up)
    == chosen_up(position.face, block.position.up)
}

// The harm itself, in bare coordinates, so that it doesn't rest on `is_in` or `overlaps`, which the
// code uses too. No corner or control point of a block's ink is within a millimeter of a flap.
pub proof fn no_ink_is_near_a_flap(
  carton: Carton,
  colors: Scheme,
  block: Block,
  serial: Str,
  placed: Placed,
  flap: Panel,
) {
  require print_block(carton, colors, block, serial) == placed
  require carton.has(flap) and flap is not :front | :right | :back | :left | :top | :bottom

  // It's all on one side of the flap, so the lines and curves between those points are too.
  spec area = carton.area(flap)
  claim all_points(placed.inks, at => at.x <= area.left - mm)
    or all_points(placed.inks, at => at.x >= area.right + mm)
    or all_points(placed.inks, at => at.y <= area.top - mm)
    or all_points(placed.inks, at => at.y >= area.bottom + mm)

  if block.position_on(carton.sizing.style) is some(position) {
    blocks_are_placed(carton, colors, block, serial, placed, position, flap)
  }
}

// Nor does a notch cut a block. All of its ink is beside the notch or below it, by the margin.
pub proof fn no_ink_is_near_the_notch(
  carton: Carton,
  colors: Scheme,
  block: Block,
  serial: Str,
  placed: Placed,
  notch: Rect,
) {
  require print_block(carton, colors, block, serial) == placed
  require block.position.face == :front and carton.notch_in(:front) == notch

  spec side = min(carton.area(:front).width(), carton.area(:front).height())
  spec margin = if side >= 18 * mm { 3 * mm } else { side / 6 }
  claim margin > mm
  claim all_points(placed.inks, at => at.x <= notch.left - margin)
    or all_points(placed.inks, at => at.x >= notch.right + margin)
    or all_points(placed.inks, at => at.y >= notch.bottom + margin)
}

// The switch makes no difference to a drawing that has its whole face. print_block gives that to
// every block that's not within 3 mm of a notch, so those are printed as they'd be without one.
pub proof fn other_blocks_stay(carton: Carton, position: Position, drawing: Drawing) {
  require carton.has_face(position.face)

  spec plain = Sizing { ..carton.sizing, has_notch: false }.carton(carton.split)
  claim room(carton, position, :anywhere) == room(plain, position, :anywhere)
  claim place(carton, position, drawing) == place(plain, position, drawing)
  claim if round_the_notch(carton, position.face) is some(kept_clear) {
    carton.notch_in(position.face.panel()) is some(notch)
      and kept_clear.joined(notch.grown(3 * mm)) == notch.grown(3 * mm)
  }
}

spec fn all_points(inks: [Ink], holds: fn(Point) -> Bool) -> Bool {
  every ink in inks {
    every step in ink.shape {
      match step {
        :move(at) | :line(at) => holds(at)
        :curve(control, end) => holds(control) and holds(end)
        :close => true
      }
    }
  }
}
