// What's proved about every drawing that's placed on a box.
import ../box/carton { Carton }
import ../box/carton_rules { is_right_handed }
import ../box/panels { Face, Panel }
import ../geometry/plane { Point, Side, mm, point, rect }
import ../geometry/solid { Direction }
import ./block { Block }
import ./design { print_block }
import ./drawing { Drawing, full_scale }
import ./placing { Placed, Position, place }
import ./scheme { Scheme }

// Which way a reader's head points, for each face and each side of it that can be chosen as the
// top.
spec fn chosen_up(face: Face, side: Side) -> Direction {
  (up, right) = match face {
    :front => (Direction.up, Direction.right)
    :right => (Direction.up, Direction.back)
    :back => (Direction.up, Direction.left)
    :left => (Direction.up, Direction.front)
    :top => (Direction.back, Direction.right)
    :bottom => (Direction.front, Direction.right)
  }

  match side {
    :top => up
    :right => right
    :bottom => up.opposite()
    :left => right.opposite()
  }
}

// Once the sheet is folded, a step up the drawing is a step in the chosen direction. A step along
// its lines is a step to the right of someone who reads it from outside, so it isn't mirrored.
pub proof fn reads_the_chosen_way(
  carton: Carton,
  position: Position,
  drawing: Drawing,
  at: Point,
  right: Direction,
) {
  require rect(0, 0, 1000 * mm, 1000 * mm).has(at)  // No face is as large as that.
  require carton.style.has(position.face.panel())

  spec (frame, piece) =
    (place(carton, position, drawing).frame, carton.piece(position.face.panel()))
  spec (here, up) = (piece.fold(frame.to_sheet(at)), chosen_up(position.face, position.up))
  claim piece.fold(frame.to_sheet(point(at.x, at.y - 1))) == here.moved(up, 1)
  claim if is_right_handed(right, up, position.face.outward) {
    piece.fold(frame.to_sheet(point(at.x + 1, at.y))) == here.moved(right, 1)
  }
}

// All of the ink is on the chosen face, and stays more than a millimeter from every other panel,
// so from every flap.
pub proof fn stays_off_the_flaps(
  carton: Carton,
  position: Position,
  drawing: Drawing,
  other: Panel,
) {
  require carton.style.has(position.face.panel())
  require carton.style.has(other) and other != position.face.panel()

  spec placed = place(carton, position, drawing)
  claim every ink in placed.inks { ink.is_in(placed.frame.area) }
  claim placed.frame.area.joined(carton.area(position.face.panel()))
    == carton.area(position.face.panel())
  claim not placed.frame.area.grown(mm).overlaps(carton.area(other))
}

// The ink is the whole drawing, carried by its frame. It's only shrunk if it wouldn't fit
// otherwise.
pub proof fn prints_the_drawing(carton: Carton, position: Position, drawing: Drawing) {
  require carton.style.has(position.face.panel())

  spec (placed, face) = (place(carton, position, drawing), carton.area(position.face.panel()))
  claim placed.inks == placed.frame.carry(drawing.shrunk(placed.scale))
  claim if max(drawing.width, drawing.height) + 6 * mm <= min(face.width(), face.height()) {
    placed.scale == full_scale
  }
}

// The same holds for every block of a design, as the page and the files print it. It's on a face,
// the way up that was chosen for it, and nowhere near a flap.
pub proof fn blocks_are_placed(
  carton: Carton,
  colors: Scheme,
  block: Block,
  serial: Str,
  placed: Placed,
  position: Position,
  flap: Panel,
) {
  require print_block(carton, colors, block, serial) == placed
  require block.position_on(carton.style) == position
  require carton.style.has(flap) and flap is not :front | :right | :back | :left | :top | :bottom
  claim every ink in placed.inks { ink.is_in(placed.frame.area) }
  claim not placed.frame.area.grown(mm).overlaps(carton.area(flap))
  claim carton.piece(position.face.panel()).lie.toward(placed.frame.up)
    == chosen_up(position.face, block.position.up)
}
