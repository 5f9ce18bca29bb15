// Finding blocks on a box, and choosing where they go.
import ../art/block { Block, Content }
import ../art/placing { print_block }
import ../art/position { whole, Spot, middle, Position, Frame, face_frame }
import ../box/carton { Carton }
import ../box/panels { Face }
import ../geometry/plane { Point, Side, mm, point }
import ./design { Design }

// A block this near the pointer is taken hold of, so that even a thin one is easy to catch.
pub const grip_margin = 1500

// Where a block is on the sheet, on the box that has this serial.
pub fn frame_of(design: Design, block: Block, serial: Str) -> Frame? {
  print_block(design.carton(), design.scheme, block, serial)?.frame
}

// The topmost block at a point of one face, on the box that has this serial.
pub fn block_at(design: Design, face: Face, at: Point, serial: Str) -> Block? {
  design.blocks_on(face).last_where(block => {
    frame_of(design, block, serial) is some(frame) and frame.area.grown(grip_margin).has(at)
  })
}

// A new block, with a size and a font that suit what it is and the box that it's for.
pub fn new_block(carton: Carton, content: Content, face: Face) -> Block {
  side = min(carton.sizing.width, carton.sizing.height)
  position = Position { face, spot: middle, up: :top }
  block = Block { id: 0, content, position, size: 3 * mm }
  match content {
    :name(_) => Block { ..block, font: :bold, size: (side / 6 / mm).clamp(4, 60) * mm }
    :features(_) => Block { ..block, size: (side / 15 / mm).clamp(3, 20) * mm }
    :symbol(_) => Block { ..block, size: (side / 6 / mm).clamp(5, 40) * mm }
    :logo(_) => Block { ..block, size: (side / 3 / mm).clamp(5, 100) * mm }
    else => block
  }
}

// Nothing about the block has changed but its spot, so it's on the same face and the same way up.
spec fn has_only_slid(block: Block, was: Block) -> Bool {
  block == Block { ..was, position: Position { ..was.position, spot: block.position.spot } }
}

// Moves a block up or down its face to where it covers no other on any box, if there's such a
// place.
pub fn in_free_spot(design: Design, take block: Block) -> Block {
  claim has_only_slid(result, block)

  others = design.blocks_on(block.position.face).filter(other => other.id != block.id)
  boxes = design.run.one_of_each_length().map(serial => {
    (serial, others.filter_map(other => frame_of(design, other, serial)))
  })

  for y in List
      .filled_by(21, step => step * whole / 20)
      .sorted_by(y => (y - block.position.spot.y).abs()) {
    var moved = copy block
    moved.position.spot.y = y
    is_free = boxes.all(((serial, taken)) => {
      frame_of(design, moved, serial) is some(frame)
        and not taken.any(other => other.area.grown(mm).overlaps(frame.area))
    })

    if is_free { return moved }
  }

  block
}

// A spot that's nearly on one of a face's center lines goes onto it.
pub fn snapped(spot: Spot) -> Spot {
  Spot {
    x: if (spot.x - middle.x).abs() < 250 { middle.x } else { spot.x },
    y: if (spot.y - middle.y).abs() < 250 { middle.y } else { spot.y },
  }
}

// Moves a block toward a side of its face. It starts from where it's printed on the last box, which
// differs from its spot if it was held back from an edge.
pub fn nudged(design: Design, take block: Block, toward: Side, distance: Int) -> Block {
  claim result.position.up == block.position.up

  // A label on a sleeve's open end is the exception, since it moves to where it's printed.
  claim if design.sizing.style.has(block.position.face.panel()) { has_only_slid(result, block) }

  position = block.position_on(design.sizing.style) else return block
  frame = frame_of(design, block, design.run.last_serial()) else return block
  face = face_frame(design.carton(), position.face)
  from = face.from_sheet(frame.area.center())
  step = if toward is :left | :top { -distance } else { distance }
  moved = face.spot_at(face.to_sheet(point(from.x + step, from.y + step)))
  spot = if toward.is_sideways() {
    Spot { ..position.spot, x: moved.x }
  } else {
    Spot { ..position.spot, y: moved.y }
  }

  Block { ..block, position: Position { ..position, spot } }
}
