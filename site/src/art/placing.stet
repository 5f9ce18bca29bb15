// Prints a block where it was put: shrunk to fit its face, turned for the sheet and kept out of the
// notch.
import ../box/carton { Carton }
import ../box/panels { Face }
import ../geometry/plane { Point, Rect, mm, point, rect }
import ./block { Block }
import ./drawing { Drawing, Ink, Scale, is_copy_of, scaled }
import ./position { Frame, Position, face_frame }
import ./scheme { Scheme }

// A drawing as it lies on the sheet.
pub data Placed { frame: Frame, scale: Scale, inks: List<Ink> }

// Blocks keep 3 mm from every cut and crease, or less on a face too small for that.
fn margin(area: Rect) -> Int { min(3 * mm, min(area.width(), area.height()) / 6) }

pub fn safe_area(carton: Carton, face: Face) -> Rect {
  require carton.has_face(face)

  area = carton.area(face.panel())
  area.grown(-margin(area))
}

// A face's notch and the margin round it, which blocks keep out of.
pub fn round_the_notch(carton: Carton, face: Face) -> Rect? {
  carton.notch_in(face.panel())?.grown(margin(carton.area(face.panel())))
}

// The part of its face that a drawing is fitted into.
pub type Zone = anywhere | below_notch | beside_notch

// A drawing only goes beside the notch if its spot is on that side, so a centered one stays
// centered.
fn Zone.area(self, face: Rect, cut_out: Rect?, spot: Point) -> Rect {
  safe = face.grown(-margin(face))
  notch = cut_out?.grown(margin(face)) else return safe
  match self {
    :anywhere => safe
    :beside_notch if spot.x <= notch.left => Rect { ..safe, right: notch.left }
    :beside_notch if spot.x >= notch.right => Rect { ..safe, left: notch.right }
    else => Rect { ..safe, top: notch.bottom }
  }
}

// A block as it's printed on the box that has this serial, or none if it's left out. One that's in
// the notch's way moves down, unless it would be larger beside it.
pub fn print_block(carton: Carton, colors: Scheme, block: Block, serial: Str) -> Placed? {
  claim (result is none) == (block.position_on(carton.sizing.style) is none)
  claim if result is some(placed) and block.position_on(carton.sizing.style) is some(position) {
    is_placed_at(carton, position, placed) and any zone: Zone {
      placed == place(
        carton,
        position,
        block.drawing(colors, serial, room(carton, position, zone).size()),
        zone: zone,
      )
    }
  }

  claim if result is some(placed) and round_the_notch(carton, block.position.face) is some(notch) {
    not placed.frame.area.overlaps(notch)
  }

  // Only a block that's in a notch's way gives up any of its face.
  claim if block.position_on(carton.sizing.style) is some(position) {
    usual = place(
      carton,
      position,
      block.drawing(colors, serial, room(carton, position, :anywhere).size()),
    )
    result == usual or round_the_notch(carton, position.face)?.overlaps(usual.frame.area) == true
  }

  position = try block.position_on(carton.sizing.style)
  usual = print_in(carton, colors, block, serial, position, :anywhere)
  notch = round_the_notch(carton, position.face) else return usual
  if not usual.frame.area.overlaps(notch) { return usual }

  below = print_in(carton, colors, block, serial, position, :below_notch)
  beside = print_in(carton, colors, block, serial, position, :beside_notch)
  if beside.scale > below.scale { beside } else { below }
}

fn print_in(
  carton: Carton,
  colors: Scheme,
  block: Block,
  serial: Str,
  position: Position,
  zone: Zone,
) -> Placed {
  require carton.has_face(position.face)

  place(
    carton,
    position,
    block.drawing(colors, serial, room(carton, position, zone).size()),
    zone: zone,
  )
}

// The ink is inside the face's margins, and is turned as far from the face's top as was chosen.
pub spec fn is_placed_at(carton: Carton, position: Position, placed: Placed) -> Bool {
  require carton.has_face(position.face)

  safe = safe_area(carton, position.face)
  placed.frame.up == face_frame(carton, position.face).up.turned(position.up)
    and placed.frame.area.joined(safe) == safe
    and every ink in placed.inks { ink.is_in(placed.frame.area) }
}

// Shrinks a drawing if it has to, turns it for the sheet, and slides it in from the zone's edges.
pub fn place(
  carton: Carton,
  position: Position,
  drawing: Drawing,
  zone: Zone = :anywhere,
) -> Placed {
  require carton.has_face(position.face)
  claim is_placed_at(carton, position, result)
  claim if zone != :anywhere and round_the_notch(carton, position.face) is some(notch) {
    not result.frame.area.overlaps(notch)
  }

  claim is_copy_of(result.inks, drawing.inks, (from, to) => {
    to == result.frame.to_sheet(point(scaled(from.x, result.scale), scaled(from.y, result.scale)))
  })

  given = room(carton, position, zone)
  (width, height) = given.size()
  scale = drawing.scale_to_fit(width, height)
  fitted = drawing.shrunk(scale)
  frame = given.frame_for(fitted.width, fitted.height)
  Placed { frame, scale, inks: frame.carry(fitted) }
}

// A zone on the sheet, turned as its drawing will be, and the point that the drawing is put at.
pub data Room { frame: Frame, spot: Point }

pub fn room(carton: Carton, position: Position, zone: Zone) -> Room {
  require carton.has_face(position.face)

  face = face_frame(carton, position.face)
  spot = face.point_at(position.spot)
  area = zone.area(face.area, carton.notch_in(position.face.panel()), spot)
  Room { frame: Frame { area, up: face.up.turned(position.up) }, spot }
}

// The most that a drawing can take, along its lines and across them.
pub fn Room.size(self) -> (Int, Int) { @frame.size() }

// A frame of this size, as near to the spot as the room lets it be.
fn Room.frame_for(self, width: Int, height: Int) -> Frame {
  (safe, up) = (@frame.area, @frame.up)
  (across, down) = if up.is_sideways() { (height, width) } else { (width, height) }
  left = max(safe.left, min(@spot.x - across / 2, safe.right - across))
  top = max(safe.top, min(@spot.y - down / 2, safe.bottom - down))
  Frame { area: rect(left, top, across, down), up }
}
