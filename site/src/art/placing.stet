// Takes a drawing from where it was put on the folded box to where it's printed on the flat sheet.
import json { Json }
import ../box/carton { Carton }
import ../box/panels { Face }
import ../geometry/plane { Point, Rect, Side, mm, point, rect }
import ./drawing { Drawing, Ink, Scale, is_copy_of, scaled }

pub const whole = 10_000

// A share of a face's width or height, so a layout survives a change of size.
pub type Share = Int where 0 <= it <= whole

// A point of a face, as someone who's looking at that face sees it.
pub data Spot { x: Share, y: Share }

pub const middle = Spot { x: whole / 2, y: whole / 2 }

// `spot` is where the drawing's middle goes, and `up` is the side of the face that its top points
// to.
pub data Position { face: Face, spot: Spot, up: Side }

pub Position is Json

// A rectangle of the sheet, and the side of it that counts as its top.
pub data Frame { area: Rect, up: Side }

// Its width and height, for someone who holds it the right way up.
pub fn Frame.size(self) -> (Int, Int) {
  (width, height) = (@area.width(), @area.height())
  if @up.is_sideways() { (height, width) } else { (width, height) }
}

// Takes a point that's measured from the frame's own top left corner to the sheet.
pub fn Frame.to_sheet(self, at: Point) -> Point {
  match @up {
    :top => point(@area.left + at.x, @area.top + at.y)
    :right => point(@area.right - at.y, @area.top + at.x)
    :bottom => point(@area.right - at.x, @area.bottom - at.y)
    :left => point(@area.left + at.y, @area.bottom - at.x)
  }
}

pub fn Frame.carry(self, drawing: Drawing) -> List<Ink> {
  drawing.inks.map(ink => ink.mapped(at => @to_sheet(at)))
}

pub fn Frame.from_sheet(self, at: Point) -> Point {
  claim @to_sheet(result) == at

  match @up {
    :top => point(at.x - @area.left, at.y - @area.top)
    :right => point(at.y - @area.top, @area.right - at.x)
    :bottom => point(@area.right - at.x, @area.bottom - at.y)
    :left => point(@area.bottom - at.y, at.x - @area.left)
  }
}

pub fn Frame.point_at(self, spot: Spot) -> Point {
  (width, height) = @size()
  @to_sheet(point(width * spot.x / whole, height * spot.y / whole))
}

// The spot that's nearest to a point of the sheet.
pub fn Frame.spot_at(self, at: Point) -> Spot {
  ((width, height), seen) = (@size(), @from_sheet(at))
  Spot { x: (seen.x * whole / width).clamp(0, whole), y: (seen.y * whole / height).clamp(0, whole) }
}

// A face's panel, and which of its sides ends up as the face's top.
pub fn face_frame(carton: Carton, face: Face) -> Frame {
  require carton.style.has(face.panel())

  slab = carton.slab(face.panel())
  Frame { area: slab.area, up: slab.lie.side_toward(face.up) }
}

// Blocks keep 3 mm from every cut and crease, or less on a face too small for that.
fn margin(area: Rect) -> Int { min(3 * mm, min(area.width(), area.height()) / 6) }

pub fn safe_area(carton: Carton, face: Face) -> Rect {
  require carton.style.has(face.panel())

  area = carton.area(face.panel())
  area.grown(-margin(area))
}

// A face's notch and the margin round it, which blocks keep out of.
pub fn round_the_notch(carton: Carton, face: Face) -> Rect? {
  carton.notch_in(face.panel())?.grown(margin(carton.area(face.panel())))
}

// The part of its face that a drawing is fitted into.
pub type Zone = anywhere | below_notch | beside_notch

// A drawing only goes beside the notch if its spot is on that side, so a centered one stays
// centered.
fn zone_area(face: Frame, cut_out: Rect?, spot: Spot, zone: Zone) -> Rect {
  safe = face.area.grown(-margin(face.area))
  notch = cut_out?.grown(margin(face.area)) else return safe
  x = face.point_at(spot).x
  match zone {
    :anywhere => safe
    :beside_notch if x <= notch.left => Rect { ..safe, right: notch.left }
    :beside_notch if x >= notch.right => Rect { ..safe, left: notch.right }
    else => Rect { ..safe, top: notch.bottom }
  }
}

// The most room that a drawing can have, along its lines and across them.
pub fn room(carton: Carton, position: Position, zone: Zone) -> (Int, Int) {
  require carton.style.has(position.face.panel())

  face = face_frame(carton, position.face)
  safe = zone_area(face, carton.notch_in(position.face.panel()), position.spot, zone)
  Frame { area: safe, up: face.up.turned(position.up) }.size()
}

pub data Placed { frame: Frame, scale: Scale, inks: List<Ink> }

// The ink is inside the face's margins, and is turned as far from the face's top as was chosen.
pub spec fn is_placed_at(carton: Carton, position: Position, placed: Placed) -> Bool {
  require carton.style.has(position.face.panel())

  safe = safe_area(carton, position.face)
  placed.frame.up == face_frame(carton, position.face).up.turned(position.up)
    and placed.frame.area.joined(safe) == safe
    and every ink in placed.inks { ink.is_in(placed.frame.area) }
}

// Shrinks a drawing if it has to, turns it for the sheet, and slides it in from the zone's edges.
pub fn place(
  carton: Carton,
  position: Position,
  drawing: Drawing,
  zone: Zone = :anywhere,
) -> Placed {
  require carton.style.has(position.face.panel())
  claim is_placed_at(carton, position, result)
  claim if zone != :anywhere and round_the_notch(carton, position.face) is some(notch) {
    not result.frame.area.overlaps(notch)
  }

  claim is_copy_of(result.inks, drawing.inks, (from, to) => {
    to == result.frame.to_sheet(point(scaled(from.x, result.scale), scaled(from.y, result.scale)))
  })

  face = face_frame(carton, position.face)
  safe = zone_area(face, carton.notch_in(position.face.panel()), position.spot, zone)
  (width, height) = Frame { area: safe, up: face.up.turned(position.up) }.size()
  scale = drawing.scale_to_fit(width, height)
  fitted = drawing.shrunk(scale)
  frame = frame_for(face, safe, position, fitted.width, fitted.height)
  Placed { frame, scale, inks: frame.carry(fitted) }
}

fn frame_for(face: Frame, safe: Rect, position: Position, width: Int, height: Int) -> Frame {
  (up, center) = (face.up.turned(position.up), face.point_at(position.spot))
  (across, down) = if up.is_sideways() { (height, width) } else { (width, height) }
  left = max(safe.left, min(center.x - across / 2, safe.right - across))
  top = max(safe.top, min(center.y - down / 2, safe.bottom - down))
  Frame { area: rect(left, top, across, down), up }
}
