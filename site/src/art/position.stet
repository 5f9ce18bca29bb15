// Where something is put on the folded box, and where that is on the flat sheet.
import json { Json }
import ../box/carton { Carton }
import ../box/panels { Face }
import ../geometry/plane { Point, Rect, Side, point }
import ./drawing { Drawing, Ink }

pub const whole = 10_000

// A share of a face's width or height, so a layout survives a change of size.
pub type Share = Int where 0 <= it <= whole

// A point of a face, as someone who's looking at that face sees it.
pub data Spot { x: Share, y: Share }

pub const middle = Spot { x: whole / 2, y: whole / 2 }

// `spot` is where the drawing's middle goes, and `up` is the side of the face that its top points
// to.
pub data Position { face: Face, spot: Spot, up: Side }

pub Position is Json

// A rectangle of the sheet, and the side of it that counts as its top.
pub data Frame { area: Rect, up: Side }

// Its width and height, for someone who holds it the right way up.
pub fn Frame.size(self) -> (Int, Int) {
  (width, height) = (@area.width(), @area.height())
  if @up.is_sideways() { (height, width) } else { (width, height) }
}

// Takes a point that's measured from the frame's own top left corner to the sheet.
pub fn Frame.to_sheet(self, at: Point) -> Point {
  match @up {
    :top => point(@area.left + at.x, @area.top + at.y)
    :right => point(@area.right - at.y, @area.top + at.x)
    :bottom => point(@area.right - at.x, @area.bottom - at.y)
    :left => point(@area.left + at.y, @area.bottom - at.x)
  }
}

pub fn Frame.carry(self, drawing: Drawing) -> List<Ink> {
  drawing.inks.map(ink => ink.mapped(at => @to_sheet(at)))
}

pub fn Frame.from_sheet(self, at: Point) -> Point {
  claim @to_sheet(result) == at

  match @up {
    :top => point(at.x - @area.left, at.y - @area.top)
    :right => point(at.y - @area.top, @area.right - at.x)
    :bottom => point(@area.right - at.x, @area.bottom - at.y)
    :left => point(@area.bottom - at.y, at.x - @area.left)
  }
}

pub fn Frame.point_at(self, spot: Spot) -> Point {
  (width, height) = @size()
  @to_sheet(point(width * spot.x / whole, height * spot.y / whole))
}

// The spot that's nearest to a point of the sheet.
pub fn Frame.spot_at(self, at: Point) -> Spot {
  ((width, height), seen) = (@size(), @from_sheet(at))
  Spot { x: (seen.x * whole / width).clamp(0, whole), y: (seen.y * whole / height).clamp(0, whole) }
}

// A face's panel, and which of its sides ends up as the face's top.
pub fn face_frame(carton: Carton, face: Face) -> Frame {
  require carton.has_face(face)

  slab = carton.slab(face.panel())
  Frame { area: slab.area, up: slab.lie.side_toward(face.up) }
}
