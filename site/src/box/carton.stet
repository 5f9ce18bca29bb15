// Works out every panel's size from the product, the card and the allowance.
//
// Panels are measured from crease to crease, along the middle of the card. Wherever a flap folds in
// behind a wall, the box grows by one thickness and the flap's crease is set in by one.
//
// The pieces of a box share one sheet's coordinates, where they lie side by side and apart.
import json { Json }
import ../geometry/plane { Point, Rect, mm, rect }
import ../geometry/solid { Cuboid, Lie, Point3, point3 }
import ./panels { Face, Hinge, Panel, Split, Style }

pub const shortest_side = 10 * mm
pub const longest_side = 600 * mm
pub const thinnest_card = 200
pub const thickest_card = 3 * mm
pub const largest_allowance = 20 * mm

pub type ProductLength = Int where shortest_side <= it <= longest_side
pub type Thickness = Int where thinnest_card <= it <= thickest_card and it % 10 == 0
pub type Allowance = Int where 0 <= it <= largest_allowance

// What someone enters about their box.
pub data Sizing {
  style: Style,
  width: ProductLength,
  height: ProductLength,
  depth: ProductLength,
  thickness: Thickness,
  allowance: Allowance,     // The gap on each side of the product.
  has_notch: Bool = false,  // A sleeve has none, but this is kept for going back to a tuck box.
}

pub Sizing is Json

// The box that's made to a sizing, in some number of pieces. It's worked out, and never saved.
pub data Carton { sizing: Sizing, split: Split }

pub fn Sizing.carton(self, split: Split) -> Carton { Carton { sizing: self, split } }

pub fn Carton.has(self, panel: Panel) -> Bool { @sizing.style.has(panel) and @split.has(panel) }

pub fn Carton.has_face(self, face: Face) -> Bool { @sizing.style.has(face.panel()) }

pub fn Carton.panels(self) -> List<Panel> { Panel.all.filter(panel => @has(panel)) }

pub fn Carton.pieces(self) -> List<Int> { List.filled_by(@split.count, i => i + 1) }

pub fn Carton.piece_of(self, panel: Panel) -> Int {
  @split.piece_with(@sizing.style.wall_of(panel))
}

pub fn Carton.panels_on(self, piece: Int) -> List<Panel> {
  claim every panel: Panel {
    result.has(panel) == (@has(panel) and @piece_of(panel) == piece)
  }

  Panel.all.filter(panel => @has(panel) and @piece_of(panel) == piece)
}

pub fn Carton.tabs_on(self, piece: Int) -> List<Panel> {
  @panels_on(piece).filter(panel => panel.is_tab())
}

// The wall that the rest of a piece hangs from.
pub fn Carton.anchor(self, piece: Int) -> Panel {
  require 1 <= piece <= @split.count
  claim @panels_on(piece).has(result)
  claim never panics

  @panels_on(piece).first_where(panel => @hinge(panel) is none) else panic("a piece has a wall")
}

// The crease that a panel hangs from, unless it's an anchor.
pub fn Carton.hinge(self, panel: Panel) -> Hinge? {
  joint = try @sizing.style.joint(panel)
  if @has(panel) and @piece_of(panel) == @piece_of(joint.parent) { joint } else { none }
}

// The room that's free inside, with every flap folded in.
pub fn Carton.inside(self) -> Point3 {
  gaps = 2 * @sizing.allowance
  point3(@sizing.width + gaps, @sizing.height + gaps, @sizing.depth + gaps)
}

// The size from crease to crease. That takes in half of each outer wall, and all of each flap.
pub fn Carton.creased(self) -> Point3 {
  (room, card) = (@inside(), @sizing.thickness)

  // One piece has a tab inside one wall. More have tabs inside the opposite wall too.
  tabs = if @split == :one { card } else { 2 * card }
  match @sizing.style {
    :tuck => point3(room.x + card + tabs, room.y + 3 * card, room.z + 3 * card)
    :sleeve => point3(room.x, room.y + card, room.z + card + tabs)
  }
}

pub fn Carton.outside(self) -> Point3 {
  (size, card) = (@creased(), @sizing.thickness)
  point3(if @sizing.style == :tuck { size.x + card } else { size.x }, size.y + card, size.z + card)
}

// Where the product sits in the folded box.
pub fn Carton.product(self) -> Cuboid {
  (gap, wall) = (@sizing.allowance, @sizing.thickness / 2)
  wall_and_flap = wall + @sizing.thickness
  sleeve_front = if @split == :one { wall } else { wall_and_flap }
  low = match @sizing.style {
    :tuck => point3(wall_and_flap + gap, wall_and_flap + gap, wall_and_flap + gap)
    :sleeve => point3(gap, wall + gap, sleeve_front + gap)
  }

  Cuboid { low, high: point3(low.x + @sizing.width, low.y + @sizing.height, low.z + @sizing.depth) }
}

// A panel's place on the flat sheet, and in the folded box. `corner` is where the top left corner
// of `area` ends up.
pub data Slab { area: Rect, corner: Point3, lie: Lie }

// Where a point of the sheet ends up once this slab is folded into place.
pub fn Slab.fold(self, at: Point) -> Point3 {
  @corner.moved(@lie.across, at.x - @area.left).moved(@lie.down, at.y - @area.top)
}

pub fn Carton.slab(self, panel: Panel) -> Slab {
  require @has(panel)

  match @sizing.style {
    :tuck => @tuck_slab(panel)
    :sleeve => @sleeve_slab(panel)
  }
}

pub fn Carton.area(self, panel: Panel) -> Rect {
  require @has(panel)

  @slab(panel).area
}

// The stretch of edge that a panel shares with its parent.
pub fn Carton.crease(self, panel: Panel, hinge: Hinge) -> Rect {
  require @hinge(panel) == hinge

  @area(panel).shared_with(@area(hinge.parent))
}

const widest_notch = 20 * mm

// The rectangle round the half circle that's cut out of a panel's top edge, if one is.
pub fn Carton.notch_in(self, panel: Panel) -> Rect? {
  if not (@sizing.has_notch and @sizing.style == :tuck and panel == :front) { return none }
  (wall, radius) = (@area(panel), min(widest_notch, min(@sizing.width, @sizing.height) / 3) / 2)
  rect(wall.center().x - radius, wall.top, 2 * radius, radius)
}

// Whether a point of a panel's area has been cut away for a notch.
pub fn Carton.is_in_notch(self, panel: Panel, at: Point) -> Bool {
  notch = @notch_in(panel) else return false
  (across, down) = (at.x - notch.center().x, at.y - notch.top)
  notch.has(at) and across * across + down * down < notch.height() * notch.height()
}

// The rectangle that the whole flat pattern takes.
pub fn Carton.bounds(self) -> Rect {
  claim every panel in @panels() { result.joined(@area(panel)) == result }

  @rect_round(:front, @panels())
}

// Every panel of every carton is in here, so no sum of their places can overflow.
const any_sheet = rect(-5000 * mm, -5000 * mm, 10_000 * mm, 10_000 * mm)

// The rectangle that one piece takes.
pub fn Carton.bounds_of(self, piece: Int) -> Rect {
  require 1 <= piece <= @split.count
  claim every panel in @panels_on(piece) { result.joined(@area(panel)) == result }
  claim never panics
  claim result.joined(any_sheet) == any_sheet and result.width() >= 0 and result.height() >= 0

  // It's no larger than it has to be.
  claim any panel in @panels_on(piece) { @area(panel).left == result.left }
  claim any panel in @panels_on(piece) { @area(panel).top == result.top }
  claim any panel in @panels_on(piece) { @area(panel).right == result.right }
  claim any panel in @panels_on(piece) { @area(panel).bottom == result.bottom }

  @rect_round(@anchor(piece), @panels_on(piece))
}

// The smallest rectangle that holds a wall and these panels.
fn Carton.rect_round(self, wall: Panel, panels: [Panel]) -> Rect {
  var whole = @area(wall)
  for panel in panels { whole = whole.joined(@area(panel)) }

  whole
}

const longest_glue_tab = 14 * mm
const longest_tuck = 16 * mm
const between_pieces = 12 * mm

fn slab(area: Rect, corner: Point3, lie: Lie) -> Slab { Slab { area, corner, lie } }

// The width of a tab that's glued inside a wall as wide as this. In four pieces there's one at each
// end of that wall, and if they'd touch, they stop one thickness apart.
fn Carton.tab_width(self, wall: Int) -> Int {
  usual = min(longest_glue_tab, wall * 2 / 3)
  if @split == :four and 2 * usual >= wall { (wall - @sizing.thickness) / 2 } else { usual }
}

// What a seam does to a corner: how far its tab's crease is set in, and how far its walls are apart
// on the sheet. Both are zero if this carton hasn't that tab.
fn Carton.seam(self, tab: Panel, tab_width: Int) -> (Int, Int) {
  if @split.has(tab) { (@sizing.thickness, tab_width + between_pieces) } else { (0, 0) }
}

// The walls run left, front, right and back across the sheet. The tabs hang from the front and the
// back, and are glued inside the left and the right.
fn Carton.tuck_slab(self, panel: Panel) -> Slab {
  require Style.tuck.has(panel)

  (size, card) = (@creased(), @sizing.thickness)
  (w, h, d) = (size.x, size.y, size.z)
  (glue, tab_height) = (@tab_width(d), h - 4 * card)
  (front_right_inset, front_right_gap) = @seam(:front_right_tab, glue)
  (front_left_inset, front_left_gap) = @seam(:front_left_tab, glue)
  (back_right_inset, back_right_gap) = @seam(:back_right_tab, glue)
  (front_width, back_width) =
    (w - front_right_inset - front_left_inset, w - card - back_right_inset)
  (left_x, right_x) = (-front_left_gap - d, front_width + front_right_gap)
  (back_x, back_end) = (right_x + d + back_right_gap, w - back_right_inset)
  (side_height, lid_depth) = (h - 2 * card, d - card)
  (tuck, tuck_width) = (min(longest_tuck, h / 3), w - 3 * card - front_right_inset)
  (dust, dust_width) = (min(w / 2 - card, (d + tuck) / 2), d - 4 * card)

  front = Lie { across: :right, down: :down, inward: :back }
  (left, right) = (front.folded_at(:left), front.folded_at(:right))
  back = right.folded_at(:right)
  (top, bottom) = (back.folded_at(:top), front.folded_at(:bottom))

  match panel {
    :front => slab(rect(0, 0, front_width, h), point3(front_left_inset, 0, 0), front)
    :left => slab(rect(left_x, card, d, side_height), point3(0, card, d), left)
    :right => slab(rect(right_x, card, d, side_height), point3(w, card, 0), right)
    :back => slab(rect(back_x, 0, back_width, h), point3(back_end, 0, d), back)
    :top => slab(rect(back_x, -lid_depth, back_width, lid_depth), point3(back_end, 0, card), top)
    :bottom => slab(rect(0, h, front_width, lid_depth), point3(front_left_inset, h, 0), bottom)
    :back_left_tab => {
      area = rect(back_x + back_width, 2 * card, glue, tab_height)
      slab(area, point3(card, 2 * card, d), back.folded_at(:right))
    }
    :front_right_tab => {
      area = rect(front_width, 2 * card, glue, tab_height)
      slab(area, point3(w - card, 2 * card, 0), front.folded_at(:right))
    }
    :front_left_tab => {
      area = rect(-glue, 2 * card, glue, tab_height)
      slab(area, point3(card, 2 * card, glue), front.folded_at(:left))
    }
    :back_right_tab => {
      area = rect(back_x - glue, 2 * card, glue, tab_height)
      slab(area, point3(w - card, 2 * card, d - glue), back.folded_at(:left))
    }
    :top_tuck => {
      start = 2 * card + tuck_width
      area = rect(back_x + back_end - start, -lid_depth - tuck, tuck_width, tuck)
      slab(area, point3(start, tuck, card), top.folded_at(:top))
    }
    :bottom_tuck => {
      area = rect(2 * card - front_left_inset, h + lid_depth, tuck_width, tuck)
      slab(area, point3(2 * card, h, lid_depth), bottom.folded_at(:bottom))
    }
    :top_left_dust => {
      area = rect(left_x + 2 * card, card - dust, dust_width, dust)
      slab(area, point3(dust, card, d - 2 * card), left.folded_at(:top))
    }
    :bottom_left_dust => {
      area = rect(left_x + 2 * card, h - card, dust_width, dust)
      slab(area, point3(0, h - card, d - 2 * card), left.folded_at(:bottom))
    }
    :top_right_dust => {
      area = rect(right_x + 2 * card, card - dust, dust_width, dust)
      slab(area, point3(w - dust, card, 2 * card), right.folded_at(:top))
    }
    else => {
      area = rect(right_x + 2 * card, h - card, dust_width, dust)
      slab(area, point3(w, h - card, 2 * card), right.folded_at(:bottom))
    }
  }
}

// The walls run back, top, front and bottom across the sheet, so the box lies on its side. The tabs
// hang from the top and the bottom, and are glued inside the front and the back.
fn Carton.sleeve_slab(self, panel: Panel) -> Slab {
  require Style.sleeve.has(panel)

  (size, card) = (@creased(), @sizing.thickness)
  (w, h, d) = (size.x, size.y, size.z)
  glue = @tab_width(h)
  (front_top_inset, front_top_gap) = @seam(:front_top_tab, glue)
  (front_bottom_inset, front_bottom_gap) = @seam(:front_bottom_tab, glue)
  (back_top_inset, back_top_gap) = @seam(:back_top_tab, glue)
  (top_depth, bottom_depth) = (d - front_top_inset - back_top_inset, d - card - front_bottom_inset)
  (top_x, bottom_x) = (-front_top_gap - top_depth, h + front_bottom_gap)

  front = Lie { across: :down, down: :left, inward: :back }
  (top, bottom) = (front.folded_at(:left), front.folded_at(:right))
  back = top.folded_at(:left)

  match panel {
    :front => slab(rect(0, 0, h, w), point3(w, 0, 0), front)
    :top => slab(rect(top_x, 0, top_depth, w), point3(w, 0, d - back_top_inset), top)
    :back => slab(rect(top_x - back_top_gap - h, 0, h, w), point3(w, h, d), back)
    :bottom => slab(rect(bottom_x, 0, bottom_depth, w), point3(w, h, front_bottom_inset), bottom)
    :front_top_tab => slab(rect(top_x + top_depth, 0, glue, w), point3(w, 0, card), front)
    :front_bottom_tab => slab(rect(bottom_x - glue, 0, glue, w), point3(w, h - glue, card), front)
    :back_top_tab => slab(rect(top_x - glue, 0, glue, w), point3(w, glue, d - card), back)
    else => slab(rect(bottom_x + bottom_depth, 0, glue, w), point3(w, h, d - card), back)
  }
}
