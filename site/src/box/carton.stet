// Works out every panel's size from the product, the card and the allowance.
//
// Panels are measured from crease to crease, along the middle of the card. Wherever a flap folds in
// behind a wall, the box grows by one thickness and the flap's crease is set in by one.
//
// The pieces of a box share one sheet's coordinates, where they lie side by side and apart.
import json { Json }
import ../geometry/plane { Point, Rect, mm, rect }
import ../geometry/solid { Cuboid, Lie, Point3, point3 }
import ./panels { Face, Hinge, Panel, Split, Style }

pub const shortest_side = 10 * mm
pub const longest_side = 600 * mm
pub const thinnest_card = 200
pub const thickest_card = 3 * mm
pub const largest_allowance = 20 * mm

pub type ProductLength = Int where shortest_side <= it <= longest_side
pub type Thickness = Int where thinnest_card <= it <= thickest_card and it % 10 == 0
pub type Allowance = Int where 0 <= it <= largest_allowance

// What someone enters about their box.
pub data Sizing {
  style: Style,
  width: ProductLength,
  height: ProductLength,
  depth: ProductLength,
  thickness: Thickness,
  allowance: Allowance,     // The gap on each side of the product.
  has_notch: Bool = false,  // A sleeve has none, but this is kept for going back to a tuck box.
}

pub Sizing is Json

// The box that's made to a sizing, in some number of pieces. It's worked out, and never saved.
pub data Carton { sizing: Sizing, split: Split }

pub fn Sizing.carton(self, split: Split) -> Carton { Carton { sizing: self, split } }

pub fn Carton.has(self, panel: Panel) -> Bool { @sizing.style.has(panel) and @split.has(panel) }

pub fn Carton.has_face(self, face: Face) -> Bool {
  // The proofs about faces require this, so it mustn't leave any out.
  claim result == (@sizing.style == :tuck or face is not :left | :right)

  @sizing.style.has(face.panel())
}

pub fn Carton.panels(self) -> List<Panel> { Panel.all.filter(panel => @has(panel)) }

pub fn Carton.pieces(self) -> List<Int> { List.filled_by(@split.count, i => i + 1) }

pub fn Carton.piece_of(self, panel: Panel) -> Int {
  @split.piece_with(@sizing.style.wall_of(panel))
}

pub fn Carton.panels_on(self, piece: Int) -> List<Panel> {
  claim every panel: Panel {
    result.has(panel) == (@has(panel) and @piece_of(panel) == piece)
  }

  Panel.all.filter(panel => @has(panel) and @piece_of(panel) == piece)
}

pub fn Carton.tabs_on(self, piece: Int) -> List<Panel> {
  @panels_on(piece).filter(panel => panel.is_tab())
}

// The wall that the rest of a piece hangs from.
pub fn Carton.anchor(self, piece: Int) -> Panel {
  require 1 <= piece <= @split.count
  claim @panels_on(piece).has(result)
  claim never panics

  @panels_on(piece).first_where(panel => @hinge(panel) is none) else panic("a piece has a wall")
}

// The crease that a panel hangs from, unless it's an anchor.
pub fn Carton.hinge(self, panel: Panel) -> Hinge? {
  joint = try @sizing.style.joint(panel)
  if @has(panel) and @piece_of(panel) == @piece_of(joint.parent) { joint } else { none }
}

// The room that's free inside, with every flap folded in.
pub fn Carton.inside(self) -> Point3 {
  gaps = 2 * @sizing.allowance
  point3(@sizing.width + gaps, @sizing.height + gaps, @sizing.depth + gaps)
}

// The size from crease to crease. That takes in half of each outer wall, and all of each flap.
pub fn Carton.creased(self) -> Point3 {
  (room, card) = (@inside(), @sizing.thickness)

  // One piece has a tab inside one wall. More have tabs inside the opposite wall too.
  tabs = if @split == :one { card } else { 2 * card }
  match @sizing.style {
    :tuck => point3(room.x + card + tabs, room.y + 3 * card, room.z + 3 * card)
    :sleeve => point3(room.x, room.y + card, room.z + card + tabs)
  }
}

pub fn Carton.outside(self) -> Point3 {
  (size, card) = (@creased(), @sizing.thickness)
  point3(if @sizing.style == :tuck { size.x + card } else { size.x }, size.y + card, size.z + card)
}

// Where the product sits in the folded box.
pub fn Carton.product(self) -> Cuboid {
  (gap, wall) = (@sizing.allowance, @sizing.thickness / 2)
  wall_and_flap = wall + @sizing.thickness
  sleeve_front = if @split == :one { wall } else { wall_and_flap }
  low = match @sizing.style {
    :tuck => point3(wall_and_flap + gap, wall_and_flap + gap, wall_and_flap + gap)
    :sleeve => point3(gap, wall + gap, sleeve_front + gap)
  }

  Cuboid { low, high: point3(low.x + @sizing.width, low.y + @sizing.height, low.z + @sizing.depth) }
}

// A panel's place on the flat sheet, and in the folded box. `corner` is where the top left corner
// of `area` ends up.
pub data Slab { area: Rect, corner: Point3, lie: Lie }

// Where a point of the sheet ends up once this slab is folded into place.
pub fn Slab.fold(self, at: Point) -> Point3 {
  @corner.moved(@lie.across, at.x - @area.left).moved(@lie.down, at.y - @area.top)
}

pub fn Carton.slab(self, panel: Panel) -> Slab {
  require @has(panel)

  match @sizing.style {
    :tuck => @tuck_slab(panel)
    :sleeve => @sleeve_slab(panel)
  }
}

pub fn Carton.area(self, panel: Panel) -> Rect {
  require @has(panel)

  @slab(panel).area
}

// The stretch of edge that a panel shares with its parent.
pub fn Carton.crease(self, panel: Panel, hinge: Hinge) -> Rect {
  require @hinge(panel) == hinge

  @area(panel).shared_with(@area(hinge.parent))
}

const widest_notch = 20 * mm

// The rectangle round the half circle that's cut out of a panel's top edge, if one is.
pub fn Carton.notch_in(self, panel: Panel) -> Rect? {
  if not (@sizing.has_notch and @sizing.style == :tuck and panel == :front) { return none }
  (wall, radius) = (@area(panel), min(widest_notch, min(@sizing.width, @sizing.height) / 3) / 2)
  rect(wall.center().x - radius, wall.top, 2 * radius, radius)
}

// Whether a point of a panel's area has been cut away for a notch.
pub fn Carton.is_in_notch(self, panel: Panel, at: Point) -> Bool {
  notch = @notch_in(panel) else return false
  (across, down) = (at.x - notch.center().x, at.y - notch.top)
  notch.has(at) and across * across + down * down < notch.height() * notch.height()
}

// The rectangle that the whole flat pattern takes.
pub fn Carton.bounds(self) -> Rect {
  claim every panel in @panels() { result.joined(@area(panel)) == result }

  @rect_round(:front, @panels())
}

// Every panel of every carton is in here, so no sum of their places can overflow.
const any_sheet = rect(-5000 * mm, -5000 * mm, 10_000 * mm, 10_000 * mm)

// The rectangle that one piece takes.
pub fn Carton.bounds_of(self, piece: Int) -> Rect {
  require 1 <= piece <= @split.count
  claim every panel in @panels_on(piece) { result.joined(@area(panel)) == result }
  claim never panics
  claim result.joined(any_sheet) == any_sheet and result.width() >= 0 and result.height() >= 0

  // It's no larger than it has to be.
  claim any panel in @panels_on(piece) { @area(panel).left == result.left }
  claim any panel in @panels_on(piece) { @area(panel).top == result.top }
  claim any panel in @panels_on(piece) { @area(panel).right == result.right }
  claim any panel in @panels_on(piece) { @area(panel).bottom == result.bottom }

  @rect_round(@anchor(piece), @panels_on(piece))
}

// The smallest rectangle that holds a wall and these panels.
fn Carton.rect_round(self, wall: Panel, panels: [Panel]) -> Rect {
  var whole = @area(wall)
  for panel in panels { whole = whole.joined(@area(panel)) }

  whole
}

const longest_glue_tab = 14 * mm
const longest_tuck = 16 * mm
const between_pieces = 12 * mm

fn slab(area: Rect, corner: Point3, lie: Lie) -> Slab { Slab { area, corner, lie } }

// The width of a tab that's glued inside a wall as wide as this. In four pieces there's one at each
// end of that wall, and if they'd touch, they stop one thickness apart.
fn Carton.tab_width(self, wall: Int) -> Int {
  usual = min(longest_glue_tab, wall * 2 / 3)
  if @split == :four and 2 * usual >= wall { (wall - @sizing.thickness) / 2 } else { usual }
}

// What a seam does to a corner: its tab's crease is set in by `inset`, and its walls are `gap`
// apart on the sheet.
data Seam { inset: Int, gap: Int }

// A corner whose tab this carton hasn't is a plain crease.
fn Carton.seam(self, tab: Panel, tab_width: Int) -> Seam {
  if not @split.has(tab) { return Seam { inset: 0, gap: 0 } }
  Seam { inset: @sizing.thickness, gap: tab_width + between_pieces }
}

// What a tuck box's panels are laid out by. The walls run left, front, right and back across the
// sheet, and the front starts at zero.
data TuckPlan {
  size: Point3,  // The box, from crease to crease.
  card: Int,     // The card's thickness.
  tab_width: Int,
  left_x: Int,  // Where each other wall starts on the sheet.
  right_x: Int,
  back_x: Int,
  front_width: Int,  // These are the box's width, less a thickness for each of the wall's tabs.
  back_width: Int,
  front_start: Int,  // How far across the folded box the front's left edge is.
  back_end: Int,     // How far across it the back's right edge is, as seen from the front.
}

fn Carton.tuck_plan(self) -> TuckPlan {
  (size, card) = (@creased(), @sizing.thickness)
  tab_width = @tab_width(size.z)
  front_left = @seam(:front_left_tab, tab_width)
  front_right = @seam(:front_right_tab, tab_width)
  back_right = @seam(:back_right_tab, tab_width)
  front_width = size.x - front_left.inset - front_right.inset
  right_x = front_width + front_right.gap
  TuckPlan {
    size,
    card,
    tab_width,
    left_x: -front_left.gap - size.z,
    right_x,
    back_x: right_x + size.z + back_right.gap,
    front_width,
    back_width: size.x - card - back_right.inset,
    front_start: front_left.inset,
    back_end: size.x - back_right.inset,
  }
}

// How each face of a tuck box lies once it's folded.
const front_lie = Lie { across: :right, down: :down, inward: :back }
const left_lie = front_lie.folded_at(:left)
const right_lie = front_lie.folded_at(:right)
const back_lie = right_lie.folded_at(:right)
const top_lie = back_lie.folded_at(:top)
const bottom_lie = front_lie.folded_at(:bottom)

fn Carton.tuck_slab(self, panel: Panel) -> Slab {
  require Style.tuck.has(panel)

  plan = @tuck_plan()
  match panel {
    :front | :right | :back | :left | :top | :bottom => plan.face(panel)
    :top_tuck | :bottom_tuck => plan.tuck_flap(panel)
    :top_left_dust | :top_right_dust | :bottom_left_dust | :bottom_right_dust =>
      plan.dust_flap(panel)
    else => plan.tab(panel)
  }
}

// A lid stops one thickness short, so that its tuck flap goes in behind the far wall.
fn TuckPlan.lid_depth(self) -> Int { @size.z - @card }

// The left and the right are lower by a thickness at each end, where their dust flaps go under a
// lid.
fn TuckPlan.face(self, face: Panel) -> Slab {
  (side_height, lid) = (@size.y - 2 * @card, @lid_depth())
  match face {
    :front => slab(rect(0, 0, @front_width, @size.y), point3(@front_start, 0, 0), front_lie)
    :left => slab(rect(@left_x, @card, @size.z, side_height), point3(0, @card, @size.z), left_lie)
    :right =>
      slab(rect(@right_x, @card, @size.z, side_height), point3(@size.x, @card, 0), right_lie)
    :back => slab(rect(@back_x, 0, @back_width, @size.y), point3(@back_end, 0, @size.z), back_lie)
    :top => slab(rect(@back_x, -lid, @back_width, lid), point3(@back_end, 0, @card), top_lie)
    :bottom =>
      slab(rect(0, @size.y, @front_width, lid), point3(@front_start, @size.y, 0), bottom_lie)
    else => panic("it isn't a face")
  }
}

// The tabs hang from the front and the back, and are glued inside the left and the right. They stop
// two thicknesses from each end, clear of the dust flaps.
fn TuckPlan.tab(self, tab: Panel) -> Slab {
  (width, height, top) = (@tab_width, @size.y - 4 * @card, 2 * @card)
  match tab {
    :back_left_tab => {
      area = rect(@back_x + @back_width, top, width, height)
      slab(area, point3(@card, top, @size.z), back_lie.folded_at(:right))
    }
    :front_right_tab => {
      area = rect(@front_width, top, width, height)
      slab(area, point3(@size.x - @card, top, 0), front_lie.folded_at(:right))
    }
    :front_left_tab => {
      area = rect(-width, top, width, height)
      slab(area, point3(@card, top, width), front_lie.folded_at(:left))
    }
    :back_right_tab => {
      area = rect(@back_x - width, top, width, height)
      slab(area, point3(@size.x - @card, top, @size.z - width), back_lie.folded_at(:left))
    }
    else => panic("it isn't a tuck box's tab")
  }
}

// How far a tuck flap reaches into the box.
fn TuckPlan.tuck_depth(self) -> Int { min(longest_tuck, @size.y / 3) }

// A tuck flap runs across the folded box from `left` to `right`, clear of the walls and their tabs.
fn TuckPlan.tuck_flap(self, flap: Panel) -> Slab {
  (left, right) = (2 * @card, @front_start + @front_width - @card)
  (depth, lid) = (@tuck_depth(), @lid_depth())
  match flap {
    :top_tuck => {
      area = rect(@back_x + @back_end - right, -lid - depth, right - left, depth)
      slab(area, point3(right, depth, @card), top_lie.folded_at(:top))
    }
    :bottom_tuck => {
      area = rect(left - @front_start, @size.y + lid, right - left, depth)
      slab(area, point3(left, @size.y, lid), bottom_lie.folded_at(:bottom))
    }
    else => panic("it isn't a tuck flap")
  }
}

// A dust flap stops two thicknesses from the front and the back, clear of the tuck flaps. It
// reaches `depth` under its lid, which is never as far as the one that's opposite.
fn TuckPlan.dust_flap(self, flap: Panel) -> Slab {
  (inset, top, bottom) = (2 * @card, @card, @size.y - @card)
  (width, depth) = (@size.z - 2 * inset, min(@size.x / 2 - @card, (@size.z + @tuck_depth()) / 2))
  match flap {
    :top_left_dust => {
      area = rect(@left_x + inset, top - depth, width, depth)
      slab(area, point3(depth, top, @size.z - inset), left_lie.folded_at(:top))
    }
    :bottom_left_dust => {
      area = rect(@left_x + inset, bottom, width, depth)
      slab(area, point3(0, bottom, @size.z - inset), left_lie.folded_at(:bottom))
    }
    :top_right_dust => {
      area = rect(@right_x + inset, top - depth, width, depth)
      slab(area, point3(@size.x - depth, top, inset), right_lie.folded_at(:top))
    }
    :bottom_right_dust => {
      area = rect(@right_x + inset, bottom, width, depth)
      slab(area, point3(@size.x, bottom, inset), right_lie.folded_at(:bottom))
    }
    else => panic("it isn't a dust flap")
  }
}

// The walls run back, top, front and bottom across the sheet, so the box lies on its side. The tabs
// hang from the top and the bottom, and are glued inside the front and the back.
fn Carton.sleeve_slab(self, panel: Panel) -> Slab {
  require Style.sleeve.has(panel)

  (size, card) = (@creased(), @sizing.thickness)
  (w, h, d) = (size.x, size.y, size.z)
  glue = @tab_width(h)
  front_top = @seam(:front_top_tab, glue)
  front_bottom = @seam(:front_bottom_tab, glue)
  back_top = @seam(:back_top_tab, glue)

  // The top and the bottom lose a thickness for each of their tabs. The front starts at zero.
  (top_depth, bottom_depth) = (d - front_top.inset - back_top.inset, d - card - front_bottom.inset)
  (top_x, bottom_x) = (-front_top.gap - top_depth, h + front_bottom.gap)

  front = Lie { across: :down, down: :left, inward: :back }
  (top, bottom) = (front.folded_at(:left), front.folded_at(:right))
  back = top.folded_at(:left)

  match panel {
    :front => slab(rect(0, 0, h, w), point3(w, 0, 0), front)
    :top => slab(rect(top_x, 0, top_depth, w), point3(w, 0, d - back_top.inset), top)
    :back => slab(rect(top_x - back_top.gap - h, 0, h, w), point3(w, h, d), back)
    :bottom => slab(rect(bottom_x, 0, bottom_depth, w), point3(w, h, front_bottom.inset), bottom)
    :back_bottom_tab =>
      slab(rect(bottom_x + bottom_depth, 0, glue, w), point3(w, h, d - card), back)
    :front_top_tab => slab(rect(top_x + top_depth, 0, glue, w), point3(w, 0, card), front)
    :front_bottom_tab => slab(rect(bottom_x - glue, 0, glue, w), point3(w, h - glue, card), front)
    :back_top_tab => slab(rect(top_x - glue, 0, glue, w), point3(w, glue, d - card), back)
    else => panic("a sleeve has no other panel")
  }
}
