// Works out every panel's size from the product, the card and the allowance.
//
// Panels are measured from crease to crease, along the middle of the card. Wherever a flap folds in
// behind a wall, the box grows by one thickness and the flap's crease is set in by one.
import json { Json }
import ./panels { Hinge, Panel, Style }
import ../geometry/plane { Point, Rect, mm, rect }
import ../geometry/solid { Cuboid, Lie, Point3, point3 }

pub const shortest_side = 10 * mm
pub const longest_side = 600 * mm
pub const thinnest_card = 200
pub const thickest_card = 3 * mm
pub const largest_allowance = 20 * mm

pub type ProductLength = Int where shortest_side <= it <= longest_side
pub type Thickness = Int where thinnest_card <= it <= thickest_card and it % 10 == 0
pub type Allowance = Int where 0 <= it <= largest_allowance

// What someone enters about their box.
pub data Sizing {
  style: Style,
  width: ProductLength,
  height: ProductLength,
  depth: ProductLength,
  thickness: Thickness,
  allowance: Allowance,  // The gap on each side of the product.
}

pub Sizing is Json

// The box that's made to a sizing. It's worked out, and never saved.
pub data Carton {
  style: Style,
  width: ProductLength,
  height: ProductLength,
  depth: ProductLength,
  thickness: Thickness,
  allowance: Allowance,
}

pub fn Sizing.carton(self) -> Carton {
  Carton {
    style: @style,
    width: @width,
    height: @height,
    depth: @depth,
    thickness: @thickness,
    allowance: @allowance,
  }
}

// The room that's free inside, with every flap folded in.
pub fn Carton.inside(self) -> Point3 {
  gaps = 2 * @allowance
  point3(@width + gaps, @height + gaps, @depth + gaps)
}

// The size from crease to crease. That takes in half of each outer wall, and all of each flap.
pub fn Carton.creased(self) -> Point3 {
  (room, card) = (@inside(), @thickness)
  match @style {
    :tuck => point3(room.x + 2 * card, room.y + 3 * card, room.z + 3 * card)
    :sleeve => point3(room.x, room.y + card, room.z + 2 * card)
  }
}

pub fn Carton.outside(self) -> Point3 {
  (size, card) = (@creased(), @thickness)
  point3(if @style == :tuck { size.x + card } else { size.x }, size.y + card, size.z + card)
}

// Where the product sits in the folded box.
pub fn Carton.product(self) -> Cuboid {
  (gap, wall) = (@allowance, @thickness / 2)
  wall_and_flap = wall + @thickness
  low = match @style {
    :tuck => point3(wall_and_flap + gap, wall_and_flap + gap, wall_and_flap + gap)
    :sleeve => point3(gap, wall + gap, wall + gap)
  }

  Cuboid { low, high: point3(low.x + @width, low.y + @height, low.z + @depth) }
}

// A panel's place on the flat sheet, and in the folded box. `corner` is where the top left corner
// of `area` ends up.
pub data Slab { area: Rect, corner: Point3, lie: Lie }

// Where a point of the sheet ends up once this slab is folded into place.
pub fn Slab.fold(self, at: Point) -> Point3 {
  @corner.moved(@lie.across, at.x - @area.left).moved(@lie.down, at.y - @area.top)
}

pub fn Carton.slab(self, panel: Panel) -> Slab {
  require @style.has(panel)

  match @style {
    :tuck => @tuck_slab(panel)
    :sleeve => @sleeve_slab(panel)
  }
}

pub fn Carton.area(self, panel: Panel) -> Rect {
  require @style.has(panel)

  @slab(panel).area
}

// The stretch of edge that a panel shares with its parent.
pub fn Carton.crease(self, panel: Panel, hinge: Hinge) -> Rect {
  require @style.hinge(panel) == hinge

  @area(panel).shared_with(@area(hinge.parent))
}

// The rectangle that the whole flat pattern takes.
pub fn Carton.bounds(self) -> Rect {
  claim every panel in @style.panels() { result.joined(@area(panel)) == result }

  var whole = @area(:front)
  panels = @style.panels()
  for panel in panels { whole = whole.joined(@area(panel)) }

  whole
}

const longest_glue_tab = 14 * mm
const longest_tuck = 16 * mm

fn slab(area: Rect, corner: Point3, lie: Lie) -> Slab { Slab { area, corner, lie } }

// The walls run left, front, right and back across the sheet, and the tab is glued inside the left.
fn Carton.tuck_slab(self, panel: Panel) -> Slab {
  (size, card) = (@creased(), @thickness)
  (w, h, d) = (size.x, size.y, size.z)
  (side_height, lid_depth, back_left) = (h - 2 * card, d - card, w + d)
  glue = min(longest_glue_tab, d * 2 / 3)
  (tuck, tuck_width) = (min(longest_tuck, h / 3), w - 3 * card)
  (dust, dust_width) = (min(w / 2 - card, (d + tuck) / 2), d - 4 * card)

  front = Lie { across: :right, down: :down, inward: :back }
  (left, right) = (front.folded_at(:left), front.folded_at(:right))
  back = right.folded_at(:right)
  (top, bottom) = (back.folded_at(:top), front.folded_at(:bottom))

  match panel {
    :front => slab(rect(0, 0, w, h), point3(0, 0, 0), front)
    :left => slab(rect(-d, card, d, side_height), point3(0, card, d), left)
    :right => slab(rect(w, card, d, side_height), point3(w, card, 0), right)
    :back => slab(rect(back_left, 0, w - card, h), point3(w, 0, d), back)
    :top => slab(rect(back_left, -lid_depth, w - card, lid_depth), point3(w, 0, card), top)
    :bottom => slab(rect(0, h, w, lid_depth), point3(0, h, 0), bottom)
    :glue_tab => {
      area = rect(back_left + w - card, 2 * card, glue, h - 4 * card)
      slab(area, point3(card, 2 * card, d), back.folded_at(:right))
    }
    :top_tuck => {
      area = rect(back_left + card, -lid_depth - tuck, tuck_width, tuck)
      slab(area, point3(w - card, tuck, card), top.folded_at(:top))
    }
    :bottom_tuck => {
      area = rect(2 * card, h + lid_depth, tuck_width, tuck)
      slab(area, point3(2 * card, h, lid_depth), bottom.folded_at(:bottom))
    }
    :top_left_dust => {
      area = rect(2 * card - d, card - dust, dust_width, dust)
      slab(area, point3(dust, card, d - 2 * card), left.folded_at(:top))
    }
    :bottom_left_dust => {
      area = rect(2 * card - d, h - card, dust_width, dust)
      slab(area, point3(0, h - card, d - 2 * card), left.folded_at(:bottom))
    }
    :top_right_dust => {
      area = rect(w + 2 * card, card - dust, dust_width, dust)
      slab(area, point3(w - dust, card, 2 * card), right.folded_at(:top))
    }
    :bottom_right_dust => {
      area = rect(w + 2 * card, h - card, dust_width, dust)
      slab(area, point3(w, h - card, 2 * card), right.folded_at(:bottom))
    }
  }
}

// The walls run back, top, front and bottom across the sheet, so the box lies on its side. The tab
// is glued inside the back.
fn Carton.sleeve_slab(self, panel: Panel) -> Slab {
  require Style.sleeve.has(panel)

  (size, card) = (@creased(), @thickness)
  (w, h, d) = (size.x, size.y, size.z)
  front = Lie { across: :down, down: :left, inward: :back }
  (top, bottom) = (front.folded_at(:left), front.folded_at(:right))

  match panel {
    :front => slab(rect(0, 0, h, w), point3(w, 0, 0), front)
    :top => slab(rect(-d, 0, d, w), point3(w, 0, d), top)
    :back => slab(rect(-d - h, 0, h, w), point3(w, h, d), top.folded_at(:left))
    :bottom => slab(rect(h, 0, d - card, w), point3(w, h, 0), bottom)
    else => {
      area = rect(h + d - card, 0, min(longest_glue_tab, h * 2 / 3), w)
      slab(area, point3(w, h, d - card), bottom.folded_at(:right))
    }
  }
}
