// Glues a box together as a person would, from nothing but each piece's cut, crease and glue lines.
// Like folded_sheet, it knows no panels, hinges or cartons.
import ./folded_sheet { FoldedSheet }
import ./geometry/plane { Point, point }
import ./geometry/shape { Shape }
import ./geometry/solid { Cuboid, Direction, Lie, Point3, point3 }
import ./helpers { around, segments }

pub data Lines { cut: Shape, creases: Shape, glue: Shape }

// The place where one end of a piece meets the next piece, and how the card lies there.
data End { at: Point3, lie: Lie, is_tab: Bool }

// A piece that's been moved so that its end `from` is at `to`.
data Glued { sheet: FoldedSheet, from: End, to: End }

pub type GluedBox { pieces: List<Glued>, thickness: Int }

// Each piece's right end is glued to the next one's left end, and the last has to meet the first.
// The card of the first piece that has the point `held` stays where it is.
pub fn GluedBox.new(pieces: [Lines], held: Point, thickness: Int) -> GluedBox {
  var glued = List<Glued>(), free_end: End? = none
  for i, lines in pieces {
    sheet = FoldedSheet(lines.cut, lines.creases, if i == 0 { held } else { on_a_wall(lines) })
    (left, right) = (end_of(lines, sheet, -1, thickness), end_of(lines, sheet, 1, thickness))
    if free_end is some(end) { expect end.is_tab != left.is_tab }
    piece = Glued { sheet, from: left, to: free_end else left }
    free_end = End { ..right, at: piece.move(right.at), lie: piece.turn(right.lie) }
    glued.push(piece)
  }

  expect free_end == End { ..glued[0].to, is_tab: not glued[0].to.is_tab }
  GluedBox { pieces: glued, thickness }
}

// The middle of a piece's left edge, if `way` is -1, or of its right. A point just inside it
// follows.
fn tip(lines: Lines, way: Int) -> (Point, Point) {
  corners = lines.cut.filter_map(step => step.end())
  x = if way < 0 { around(corners).left } else { around(corners).right }
  y = around(corners.filter(at => at.x == x)).center().y
  (point(x, y), point(x - way, y))
}

// How far across the crease of the tab at that end is, if there is one. A tab is told by its glue.
fn tab_crease(lines: Lines, way: Int) -> Int? {
  upright = segments(lines.creases).filter(((from, to)) => from.x == to.x).map(it => it.0.x)
  crease = try upright.max_by(x => way * x)
  if segments(lines.glue).any(it => way * it.0.x > way * crease) { crease } else { none }
}

// A sheet that was held by a tab would take the wall's corners for the tab's.
fn on_a_wall(lines: Lines) -> Point {
  edge = tip(lines, -1).0
  point((tab_crease(lines, -1) else edge.x) + 1, edge.y)
}

// A wall ends at its cut edge, which lies on top of the crease of the next piece's tab.
fn end_of(lines: Lines, sheet: FoldedSheet, way: Int, thickness: Int) -> End {
  ((edge, inside), crease) = (tip(lines, way), tab_crease(lines, way))
  (start, is_tab) = (point(crease else edge.x, edge.y), crease is not none)
  at = sheet.carry(start, inside)
  across = direction(at, sheet.carry(point(start.x + 1, start.y), inside))
  inward = match across {
    :right => Direction.back
    :back => :left
    :left => :front
    else => :right
  }

  lie = Lie { across, down: :down, inward }
  End { at: if is_tab { at.moved(inward, -thickness) } else { at }, lie, is_tab }
}

fn direction(from: Point3, to: Point3) -> Direction {
  Direction.all.first_where(way => from.moved(way, 1) == to) else panic("it isn't one step")
}

fn Glued.move(self, at: Point3) -> Point3 {
  var moved = @to.at
  for (was, now) in [
    (@from.lie.across, @to.lie.across),
    (@from.lie.down, @to.lie.down),
    (@from.lie.inward, @to.lie.inward),
  ] {
    moved = moved.moved(now, at.reach(was) - @from.at.reach(was))
  }

  moved
}

fn Glued.turn(self, lie: Lie) -> Lie {
  Lie { across: @turned(lie.across), down: @turned(lie.down), inward: @turned(lie.inward) }
}

fn Glued.turned(self, way: Direction) -> Direction {
  direction(@to.at, @move(@from.at.moved(way, 1)))
}

// Where a point of a piece ends up, if it's carried by the same card as `beside`.
pub fn GluedBox.carry(self, piece: Int, at: Point, beside: Point) -> Point3 {
  glued = @pieces[piece - 1]
  glued.move(glued.sheet.carry(at, beside))
}

// The space that each slab of card takes, through its whole thickness.
pub fn GluedBox.slabs(self) -> List<Cuboid> {
  @pieces.flat_map(piece => piece.sheet.slabs(@thickness).map(slab => {
    (a, b) = (piece.move(slab.low), piece.move(slab.high))
    Cuboid {
      low: point3(min(a.x, b.x), min(a.y, b.y), min(a.z, b.z)),
      high: point3(max(a.x, b.x), max(a.y, b.y), max(a.z, b.z)),
    }
  }))
}

// The size of the whole box, and of the room that's free inside it. Their x and y run as they do on
// the card that's held.
pub fn GluedBox.measure(self) -> (Point3, Point3) {
  slabs = @slabs()
  (x, y, z) = (
    lengths(slabs, :right, @thickness),
    lengths(slabs, :down, @thickness),
    lengths(slabs, :back, @thickness),
  )

  (point3(x.0, y.0, z.0), point3(x.1, y.1, z.1))
}

fn lengths(slabs: [Cuboid], way: Direction, thickness: Int) -> (Int, Int) {
  spans = slabs.map(slab => (slab.low.reach(way), slab.high.reach(way)))
  var start = spans[0].0, end = spans[0].1
  for (low, high) in spans { (start, end) = (min(start, low), max(end, high)) }

  // Card that lies square to this way takes room from the nearer end.
  var floor = start, ceiling = end
  for (low, high) in spans {
    if high - low != thickness { continue }
    if low + high < start + end { floor = max(floor, high) } else { ceiling = min(ceiling, low) }
  }

  (end - start, ceiling - floor)
}
