// Folds a sheet as a person would, from nothing but its cut and crease lines. It knows no panels,
// hinges or cartons, so it shares none of their mistakes.
import ./geometry/plane { Point, point }
import ./geometry/shape { Step, polygon }
import ./geometry/solid { Cuboid, Point3, point3 }
import ./helpers { around, covers, segments }

// `part` is all the card beyond a crease, and `outward` is a step across the crease onto it.
data Fold { at: Point, outward: Point, part: List<Point> }

// The card that has the point `held` stays where it is, with its print toward negative z.
pub type FoldedSheet { corners: List<Point>, folds: List<Fold> }

pub fn FoldedSheet.new(cut: [Step], creases: [Step], held: Point) -> FoldedSheet {
  corners = cut.filter_map(step => step.end())
  folds = segments(creases).map(((from, to)) => {
    expect (from.x == to.x) != (from.y == to.y)
    ends = [from, to].map(end => corners.find(end) else panic("a crease doesn't end on the cut"))
    (first, last) = (min(ends[0], ends[1]), max(ends[0], ends[1]))
    between: List<Point> = corners[first..last + 1]
    part = if covers(polygon(between), held) {
      corners[last..] + corners[..first + 1]
    } else {
      between
    }

    middle = point((from.x + to.x) / 2, (from.y + to.y) / 2)
    across = if from.x == to.x { point(1, 0) } else { point(0, 1) }
    is_ahead = covers(polygon(part), point(middle.x + across.x, middle.y + across.y))
    Fold { at: from, outward: if is_ahead { across } else { point(-across.x, -across.y) }, part }
  })

  // The outermost flaps are folded first, and are then carried round by their parents.
  FoldedSheet { corners, folds: folds.sorted_by(fold => fold.part.size) }
}

// Where a point of the sheet ends up, if it's carried by the same card as `beside`.
pub fn FoldedSheet.carry(self, at: Point, beside: Point) -> Point3 {
  var spot = point3(at.x, at.y, 0)
  for fold in @folds {
    if not covers(polygon(fold.part), beside) { continue }
    (x, y) = (fold.outward.x, fold.outward.y)
    past = (spot.x - fold.at.x) * x + (spot.y - fold.at.y) * y
    spot = point3(spot.x - (past + spot.z) * x, spot.y - (past + spot.z) * y, past)
  }

  spot
}

// The space that each slab of card takes, through its whole thickness.
pub fn FoldedSheet.slabs(self, thickness: Int) -> List<Cuboid> {
  (@folds.map(fold => fold.part) + [@corners]).map(part => {
    inner = @folds.filter(fold => fold.part.size < part.size and fold.part.all(at => part.has(at)))
    own = part.filter(at => not inner.any(fold => is_beyond(fold, at) and fold.part.has(at)))
    area = around(own)
    ends = [area.corners()[0], area.corners()[2]].map(at => @carry(at, area.center()))
    (x, y, z) = (
      span(ends[0].x, ends[1].x, thickness),
      span(ends[0].y, ends[1].y, thickness),
      span(ends[0].z, ends[1].z, thickness),
    )
    Cuboid { low: point3(x.0, y.0, z.0), high: point3(x.1, y.1, z.1) }
  })
}

fn is_beyond(fold: Fold, at: Point) -> Bool {
  (at.x - fold.at.x) * fold.outward.x + (at.y - fold.at.y) * fold.outward.y > 0
}

fn span(from: Int, to: Int, thickness: Int) -> (Int, Int) {
  if from == to {
    (from - thickness / 2, to + thickness / 2)
  } else {
    (min(from, to), max(from, to))
  }
}
