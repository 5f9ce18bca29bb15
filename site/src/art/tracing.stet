// Traces a picture of a logo into an outline of one color, which then prints as sharply as text.
import ../geometry/plane { Point, point, rect }
import ../geometry/shape { Shape, Step, polygon }

// A picture is read with this many pixels along its longer side, and traced to a tenth of a pixel.
pub const picture_size = 600
const steps_a_pixel = 10
pub const logo_size = picture_size * steps_a_pixel

// More corners than this means a photograph, which makes a poor outline and a huge file.
const most_corners = 5000

pub type Logo = Shape
  where it.size <= most_corners
    and it.all(step => step.is_in(rect(-20, -20, logo_size + 40, logo_size + 40)))

pub type TraceError = blank | too_detailed

type Shade = (Int, Int, Int)  // Red, green and blue.

// A pale gray differs from white by this much. A JPEG's ripples usually differ by less.
const pale = 55

// A color or an opacity that's less than this can hardly be seen.
const least_visible = 24

// How much each pixel differs from the background. One that's past its edge is part of the logo.
data Picture { width: Int, height: Int, levels: List<Int>, edges: List<Int> }

// `pixels` has red, green, blue and alpha for each, row by row.
pub fn trace(width: Int, height: Int, pixels: [u8]) -> Logo {
  require 0 < width <= picture_size
    and 0 < height <= picture_size
    and pixels.size == 4 * width * height

  alphas = pixels.chunks(4).list().map(pixel => Int(pixel[3]))
  levels = if alphas.has(0) {
    levels_on_clear(width, pixels, alphas)
  } else {
    shades = flattened(pixels, paper: 255)
    ground = background(width, shades)
    shades.map(shade => difference(shade, ground))
  }

  strongest = levels.max() else 0
  if strongest < least_visible { fail TraceError.blank }
  edges = edges_by_part(width, levels, strongest)
  outlines = Picture { width, height, levels, edges }.outlines()
  shape = outlines
    .map(points => simplified(points))
    .filter(points => points.size >= 3)
    .flat_map(points => polygon(points))
  if shape.is_empty() { fail TraceError.blank }
  Logo.of(shape) else fail TraceError.too_detailed
}

fn edge_for(strongest: Int) -> Int { strongest * 2 / 5 }

// Each part is judged by its own strongest pixel, so that a faint one isn't lost beside a strong
// one. Parts spread from their strongest pixels in turn, as far as their own edges. One that meets
// an earlier part doesn't stand alone, and takes that part's edge. What's less than pale starts no
// part, and is judged by the whole picture.
fn edges_by_part(width: Int, levels: [Int], strongest: Int) -> List<Int> {
  var edges = List<Int?>.filled(levels.size, none), starts = List<Int>()
  for i, level in levels {
    if level >= pale { starts.push(i) }
  }

  starts.sort_by_int(i => -levels[i])
  for start in starts {
    if edges[start] is not none { continue }
    own = edge_for(levels[start])
    var edge = own, part = List<Int>(), waiting: List<Int> = [start]
    while waiting.pop() is some(i) {
      if i < 0 or i >= levels.size or levels[i] <= own { continue }
      if edges[i] is some(met) {
        edge = max(edge, met)
        continue
      }

      edges[i] = own
      part.push(i)
      push_neighbors(edit waiting, width, i)
    }

    for i in part { edges[i] = edge }
  }

  edges.map(edge => edge else edge_for(strongest))
}

// The pixels above and below may be outside the picture.
fn push_neighbors(edit waiting: List<Int>, width: Int, i: Int) {
  waiting.extend([i - width, i + width])
  if i % width > 0 { waiting.push(i - 1) }
  if i % width < width - 1 { waiting.push(i + 1) }
}

// The picture as it looks on paper that's white, at 255, or black, at 0.
fn flattened(pixels: [u8], paper: Int) -> List<Shade> {
  var shades = List<Shade>()
  for pixel in pixels.chunks(4) {
    (alpha, through) = (Int(pixel[3]), paper * (255 - Int(pixel[3])))
    (red, green, blue) = (alpha * pixel[0], alpha * pixel[1], alpha * pixel[2])
    shades.push(((red + through) / 255, (green + through) / 255, (blue + through) / 255))
  }

  shades
}

// A clear picture is seen on white, so white that's on a darker color is a hole in it. But a part
// that's pale all over, such as a white letter, is seen on black. Each part that can be seen at all
// is made as strong as the rest.
fn levels_on_clear(width: Int, pixels: [u8], alphas: [Int]) -> List<Int> {
  var levels = flattened(pixels, paper: 255).map(shade => difference(shade, (255, 255, 255)))
  on_black = flattened(pixels, paper: 0).map(shade => difference(shade, (0, 0, 0)))
  darkest = levels.max() else 0
  for part in separate_parts(width, alphas) {
    if part.all(i => alphas[i] < least_visible) { continue }

    // A shadow can be seen through, so it doesn't make a part dark.
    is_dark = part.any(i => alphas[i] > 128 and levels[i] > max(pale, edge_for(darkest)))
    if not is_dark and part.any(i => on_black[i] > levels[i]) {
      for i in part { levels[i] = on_black[i] }
    }

    strongest = part.map(i => levels[i]).max() else panic("a part has a pixel")
    for i in part { levels[i] = levels[i] * 255 / strongest }
  }

  levels
}

// The pixels of each part of the picture that has clear ones all round it. Scaling a picture leaves
// a faint haze between its parts, which doesn't join them.
fn separate_parts(width: Int, alphas: [Int]) -> List<List<Int>> {
  var parts = List<List<Int>>(), is_left = alphas.map(alpha => alpha > 16)
  for start in 0..alphas.size {
    if not is_left[start] { continue }
    var part = List<Int>(), waiting: List<Int> = [start]
    while waiting.pop() is some(i) {
      if i < 0 or i >= alphas.size or not is_left[i] { continue }
      is_left[i] = false
      part.push(i)
      push_neighbors(edit waiting, width, i)
    }

    parts.push(part)
  }

  parts
}

// If nothing is clear, the background is the most common color round the edge, since a logo may
// touch the edge too.
fn background(width: Int, shades: [Shade]) -> Shade {
  var counts = Map<Shade, Int>()
  for i, shade in shades {
    is_on_edge = i < width or i >= shades.size - width or i % width == 0 or i % width == width - 1
    if is_on_edge { counts.get_or_insert(shade, 0) += 1 }
  }

  counts.keys().max_by(shade => counts[shade]) else panic("a picture has an edge")
}

fn difference(a: Shade, b: Shade) -> Int {
  max((a.0 - b.0).abs(), max((a.1 - b.1).abs(), (a.2 - b.2).abs()))
}

fn Picture.level(self, at: Point) -> Int {
  if 0 <= at.x < @width and 0 <= at.y < @height { @levels[at.y * @width + at.x] } else { 0 }
}

fn Picture.edge(self, at: Point) -> Int { @edges[at.y * @width + at.x] }

// Outside the picture there's no edge to look up, and the level is 0.
fn Picture.is_inked(self, at: Point) -> Bool { @level(at) > 0 and @level(at) > @edge(at) }

// This is marching squares. An outline passes between each inked pixel and a bare one beside it,
// and `next` leads from each such pair to the following one. Holes come out the other way round.
fn Picture.outlines(self) -> List<List<Point>> {
  var next = Map<(Point, Point), (Point, Point)>()
  for y in -1..@height {
    for x in -1..@width { @link_square(x, y, edit next) }
  }

  var found = List<List<Point>>()
  for start in next.keys() {
    var points = List<Point>(), pair = start
    while next.swap_remove(pair) is some(following) {
      points.push(@crossing(pair.0, pair.1))
      pair = following
    }

    if not points.is_empty() { found.push(points) }
  }

  found
}

// Going clockwise round four pixels, each step out of the ink is joined to the next step into it.
fn Picture.link_square(self, x: Int, y: Int, edit next: Map<(Point, Point), (Point, Point)>) {
  corners = [point(x, y), point(x + 1, y), point(x + 1, y + 1), point(x, y + 1)]
  for i in 0..4 {
    if not @is_inked(corners[i]) or @is_inked(corners[(i + 1) % 4]) { continue }
    var entry = i + 2
    while not @is_inked(corners[entry % 4]) { entry += 1 }
    next[(corners[i], corners[(i + 1) % 4])] = (corners[entry % 4], corners[(entry - 1) % 4])
  }
}

// A soft pixel moves the outline part of the way, which is what keeps a curve smooth.
fn Picture.crossing(self, inked: Point, bare: Point) -> Point {
  way = steps_a_pixel * (@level(inked) - @edge(inked)) / (@level(inked) - @level(bare))
  point(
    inked.x * steps_a_pixel + (bare.x - inked.x) * way,
    inked.y * steps_a_pixel + (bare.y - inked.y) * way,
  )
}

// Leaves out the points that are within half a pixel of a line between the others.
fn simplified(points: [Point]) -> List<Point> {
  var kept = List<Point>()
  var spans: List<(Int, Int)> = [(points.size / 2, points.size), (0, points.size / 2)]
  while spans.pop() is some((from, to)) {
    var furthest: Int? = none, most = F64(steps_a_pixel) / 2.0
    for i in from + 1..to {
      distance = distance_from_line(points[i], points[from], points[to % points.size])
      if distance > most { (furthest, most) = (i, distance) }
    }

    if furthest is some(i) { spans.extend([(i, to), (from, i)]) } else { kept.push(points[from]) }
  }

  kept
}

fn distance_from_line(at: Point, from: Point, to: Point) -> F64 {
  (dx, dy) = (to.x - from.x, to.y - from.y)
  F64((dx * (at.y - from.y) - dy * (at.x - from.x)).abs()) / max(F64(dx).hypot(F64(dy)), 1.0)
}
