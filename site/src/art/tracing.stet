// Traces a picture of a logo into an outline of one color, which then prints as sharply as text.
//
// Each pixel gets a level, which is how much it differs from the background, and a threshold, which
// depends on the part of the logo that it's in. The outline goes round the pixels whose level is
// above their threshold.
import ../geometry/plane { Point, point, rect }
import ../geometry/shape { Shape, polygon }

// A picture is read with this many pixels along its longer side, and traced to a tenth of a pixel.
pub const picture_size = 600
const steps_a_pixel = 10
pub const logo_size = picture_size * steps_a_pixel

// More corners than this means a photograph, which makes a poor outline and a huge file.
const most_corners = 5000

pub type Logo = Shape
  where it.size <= most_corners
    and it.all(step => step.is_in(rect(-20, -20, logo_size + 40, logo_size + 40)))

pub type TraceError = blank | too_detailed

type Shade = (Int, Int, Int)  // Red, green and blue.

// A picture is blank unless some pixel has this level. Levels and opacities run from 0 to 255.
const least_visible_level = 24

// A part needs a pixel with this level to be judged by itself. A pale gray differs from white by
// this much, and a JPEG's ripples usually differ by less.
const least_part_level = 55

// A threshold is this share of the strongest level that it goes by.
const threshold_percent = 40

// Scaling a clear picture leaves a haze of up to this opacity between its parts.
const haze_opacity = 16

// A part of a clear picture can hardly be seen unless some pixel has this opacity.
const least_visible_opacity = 24

// What's no more opaque than this is taken for a shadow.
const shadow_opacity = 128

// What differs from white by no more than this is pale, whatever else is in the picture.
const pale_level = 55

data Picture { width: Int, height: Int, levels: List<Int>, thresholds: List<Int> }

// `pixels` has red, green, blue and alpha for each, row by row.
pub fn trace(width: Int, height: Int, pixels: [u8]) -> Logo {
  require 0 < width <= picture_size
    and 0 < height <= picture_size
    and pixels.size == 4 * width * height

  alphas = List.filled_by(width * height, i => Int(pixels[4 * i + 3]))
  levels = if alphas.has(0) {
    levels_on_clear(width, pixels, alphas)
  } else {
    levels_on_plain(width, pixels)
  }

  strongest = levels.max() else 0
  if strongest < least_visible_level { fail TraceError.blank }
  thresholds = thresholds_by_part(width, levels, strongest)
  outlines = Picture { width, height, levels, thresholds }.outlines()
  shape = outlines
    .map(points => simplified(points))
    .filter(points => points.size >= 3)
    .flat_map(points => polygon(points))
  if shape.is_empty() { fail TraceError.blank }
  Logo.of(shape) else fail TraceError.too_detailed
}

// A part is some pixels that are joined up, and whose values are all above its floor. This finds
// the one that has `start`, and records its floor for each of them in `floors`. It stops at any
// part that's there already, and then records that one's floor if it's higher.
fn find_part(
  start: Int,
  floor: Int,
  width: Int,
  values: [Int],
  edit floors: List<Int?>,
) -> List<Int> {
  var pixels = List<Int>(), highest = floor, waiting: List<Int> = [start]
  while waiting.pop() is some(i) {
    if i < 0 or i >= values.size or values[i] <= floor { continue }
    if floors[i] is some(met) {
      highest = max(highest, met)
      continue
    }

    floors[i] = floor
    pixels.push(i)
    waiting.extend([i - width, i + width])
    if i % width > 0 { waiting.push(i - 1) }
    if i % width < width - 1 { waiting.push(i + 1) }
  }

  if highest > floor {
    for i in pixels { floors[i] = highest }
  }

  pixels
}

// If nothing is clear, the background is the most common color round the border, since a logo may
// touch the border too.
fn levels_on_plain(width: Int, pixels: [u8]) -> List<Int> {
  shades = flattened(pixels, paper: 255)
  var counts = Map<Shade, Int>()
  for i, shade in shades {
    is_on_border = i < width or i >= shades.size - width or i % width == 0 or i % width == width - 1
    if is_on_border { counts.get_or_insert(shade, 0) += 1 }
  }

  background = counts.keys().max_by(shade => counts[shade]) else panic("a picture has a border")
  shades.map(shade => difference(shade, background))
}

// A clear picture is seen on white, so white that's on a darker color is a hole in it. But a part
// that's pale all over, such as a white letter, is seen on black. Each part that can be seen at all
// is made as strong as the rest.
fn levels_on_clear(width: Int, pixels: [u8], alphas: [Int]) -> List<Int> {
  var levels = flattened(pixels, paper: 255).map(shade => difference(shade, (255, 255, 255)))
  on_black = flattened(pixels, paper: 0).map(shade => difference(shade, (0, 0, 0)))
  pale_up_to = max(pale_level, threshold_for(levels.max() else 0))
  var floors = List<Int?>.filled(alphas.size, none)
  for start, alpha in alphas {
    if alpha <= haze_opacity or floors[start] is not none { continue }
    part = find_part(start, haze_opacity, width, alphas, edit floors)
    if part.all(i => alphas[i] < least_visible_opacity) { continue }

    // A light shadow doesn't make a part dark, but a heavier one does, and so may the pixels where
    // a shadow blends into a white logo's edge. That logo is then traced as its shadow.
    is_dark = part.any(i => alphas[i] > shadow_opacity and levels[i] > pale_up_to)
    if not is_dark and part.any(i => on_black[i] > levels[i]) {
      for i in part { levels[i] = on_black[i] }
    }

    strongest = part.map(i => levels[i]).max() else panic("a part has a pixel")
    for i in part { levels[i] = levels[i] * 255 / strongest }
  }

  levels
}

// The picture as it looks on paper that's white, at 255, or black, at 0.
fn flattened(pixels: [u8], paper: Int) -> List<Shade> {
  var shades = List<Shade>()
  for pixel in pixels.chunks(4) {
    (alpha, through) = (Int(pixel[3]), paper * (255 - Int(pixel[3])))
    (red, green, blue) = (alpha * pixel[0], alpha * pixel[1], alpha * pixel[2])
    shades.push(((red + through) / 255, (green + through) / 255, (blue + through) / 255))
  }

  shades
}

fn difference(a: Shade, b: Shade) -> Int {
  max((a.0 - b.0).abs(), max((a.1 - b.1).abs(), (a.2 - b.2).abs()))
}

fn threshold_for(strongest: Int) -> Int { strongest * threshold_percent / 100 }

// Each part's threshold goes by its own strongest pixel, so that a faint one isn't lost beside a
// strong one. The strongest are found first, so one that doesn't stand alone takes the threshold of
// the one that it touches. What's in no part goes by the whole picture.
fn thresholds_by_part(width: Int, levels: [Int], strongest: Int) -> List<Int> {
  var floors = List<Int?>.filled(levels.size, none), starts = List<Int>()
  for i, level in levels {
    if level >= least_part_level { starts.push(i) }
  }

  starts.sort_by_int(i => -levels[i])
  for start in starts {
    if floors[start] is not none { continue }
    _ = find_part(start, threshold_for(levels[start]), width, levels, edit floors)
  }

  floors.map(floor => floor else threshold_for(strongest))
}

fn Picture.level(self, at: Point) -> Int {
  if 0 <= at.x < @width and 0 <= at.y < @height { @levels[at.y * @width + at.x] } else { 0 }
}

fn Picture.threshold(self, at: Point) -> Int { @thresholds[at.y * @width + at.x] }

// Outside the picture there's no threshold to look up, and the level is 0.
fn Picture.is_inked(self, at: Point) -> Bool { @level(at) > 0 and @level(at) > @threshold(at) }

// This is marching squares. An outline passes between each inked pixel and a bare one beside it,
// and `next` leads from each such pair to the following one. Holes come out the other way round.
fn Picture.outlines(self) -> List<List<Point>> {
  var next = Map<(Point, Point), (Point, Point)>()
  for y in -1..@height {
    for x in -1..@width { @link_square(x, y, edit next) }
  }

  var found = List<List<Point>>()
  for start in next.keys() {
    var points = List<Point>(), pair = start
    while next.swap_remove(pair) is some(following) {
      points.push(@crossing(pair.0, pair.1))
      pair = following
    }

    if not points.is_empty() { found.push(points) }
  }

  found
}

// Going clockwise round four pixels, each step out of the ink is joined to the next step into it.
fn Picture.link_square(self, x: Int, y: Int, edit next: Map<(Point, Point), (Point, Point)>) {
  corners = [point(x, y), point(x + 1, y), point(x + 1, y + 1), point(x, y + 1)]
  for i in 0..4 {
    if not @is_inked(corners[i]) or @is_inked(corners[(i + 1) % 4]) { continue }
    var entry = i + 2
    while not @is_inked(corners[entry % 4]) { entry += 1 }
    next[(corners[i], corners[(i + 1) % 4])] = (corners[entry % 4], corners[(entry - 1) % 4])
  }
}

// A soft pixel moves the outline part of the way, which is what keeps a curve smooth.
fn Picture.crossing(self, inked: Point, bare: Point) -> Point {
  way = steps_a_pixel * (@level(inked) - @threshold(inked)) / (@level(inked) - @level(bare))
  point(
    inked.x * steps_a_pixel + (bare.x - inked.x) * way,
    inked.y * steps_a_pixel + (bare.y - inked.y) * way,
  )
}

// Leaves out the points that are within half a pixel of a line between the others.
fn simplified(points: [Point]) -> List<Point> {
  var kept = List<Point>()
  var spans: List<(Int, Int)> = [(points.size / 2, points.size), (0, points.size / 2)]
  while spans.pop() is some((from, to)) {
    var furthest: Int? = none, most = F64(steps_a_pixel) / 2.0
    for i in from + 1..to {
      distance = distance_from_line(points[i], points[from], points[to % points.size])
      if distance > most { (furthest, most) = (i, distance) }
    }

    if furthest is some(i) { spans.extend([(i, to), (from, i)]) } else { kept.push(points[from]) }
  }

  kept
}

fn distance_from_line(at: Point, from: Point, to: Point) -> F64 {
  (dx, dy) = (to.x - from.x, to.y - from.y)
  F64((dx * (at.y - from.y) - dy * (at.x - from.x)).abs()) / max(F64(dx).hypot(F64(dy)), 1.0)
}
