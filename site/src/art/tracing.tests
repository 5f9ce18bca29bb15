import crc
import random
import ../geometry/shape { svg_path }
import ../helpers { covers, sketch }
import ./font { Font }

fn painted(size: Int, color_at: fn(Int, Int) -> [u8; 4]) -> List<u8> {
  var pixels = List<u8>()
  for i in 0..size * size { pixels.extend(color_at(i % size, i / size)) }
  pixels
}

fn is_on_ring(x: Int, y: Int) -> Bool { 100 <= (x - 30) * (x - 30) + (y - 30) * (y - 30) <= 625 }

test "a ring keeps its hole, whatever it's drawn on" {
  schemes: List<([u8; 4], [u8; 4])> = [
    ([0, 0, 0, 255], [255, 255, 255, 255]),
    ([255, 210, 0, 255], [10, 20, 60, 255]),
    ([200, 0, 0, 255], [0, 0, 0, 0]),
    ([255, 255, 255, 255], [0, 0, 0, 0]),
  ]

  for (ink, ground) in schemes {
    logo = trace(60, 60, painted(60, (x, y) => if is_on_ring(x, y) { ink } else { ground }))
    expect [20, 70, 180, 300, 420, 530, 580].map(x => covers(logo, point(x, 300)))
      == [false, true, true, false, true, true, false]
    expect logo.size < 120
  }
}

test "a blank picture and a noisy one are turned down" {
  expect trace(8, 8, painted(8, (_, _) => [255, 255, 255, 255])) fails TraceError.blank
  checks = painted(150, (x, y) => if (x / 3 + y / 3) % 2 == 0 {
    [255, 255, 255, 255]
  } else {
    [0, 0, 0, 255]
  })

  expect trace(150, 150, checks) fails TraceError.too_detailed
}

test "the middle of each square of a pattern is traced as it's painted" (squares: [Bool; 16]) {
  pixels = painted(20, (x, y) => if squares[y / 5 * 4 + x / 5] {
    [0, 0, 0, 255]
  } else {
    [255, 255, 255, 255]
  })

  logo = trace(20, 20, pixels) catch :blank {
    expect squares.all(square => square == squares[0])
    return
  }

  // Either color may be the background, but the other is then traced wherever it is.
  ground = squares[0] != covers(logo, point(20, 20))
  for i, square in squares {
    expect covers(logo, point(i % 4 * 50 + 20, i / 4 * 50 + 20)) == (square != ground)
  }
}

test "a logo that's cropped to its very corner isn't taken for the background" {
  pixels =
    painted(20, (x, y) => if x < 5 or (y < 5 and x < 10) { [0, 0, 0, 255] } else { [0, 0, 0, 0] })
  logo = trace(20, 20, pixels)
  expect covers(logo, point(20, 20)) and not covers(logo, point(150, 150))
}

test "a letter on a clear background that's cropped tight isn't traced as its negative" {
  // This E takes up more of the picture's edge than the background does.
  pixels =
    painted(25, (x, y) => if x < 5 or y / 5 % 2 == 0 { [0, 0, 0, 255] } else { [0, 0, 0, 0] })
  expect sketch(trace(25, 25, pixels), rect(0, 0, 240, 240), 5, 5) == """
    #####
    #....
    #####
    #....
    #####
    """
}

const clear: [u8; 4] = [0, 0, 0, 0]

test "what's clear is never printed, and a logo of one color always is" (
  squares: [Bool; 16],
  color: [u8; 3],
) {
  if squares.all(square => square == squares[0]) { return }
  ink = [color[0], color[1], color[2], 255]
  logo = trace(20, 20, painted(20, (x, y) => if squares[y / 5 * 4 + x / 5] { ink } else { clear }))
  for i, square in squares {
    expect covers(logo, point(i % 4 * 50 + 20, i / 4 * 50 + 20)) == square
  }
}

const white: [u8; 4] = [255, 255, 255, 255]

test "a logo that's made for a dark box keeps the white name beside its red mark" {
  red: [u8; 4] = [230, 60, 20, 255]
  pixels = painted(35, (x, y) => match (x / 5, y / 5) {
    (1, 3) | (4..=6, 3) => white
    (0..=2, 2..=4) => red
    else => clear
  })

  // The white that's inside the mark is a hole in it.
  expect sketch(trace(35, 35, pixels), rect(0, 100, 340, 140), 7, 3) == """
    ###....
    #.#.###
    ###....
    """
}

test "every separate part of a logo is printed, whatever the colors of the others" (
  parts: [[u8; 3]; 4],
) {
  pixels = painted(20, (x, y) => {
    color = parts[y / 10 * 2 + x / 10]
    if x % 10 < 5 and y % 10 < 5 { [color[0], color[1], color[2], 255] } else { clear }
  })

  expect sketch(trace(20, 20, pixels), rect(0, 0, 190, 190), 4, 4) == "#.#.\n....\n#.#.\n...."
}

test "a logo that can be seen through is printed, but a white logo's light shadow isn't" {
  shadow: [u8; 4] = [0, 0, 0, 110]
  pairs: List<([u8; 4], [u8; 4])> = [(white, shadow), (shadow, clear), ([255, 255, 255, 90], clear)]
  for (left, middle) in pairs {
    pixels = painted(15, (x, _) => [left, middle, clear][x / 5])
    expect sketch(trace(15, 15, pixels), rect(0, 0, 140, 140), 3, 1) == "#.."
  }
}

test "a white logo is traced as its shadow, once that's more than half opaque anywhere" {
  (opacity, traced) = each<(u8, Str)>((128, "#..."), (129, ".##."))
  row: [[u8; 4]; 4] = [white, [0, 0, 0, opacity], [0, 0, 0, 70], clear]
  logo = trace(20, 20, painted(20, (x, _) => row[x / 5]))
  expect sketch(logo, rect(0, 0, 190, 190), 4, 1) == traced
}

// Four rings that stand apart, each as uneven as a picture that's been scaled.
fn rings(inks: [[u8; 4]; 4], ground: [u8; 4]) -> List<u8> {
  painted(44, (x, y) => {
    (column, row) = (x / 4, y / 4)
    (across, down) = (column % 5, row % 5)
    if across is 0 | 4 or down is 0 | 4 or (across, down) == (2, 2) { return ground }
    ink = inks[row / 5 * 2 + column / 5]
    nudge: u8 = if (x * 7 + y * 3) % 5 == 0 { 1 } else { 0 }
    [ink[0] ^ nudge, ink[1] ^ nudge, ink[2] ^ nudge, ink[3]]
  })
}

// What's printed for one of them, at the middle of each of its squares.
fn ring_in(logo: Logo, i: Int) -> Text {
  sketch(logo, rect(i % 2 * 200 - 5, i / 2 * 200 - 5, 200, 200), 5, 5)
}

const whole_ring = ".....\n.###.\n.#.#.\n.###.\n....."

fn opaque(color: [u8; 3]) -> [u8; 4] { [color[0], color[1], color[2], 255] }

test "each part that stands out from a plain background is printed whole, whatever the others are" (
  colors: [[u8; 3]; 4],
  ground: [u8; 3],
) {
  // The unevenness may take 1 from the limit of 55.
  plain_to_see = List.filled_by(4, i => i).filter(i => {
    [0, 1, 2].any(channel => (Int(colors[i][channel]) - ground[channel]).abs() > 55)
  })

  if plain_to_see.is_empty() { return }
  inks = [opaque(colors[0]), opaque(colors[1]), opaque(colors[2]), opaque(colors[3])]
  logo = trace(44, 44, rings(inks, opaque(ground)))
  for i in plain_to_see { expect ring_in(logo, i) == whole_ring }
}

type VisibleInk = [u8; 4] where it[3] >= 24

test "each part on a clear background is printed whole, whatever its color and its opacity" (
  inks: [VisibleInk; 4],
) {
  logo = trace(44, 44, rings([inks[0], inks[1], inks[2], inks[3]], clear))
  for i in 0..4 { expect ring_in(logo, i) == whole_ring }
}

const black: [u8; 4] = [0, 0, 0, 255]

fn gray(shade: u8) -> [u8; 4] { [shade, shade, shade, 255] }

test "beside a black part, the faintest that's printed is #c8c8c8 on white, or a tenth opaque" {
  (faintest, too_faint, ground) = each<([u8; 4], [u8; 4], [u8; 4])>(
    (gray(0xc8), gray(0xca), white),
    ([0, 0, 0, 24], [0, 0, 0, 23], clear),
  )
  logo = trace(44, 44, rings([black, faintest, too_faint, black], ground))
  expect ring_in(logo, 1) == whole_ring and not ring_in(logo, 2).has('#')
}

// How much of each pixel "Acme" covers, in quarters, in a picture of 150 × 50.
fn acme_cover() -> List<Int> {
  name = helpers.flattened(Font.bold.write("Acme", 2750, point(5000, 3500)))
  List.filled_by(150 * 50, i => {
    corner = point(i % 150 * 100, i / 150 * 100)
    if not rect(5000, 1400, 9000, 2200).has(corner) { return 0 }
    rect(corner.x + 25, corner.y + 25, 50, 50).corners().count(at => covers(name, at))
  })
}

// "Acme" with soft edges, over whatever is behind it.
fn lettered(cover: [Int], ink: [u8; 4], behind: fn(Int, Int) -> [u8; 4]) -> Logo {
  var pixels = List<u8>()
  for i, share in cover {
    under = behind(i % 150, i / 150)
    for channel in 0..4 {
      from = if under == clear and channel < 3 { ink[channel] } else { under[channel] }
      pixels.push(u8((share * ink[channel] + (4 - share) * from) / 4))
    }
  }

  trace(150, 50, pixels)
}

fn disc_and_name(cover: [Int], disc: [u8; 4], name: [u8; 4], ground: [u8; 4]) -> Logo {
  lettered(cover, name, (x, y) => {
    if (x - 25) * (x - 25) + (y - 25) * (y - 25) < 306 { disc } else { ground }
  })
}

// Each pixel that's well inside a letter, or well outside, is printed or bare to match. An outline
// may stray half a pixel when it's simplified.
fn expect_name(logo: Logo, cover: [Int], is_inked: Bool) {
  for y in 14..36 by 3 {
    for x in 48..140 {
      shares = [0, -1, 1, -150, 150].sum(offset => cover[y * 150 + x + offset])
      if shares is 0 | 20 {
        expect covers(logo, point(x * 10, y * 10)) == ((shares > 0) == is_inked)
      }
    }
  }
}

test "a disc and a fainter name are both printed, on any of these backgrounds and in any gray" {
  set_time_limit(120s)
  cover = acme_cover()
  on_plain: List<([u8; 4], [u8; 4], [u8; 4])> = [
    (black, gray(0x99), white),
    (opaque([0xff, 0x66, 0x00]), opaque([0xa7, 0xa9, 0xac]), white),
    (black, opaque([0xa0, 0xd2, 0xeb]), white),
    (white, gray(0x66), black),
    (white, opaque([0x2a, 0x7f, 0x9e]), opaque([0x16, 0x32, 0x4f])),
    (black, gray(0x55), white),
  ]

  for (disc, name, ground) in on_plain + List.filled_by(256, i => (black, gray(u8(i)), clear)) {
    logo = disc_and_name(cover, disc, name, ground)
    expect covers(logo, point(250, 250)) and logo.count(step => step is :close) == 7
    expect_name(logo, cover, is_inked: true)
  }
}

test "pale letters on a badge are left bare" {
  (cover, ground) = (acme_cover(), each(clear, white))
  for name in [white, gray(0xbb)] {
    logo = lettered(cover, name, (x, y) => {
      if rect(42, 6, 102, 38).has(point(x, y)) { opaque([0xee, 0x11, 0x11]) } else { ground }
    })

    expect not covers(logo, point(200, 250)) and logo.count(step => step is :close) == 7
    expect_name(logo, cover, is_inked: false)
  }
}

test "a picture of any one color is blank" (color: [u8; 4]) {
  expect trace(8, 8, painted(8, (_, _) => color)) fails TraceError.blank
}

// Five soft spots of any color and strength, which may run into each other.
fn spotted(seed: Int, ground: [u8; 4]) -> List<u8> {
  var rng = random.new(seed)
  spots = List.filled_by(5, _ => {
    color = [rng.below(256), rng.below(256), rng.below(256), 255]
    (point(rng.below(40), rng.below(40)), color, rng.below(400))
  })

  painted(40, (x, y) => {
    var pixel = ground
    for (center, color, strength) in spots {
      share = (strength - 5 * ((x - center.x).pow(2) + (y - center.y).pow(2))).clamp(0, 255)
      for i in 0..4 {
        pixel[i] = u8((share * color[i] + (255 - share) * pixel[i]) / 255)
      }
    }

    pixel
  })
}

// The sums pin every point of each outline, so they change only if tracing is meant to.
test "soft spots that touch are traced to the same outlines as ever, on any background" {
  sums = [clear, [255, 255, 255, 0], white, gray(0x30)].map(ground => {
    paths = List.filled_by(60, seed => svg_path(trace(40, 40, spotted(seed, ground))))
    crc.crc32(0, paths.join("\n"))
  })

  expect sums == [753351644, 4047155754, 4182341644, 266618078]
}
