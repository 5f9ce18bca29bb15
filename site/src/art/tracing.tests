import ../helpers { covers, sketch }

fn painted(size: Int, color_at: fn(Int, Int) -> [u8; 4]) -> List<u8> {
  var pixels = List<u8>()
  for i in 0..size * size { pixels.extend(color_at(i % size, i / size)) }
  pixels
}

fn is_on_ring(x: Int, y: Int) -> Bool { 100 <= (x - 30) * (x - 30) + (y - 30) * (y - 30) <= 625 }

test "a ring keeps its hole, whatever it's drawn on" {
  schemes: List<([u8; 4], [u8; 4])> = [
    ([0, 0, 0, 255], [255, 255, 255, 255]),
    ([255, 210, 0, 255], [10, 20, 60, 255]),
    ([200, 0, 0, 255], [0, 0, 0, 0]),
    ([255, 255, 255, 255], [0, 0, 0, 0]),
  ]

  for (ink, ground) in schemes {
    logo = trace(60, 60, painted(60, (x, y) => if is_on_ring(x, y) { ink } else { ground }))
    expect [20, 70, 180, 300, 420, 530, 580].map(x => covers(logo, point(x, 300)))
      == [false, true, true, false, true, true, false]
    expect logo.size < 120
  }
}

test "a blank picture and a noisy one are turned down" {
  expect trace(8, 8, painted(8, (_, _) => [255, 255, 255, 255])) fails TraceError.blank
  checks = painted(150, (x, y) => if (x / 3 + y / 3) % 2 == 0 {
    [255, 255, 255, 255]
  } else {
    [0, 0, 0, 255]
  })

  expect trace(150, 150, checks) fails TraceError.too_detailed
}

test "the middle of each square of a pattern is traced as it's painted" (squares: [Bool; 16]) {
  pixels = painted(20, (x, y) => if squares[y / 5 * 4 + x / 5] {
    [0, 0, 0, 255]
  } else {
    [255, 255, 255, 255]
  })

  logo = trace(20, 20, pixels) catch :blank {
    expect squares.all(square => square == squares[0])
    return
  }

  // Either color may be the background, but the other is then traced wherever it is.
  ground = squares[0] != covers(logo, point(20, 20))
  for i, square in squares {
    expect covers(logo, point(i % 4 * 50 + 20, i / 4 * 50 + 20)) == (square != ground)
  }
}

test "a logo that's cropped to its very corner isn't taken for the background" {
  pixels =
    painted(20, (x, y) => if x < 5 or (y < 5 and x < 10) { [0, 0, 0, 255] } else { [0, 0, 0, 0] })
  logo = trace(20, 20, pixels)
  expect covers(logo, point(20, 20)) and not covers(logo, point(150, 150))
}

test "a letter on a clear background that's cropped tight isn't traced as its negative" {
  // This E takes up more of the picture's edge than the background does.
  pixels =
    painted(25, (x, y) => if x < 5 or y / 5 % 2 == 0 { [0, 0, 0, 255] } else { [0, 0, 0, 0] })
  expect sketch(trace(25, 25, pixels), rect(0, 0, 240, 240), 5, 5) == """
    #####
    #....
    #####
    #....
    #####
    """
}

const clear: [u8; 4] = [0, 0, 0, 0]

test "what's clear is never printed, and a logo of one color always is" (
  squares: [Bool; 16],
  color: [u8; 3],
) {
  if squares.all(square => square == squares[0]) { return }
  ink = [color[0], color[1], color[2], 255]
  logo = trace(20, 20, painted(20, (x, y) => if squares[y / 5 * 4 + x / 5] { ink } else { clear }))
  for i, square in squares {
    expect covers(logo, point(i % 4 * 50 + 20, i / 4 * 50 + 20)) == square
  }
}

const white: [u8; 4] = [255, 255, 255, 255]

test "a logo that's made for a dark box keeps the white name beside its red mark" {
  red: [u8; 4] = [230, 60, 20, 255]
  pixels = painted(35, (x, y) => match (x / 5, y / 5) {
    (1, 3) | (4..=6, 3) => white
    (0..=2, 2..=4) => red
    else => clear
  })

  // The white that's inside the mark is a hole in it.
  expect sketch(trace(35, 35, pixels), rect(0, 100, 340, 140), 7, 3) == """
    ###....
    #.#.###
    ###....
    """
}

test "every separate part of a logo is printed, whatever the colors of the others" (
  parts: [[u8; 3]; 4],
) {
  pixels = painted(20, (x, y) => {
    color = parts[y / 10 * 2 + x / 10]
    if x % 10 < 5 and y % 10 < 5 { [color[0], color[1], color[2], 255] } else { clear }
  })

  expect sketch(trace(20, 20, pixels), rect(0, 0, 190, 190), 4, 4) == "#.#.\n....\n#.#.\n...."
}

test "a logo that can be seen through is printed, but a white logo's shadow isn't" {
  shadow: [u8; 4] = [0, 0, 0, 110]
  pairs: List<([u8; 4], [u8; 4])> = [(white, shadow), (shadow, clear), ([255, 255, 255, 90], clear)]
  for (left, middle) in pairs {
    pixels = painted(15, (x, _) => [left, middle, clear][x / 5])
    expect sketch(trace(15, 15, pixels), rect(0, 0, 140, 140), 3, 1) == "#.."
  }
}
