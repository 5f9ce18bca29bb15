import ../geometry/plane { point }
import ../helpers { gadget }

test "a tuck box allows for its walls and flaps" {
  carton = gadget(:tuck)
  expect carton.inside() == point3(62_000, 92_000, 32_000)

  // Three layers of card lie across its width, and four across its height and depth.
  expect carton.outside() == point3(63_500, 94_000, 34_000)
  expect carton.area(:front) == rect(0, 0, 63_000, 93_500)

  // Across are 33.5 + 63 + 33.5 + 62.5 + 14, and down are 16 + 33 + 93.5 + 33 + 16.
  expect carton.bounds() == rect(-33_500, -49_000, 206_500, 191_500)
}

test "a sleeve has no card at its ends" {
  carton = gadget(:sleeve)
  expect carton.outside() == point3(62_000, 93_000, 33_500)

  // Across are 92.5 + 33 + 92.5 + 32.5 + 14.
  expect carton.bounds() == rect(-125_500, 0, 264_500, 62_000)
}

test "the far corner of the back folds round to the left wall" {
  expect gadget(:tuck).slab(:back).fold(point(159_000, 0)) == point3(500, 0, 33_500)
}
