import ../geometry/plane { point }
import ../helpers { gadget, gadget_sizing }

test "a tuck box allows for its walls and flaps" {
  carton = gadget(:tuck)
  expect carton.inside() == point3(62_000, 92_000, 32_000)

  // Three layers of card lie across its width, and four across its height and depth.
  expect carton.outside() == point3(63_500, 94_000, 34_000)
  expect carton.area(:front) == rect(0, 0, 63_000, 93_500)

  // Across are 33.5 + 63 + 33.5 + 62.5 + 14, and down are 16 + 33 + 93.5 + 33 + 16.
  expect carton.bounds() == rect(-33_500, -49_000, 206_500, 191_500)
}

test "a sleeve has no card at its ends" {
  carton = gadget(:sleeve)
  expect carton.outside() == point3(62_000, 93_000, 33_500)

  // Across are 92.5 + 33 + 92.5 + 32.5 + 14.
  expect carton.bounds() == rect(-125_500, 0, 264_500, 62_000)
}

test "the far corner of the back folds round to the left wall" {
  expect gadget(:tuck).slab(:back).fold(point(159_000, 0)) == point3(500, 0, 33_500)
}

fn faces_by_piece(carton: Carton) -> List<Text> {
  carton.pieces()
    .map(piece => carton.panels_on(piece).filter_map(panel => panel.face()?.name).join(" "))
}

test "the pieces are numbered round the box, and lids stay on their walls" {
  expect faces_by_piece(gadget(:tuck, :two)) == ["front left bottom", "right back top"]
  expect faces_by_piece(gadget(:tuck, :four)) == ["front bottom", "right", "back top", "left"]
  expect faces_by_piece(gadget(:sleeve, :two)) == ["front bottom", "back top"]
  expect faces_by_piece(gadget(:sleeve, :four)) == ["front", "bottom", "back", "top"]
}

test "a box in pieces grows outward by one layer of card" {
  split = each(Split.two, :four)
  expect gadget(:tuck, split).outside() == point3(64_000, 94_000, 34_000)
  expect gadget(:sleeve, split).outside() == point3(62_000, 93_000, 34_000)
}

fn tab_widths(carton: Carton) -> List<Int> {
  carton.panels().filter(panel => panel.is_tab()).map(tab => carton.area(tab).width())
}

test "tabs are narrowed only where two would touch" {
  // The side walls are 3.5 mm wider than the product is deep.
  expect tab_widths(Sizing { ..gadget_sizing(:tuck), depth: 24_510 }.carton(:four)) == [14_000; 4]
  expect tab_widths(Sizing { ..gadget_sizing(:tuck), depth: 24_500 }.carton(:four)) == [13_750; 4]
  expect tab_widths(Sizing { ..gadget_sizing(:tuck), depth: 11_500 }.carton(:two)) == [10_000; 2]
  expect tab_widths(Sizing { ..gadget_sizing(:sleeve), height: 12_500 }.carton(:four)) == [7250; 4]
}
