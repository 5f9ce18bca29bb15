import colors
import ../box/carton { Sizing }
import ../box/die
import ../design/samples
import ../geometry/plane { Side }
import ../geometry/shape { polygon }
import ../helpers { around, block_on, cut_into, gadget, notched_gadget, sketch }
import ../scanner { scan }
import ./block { BlockSize, Content }
import ./font { Font }
import ./position { Share, Spot, middle }
import ./scheme { black }

fn bar(width: Int, height: Int) -> Drawing {
  Drawing([
    Ink { color: colors.rgb(0, 0, 0), shape: polygon(rect(-7, 9, width, height).corners()) },
  ])
}

fn upright(face: Face, spot: Spot) -> Position { Position { face, spot, up: :top } }

test "the lid hangs from the back, so it's printed upside down" {
  placed = place(gadget(:tuck), upright(:top, Spot { x: 0, y: 0 }), bar(20 * mm, 5 * mm))

  // The lid's far left corner is the sheet's (159, 0), and the margin is 3 mm.
  expect placed.frame == Frame { area: rect(136 * mm, -8 * mm, 20 * mm, 5 * mm), up: :bottom }
  expect placed.inks[0].shape[0] == :move(point(156 * mm, -3 * mm))
}

test "a sleeve lies on its side, and its back is turned the other way from its front" {
  sleeve = gadget(:sleeve)
  expect sleeve.sizing.style.faces().map(face => face_frame(sleeve, face).up)
    == [Side.left, :right, :left, :left]
  expect place(sleeve, upright(:front, middle), bar(20 * mm, 5 * mm)).frame.area
    == rect(43_750, 21 * mm, 5 * mm, 20 * mm)
}

test "a drawing that's too long is shrunk, unless it's turned to where there's room" {
  (carton, long) = (gadget(:tuck), bar(55 * mm, 10 * mm))
  shrunk = place(carton, upright(:right, middle), long)
  expect shrunk.scale == 5000 and shrunk.frame.size() == (27_500, 5 * mm)
  expect place(carton, Position { face: :right, spot: middle, up: :left }, long).scale == 10_000
}

test "a drawing with no ink has no size" {
  expect place(gadget(:tuck), upright(:front, middle), Drawing([])).frame.size() == (0, 0)
}

test "a name that's too long for its face still reads forward" {
  name = Font.bold.write("LF", 100 * mm, point(0, 0))
  placed =
    place(gadget(:tuck), upright(:right, middle), Drawing([Ink { color: black, shape: name }]))

  // The name is 102.9 mm long, and the wall has room for 27.5.
  expect placed.scale == 2672
  expect sketch(placed.inks[0].shape, placed.frame.area, 24, 5) == """
    ####.........###########
    ####.........####.......
    ####.........###########
    ####.........####.......
    ###########..####.......
    """
}

test "any block can be printed on any box" (carton: Carton, block: Block) {
  placed = print_block(carton, samples.blank().scheme, block, "SN-0001") else return
  for panel in carton.panels() {
    if panel.face() is none { expect not placed.frame.area.overlaps(carton.area(panel)) }
  }
}

// Where a block that's at the very top of the front is printed.
fn area_at_the_top(
  carton: Carton,
  x: Share,
  content: Content,
  size: BlockSize,
  up: Side = :top,
) -> Rect {
  block = block_on(:front, content, size, spot: Spot { x, y: 0 }, up: up)
  placed = print_block(carton, samples.blank().scheme, block, "SN-0001")
  placed?.frame.area else panic("it's on a face")
}

test "a block that the notch would cut moves down, and one that's clear of it stays" {
  // This label is 26.4 × 10 mm.
  expect area_at_the_top(gadget(:tuck), 5000, :serial, 2 * mm)
    == rect(18_300, 3 * mm, 26_400, 10 * mm)
  expect area_at_the_top(notched_gadget(), 5000, :serial, 2 * mm)
    == rect(18_300, 13 * mm, 26_400, 10 * mm)

  // On its side it's five times its size across, and there are 15.5 mm on each side of the notch.
  expect [3100, 3110].map(
    size => area_at_the_top(notched_gadget(), 0, :serial, size, up: :left).top
  ) == [3 * mm, 13 * mm]
}

test "a block that's too high to fit below the notch is shrunk, or stays beside it if that's where it was put" {
  // On its side, this name is as long as the front has room for.
  name = Content.name("Air quality monitor")
  [centered, left, right] = [5000, 2900, 7100].map(
    x => area_at_the_top(notched_gadget(), x, name, 12 * mm, up: :left)
  ) else panic("there are three")
  expect centered.top == 13 * mm and (centered.center().x - 31_500).abs() <= 1
  expect 90_480 < centered.bottom <= 90_500
  expect (left.top, left.right, right.top, right.left) == (3 * mm, 18_500, 3 * mm, 44_500)
  expect 90_480 < left.bottom <= 90_500
}

test "no block comes near the cut of a notch, and a label there still scans" (
  drawn: Carton,
  block: Block,
) {
  carton = Sizing { ..drawn.sizing, style: :tuck, has_notch: true }.carton(drawn.split)
  edge = cut_into(die.marking(carton, 1, :cut), carton.area(:front))
  position = Position { ..block.position, face: :front, spot: Spot { ..block.position.spot, y: 0 } }
  for content in [block.content, :serial] {
    placed = print_block(
      carton,
      samples.blank().scheme,
      Block { ..block, content, position },
      "SN-0001",
    ) else panic("it's on a face")
    expect not placed.frame.area.grown(mm).overlaps(around(edge))
    if content is :serial { expect scan(placed.inks, placed.frame) == "SN-0001" }
  }
}
