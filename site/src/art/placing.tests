import colors
import ../geometry/shape { polygon }
import ../helpers { gadget, sketch }
import ./font { Font }
import ./scheme { black }

fn bar(width: Int, height: Int) -> Drawing {
  Drawing([
    Ink { color: colors.rgb(0, 0, 0), shape: polygon(rect(-7, 9, width, height).corners()) },
  ])
}

fn upright(face: Face, spot: Spot) -> Position { Position { face, spot, up: :top } }

test "the lid hangs from the back, so it's printed upside down" {
  placed = place(gadget(:tuck), upright(:top, Spot { x: 0, y: 0 }), bar(20 * mm, 5 * mm))

  // The lid's far left corner is the sheet's (159, 0), and the margin is 3 mm.
  expect placed.frame == Frame { area: rect(136 * mm, -8 * mm, 20 * mm, 5 * mm), up: :bottom }
  expect placed.inks[0].shape[0] == :move(point(156 * mm, -3 * mm))
}

test "a sleeve lies on its side, and its back is turned the other way from its front" {
  sleeve = gadget(:sleeve)
  expect sleeve.style.faces().map(face => face_frame(sleeve, face).up)
    == [Side.left, :right, :left, :left]
  expect place(sleeve, upright(:front, middle), bar(20 * mm, 5 * mm)).frame.area
    == rect(43_750, 21 * mm, 5 * mm, 20 * mm)
}

test "a drawing that's too long is shrunk, unless it's turned to where there's room" {
  (carton, long) = (gadget(:tuck), bar(55 * mm, 10 * mm))
  shrunk = place(carton, upright(:right, middle), long)
  expect shrunk.scale == 5000 and shrunk.frame.size() == (27_500, 5 * mm)
  expect place(carton, Position { face: :right, spot: middle, up: :left }, long).scale == 10_000
}

test "a drawing with no ink has no size" {
  expect place(gadget(:tuck), upright(:front, middle), Drawing([])).frame.size() == (0, 0)
}

test "a spot is found again from the sheet" (carton: Carton, face: Face, spot: Spot) {
  if not carton.style.has(face.panel()) { return }
  frame = face_frame(carton, face)
  found = frame.spot_at(frame.point_at(spot))
  expect (found.x - spot.x).abs() <= 2 and (found.y - spot.y).abs() <= 2
}

test "a name that's too long for its face still reads forward" {
  name = Font.bold.write("LF", 100 * mm, point(0, 0))
  placed =
    place(gadget(:tuck), upright(:right, middle), Drawing([Ink { color: black, shape: name }]))

  // The name is 102.9 mm long, and the wall has room for 27.5.
  expect placed.scale == 2672
  expect sketch(placed.inks[0].shape, placed.frame.area, 24, 5) == """
    ####.........###########
    ####.........####.......
    ####.........###########
    ####.........####.......
    ###########..####.......
    """
}
