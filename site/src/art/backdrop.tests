import ../box/carton { Sizing }
import ../box/panels { Split }
import ../design/samples
import ../geometry/plane { mm, point }
import ../helpers { around, color_at, gadget, gadget_sizing }

test "color bleeds past the cut, and the glue stays on bare card" (carton: Carton) {
  example = samples.example()
  for piece in carton.pieces() {
    inks = backdrop(carton, piece, example.scheme, example.stripes)
    painted = carton.panels_on(piece).filter(panel => not panel.is_tab())
    for step in painted.flat_map(panel => die.outline(carton, panel)) {
      corner = step.end() else continue
      for near in plane.rect(corner.x, corner.y, 0, 0).grown(bleed - 1).corners() {
        expect color_at(inks, near) is not none
      }
    }

    for tab in carton.tabs_on(piece) { expect color_at(inks, carton.area(tab).center()) is none }
  }

  expect is_glue_on_bare_card(carton)
}

fn is_glue_on_bare_card(carton: Carton) -> Bool {
  example = samples.example()
  inks = carton.pieces().flat_map(piece => backdrop(carton, piece, example.scheme, example.stripes))
  glue = carton.pieces().flat_map(piece => die.marking(carton, piece, :glue))
  patches = glue.filter_map(step => step.end()).chunks(4).map(around)
  patches.flat_map(patch => patch.grown(-1).corners()).all(at => color_at(inks, at) is none)
}

test "the bleed stays off the glue even where the tab is at its narrowest" {
  split = each(Split.one, :two, :four)
  expect is_glue_on_bare_card(
    Sizing { ..gadget_sizing(:tuck), depth: 10 * mm, allowance: 0 }.carton(split)
  )
  expect is_glue_on_bare_card(
    Sizing { ..gadget_sizing(:sleeve), height: 10 * mm, allowance: 0 }.carton(split)
  )
}

test "a slanted stripe's bleed doesn't show on the panel beside it" {
  (carton, colors) = (gadget(:tuck), samples.example().scheme)
  stripe = Stripe { course: :belt, position: 5000, width: 4 * mm, tone: :accent, slant: 100 }
  inks = backdrop(carton, 1, colors, [stripe])

  // It leaves the front between 12.4 and 18.1 mm down, and is level on the right wall.
  expect [12_000, 12_800, 17_700, 18_500].map(
    y => color_at(inks, point(64_500, y)) == colors.accent
  ) == [false, true, true, false]
}
