import ../geometry/shape { svg_path }
import ../helpers { covers, gadget, segments }

test "a sleeve's markings are where a ruler says they should be" {
  sleeve = gadget(:sleeve)
  expect svg_path(marking(sleeve, :cut))
    == "M0 0L92.5 0L125 0L139 3.5L139 58.5L125 62L92.5 62L0 62L-33 62L-125.5 62L-125.5 0L-33 0L0 0Z"
  expect svg_path(marking(sleeve, :crease)) == "M-33 0L-33 62M0 0L0 62M92.5 0L92.5 62M125 0L125 62"
  expect svg_path(marking(sleeve, :glue)) == "M127 5.5L137 5.5L137 56.5L127 56.5Z"
}

test "the cut is one closed line round all the panels and nothing else" (carton: Carton) {
  cut = marking(carton, :cut)
  expect cut.count(step => step is :move(_)) == 1 and cut.last() == Step.close
  expect double_area(cut) == carton.style.panels().sum(panel => double_area(outline(carton, panel)))
  for panel in carton.style.panels() { expect covers(cut, carton.area(panel).center()) }
}

fn double_area(shape: [Step]) -> Int {
  segments(shape).sum(((from, to)) => from.x * to.y - to.x * from.y)
}

test "a flap's outline stays in the room that the proofs give it" (carton: Carton) {
  for panel in carton.style.panels() {
    expect outline(carton, panel).all(step => step.is_in(carton.area(panel)))
  }
}

test "every crease has card on both sides, and is never cut" (carton: Carton) {
  (cut, lines) = (marking(carton, :cut), segments(marking(carton, :crease)))
  expect lines.size == if carton.style == :tuck { 12 } else { 4 }
  for (from, to) in lines {
    middle = point((from.x + to.x) / 2, (from.y + to.y) / 2)
    expect plane.rect(middle.x, middle.y, 0, 0).grown(50).corners().all(at => covers(cut, at))
  }
}

test "glue goes only on the tab" (carton: Carton) {
  patch = marking(carton, :glue)
  expect double_area(patch) > 0
  for (corner, _) in segments(patch) { expect covers(outline(carton, :glue_tab), corner) }
}
