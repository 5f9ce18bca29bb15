// Handling symbols, drawn on a grid of 100 by 100.
import json { Json }
import ../geometry/plane
import ../geometry/shape { Shape, read_contour, resized }

pub table Symbol | label: Str {
  this_way_up    | "This way up"
  fragile        | "Fragile"
  keep_dry       | "Keep dry"
  battery        | "Battery inside"
}

pub Symbol is Json

// Each line is a contour. One that runs counterclockwise is a hole.
table contours(symbol: Symbol) -> Str {
  :this_way_up => "28,0 46,32 33,32 33,82 23,82 23,32 10,32\n72,0 90,32 77,32 77,82 67,82 67,32 54,32\n8,90 92,90 92,100 8,100"
  :fragile     => "22,0 56,0 49,15 57,20 50,38 66,17 59,12 66,0 78,0 84~48 54,58 54,88 56~93 74,94 74,100 26,100 26,94 44~93 46,88 46,58 16~48"
  :keep_dry    => "4,60 8~28 50,26 92~28 96,60 85~51 74,60 64~51 53,58 53,88 53~100 41,100 29~100 29,88 35,88 35~94 41,94 47~94 47,88 47,58 36~51 26,60 15~51\n24,4 32~21 24,21 16~21\n52,0 60~17 52,17 44~17\n80,6 88~23 80,23 72~23"
  :battery     => "22,18 22~10 30,10 39,10 39,0 61,0 61,10 70,10 78~10 78,18 78,92 78~100 70,100 30,100 22~100 22,92\n56,24 34,60 48,60 44,86 66,49 52,49"
}

pub fn Symbol.shape(self, size: Int) -> Shape {
  steps = contours(self).lines().flat_map(line => read_contour(line.split(' ').list()))
  resized(steps, 100, size)
}

test "a symbol fills the height of its grid" (symbol: Symbol) {
  steps = symbol.shape(200)
  expect steps.all(step => step.is_in(plane.rect(0, 0, 200, 200)))
  expect [0, 200].all(y => steps.any(step => step.end()?.y == y))
}
