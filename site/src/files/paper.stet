// The sheet that a pattern is printed on. A pattern is never scaled to fit.
import ../art/design { bleed }
import ../box/carton { Carton }
import ../box/panels { Panel }
import ../geometry/plane { Rect, mm, rect }

// From the smallest to the largest.
pub table Paper | label: Str  | short: Int | long: Int {
  letter        | "US Letter" | 215_900    | 279_400
  a4            | "A4"        | 210_000    | 297_000
  tabloid       | "Tabloid"   | 279_400    | 431_800
  a3            | "A3"        | 297_000    | 420_000
  a2            | "A2"        | 420_000    | 594_000
}

// Most printers can't reach the last few millimeters of a page.
const margin = 5 * mm

// The smallest page that holds the pattern, its bleed and a margin, in the sheet's coordinates.
pub fn fitted_page(carton: Carton) -> Rect { carton.bounds().grown(bleed + margin) }

// No panel runs off that page, or off any paper that's offered, and 7 mm are left round each one.
pub proof fn holds_the_pattern(carton: Carton, paper: Paper?, panel: Panel) {
  require carton.has(panel)

  spec (page, area) = (paper?.page(carton) else fitted_page(carton), carton.area(panel))
  claim page.left + 7 * mm <= area.left and area.right <= page.right - 7 * mm
  claim page.top + 7 * mm <= area.top and area.bottom <= page.bottom - 7 * mm

  prove carton.panels().has(panel)
  prove carton.bounds().joined(area) == carton.bounds()
}

// The paper with the pattern in its middle, turned whichever way holds it, or none if neither does.
pub fn Paper.page(self, carton: Carton) -> Rect? {
  claim if result is some(page) { page.joined(fitted_page(carton)) == page }
  claim if result is some(page) {
    min(page.width(), page.height()) == @short and max(page.width(), page.height()) == @long
  }

  needed = fitted_page(carton)
  (width, height) = if needed.width() >= needed.height() {
    (@long, @short)
  } else {
    (@short, @long)
  }

  (spare_x, spare_y) = (width - needed.width(), height - needed.height())
  if spare_x < 0 or spare_y < 0 { return none }
  rect(needed.left - spare_x / 2, needed.top - spare_y / 2, width, height)
}

pub fn papers_for(carton: Carton) -> List<Paper> {
  Paper.all.filter(paper => paper.page(carton) is not none)
}
