// The sheet that each piece is printed on, and how many pieces that takes. Nothing is scaled to
// fit.
import json { Json }
import ../art/design { bleed }
import ../box/carton { Carton, Sizing }
import ../box/panels { Panel, Split }
import ../geometry/plane { Rect, mm, rect }

// From the smallest to the largest.
pub table Paper | label: Str  | short: Int | long: Int {
  letter        | "US Letter" | 215_900    | 279_400
  a4            | "A4"        | 210_000    | 297_000
  tabloid       | "Tabloid"   | 279_400    | 431_800
  a3            | "A3"        | 297_000    | 420_000
  a2            | "A2"        | 420_000    | 594_000
}

// What's chosen for a design, in the order that it's offered.
pub table PaperChoice | paper: Paper? {
  automatic           | none
  letter              | Paper.letter
  a4                  | Paper.a4
  tabloid             | Paper.tabloid
  a3                  | Paper.a3
  a2                  | Paper.a2
  just_large_enough   | none
}

pub PaperChoice is Json

// Most printers can't reach the last few millimeters of a page.
const margin = 5 * mm

const caption_height = 5 * mm

// The smallest page that holds a piece, its bleed, a margin and any caption, in the sheet's
// coordinates.
pub fn fitted_page(carton: Carton, piece: Int) -> Rect {
  require 1 <= piece <= carton.split.count

  page = carton.bounds_of(piece).grown(bleed + margin)
  if carton.split == :one { page } else { Rect { ..page, top: page.top - caption_height } }
}

// The strip of a page that's kept for a caption, between the margin and the piece's bleed.
pub fn caption_strip(carton: Carton, piece: Int, page: Rect) -> Rect {
  require 1 <= piece <= carton.split.count

  bottom = carton.bounds_of(piece).top - bleed
  Rect { ..page.grown(-margin), top: bottom - caption_height, bottom }
}

// No panel runs off a fitted page, or off any paper that holds its piece, and 7 mm are left round
// each.
pub proof fn holds_the_pattern(carton: Carton, paper: Paper?, panel: Panel) {
  require carton.has(panel)

  spec (piece, area) = (carton.piece_of(panel), carton.area(panel))
  spec page = paper?.page(carton, piece) else fitted_page(carton, piece)
  claim page.left + 7 * mm <= area.left and area.right <= page.right - 7 * mm
  claim page.top + 7 * mm <= area.top and area.bottom <= page.bottom - 7 * mm

  prove carton.panels_on(piece).has(panel)
  prove carton.bounds_of(piece).joined(area) == carton.bounds_of(piece)
}

// The paper with a piece in its middle, turned whichever way holds it, or none if neither does.
pub fn Paper.page(self, carton: Carton, piece: Int) -> Rect? {
  require 1 <= piece <= carton.split.count
  claim if result is some(page) { page.joined(fitted_page(carton, piece)) == page }
  claim if result is some(page) {
    min(page.width(), page.height()) == @short and max(page.width(), page.height()) == @long
  }

  needed = fitted_page(carton, piece)
  (width, height) = if needed.width() >= needed.height() {
    (@long, @short)
  } else {
    (@short, @long)
  }

  (spare_x, spare_y) = (width - needed.width(), height - needed.height())
  if spare_x < 0 or spare_y < 0 { return none }
  rect(needed.left - spare_x / 2, needed.top - spare_y / 2, width, height)
}

fn Paper.holds(self, carton: Carton) -> Bool {
  carton.pieces().all(piece => @page(carton, piece) is not none)
}

// The fewest pieces that fit, or none if the paper is too small even for four.
pub fn Paper.split_for(self, sizing: Sizing) -> Split? {
  Split.all.first_where(split => @holds(sizing.carton(split)))
}

pub fn papers_for(sizing: Sizing) -> List<Paper> {
  Paper.all.filter(paper => paper.split_for(sizing) is not none)
}

// Only a named paper splits a box, and one that's too small for it leaves it whole.
pub fn PaperChoice.split_for(self, sizing: Sizing) -> Split { @paper?.split_for(sizing) else :one }

// The chosen paper, if even four pieces won't fit it.
pub fn PaperChoice.too_small_for(self, sizing: Sizing) -> Paper? {
  paper = try @paper
  if paper.split_for(sizing) is none { paper } else { none }
}

// A piece that the chosen paper doesn't hold gets a page that's just large enough.
pub fn PaperChoice.page(self, carton: Carton, piece: Int) -> Rect {
  require 1 <= piece <= carton.split.count

  paper = if self == :automatic {
    [Paper.a4, :a3].first_where(usual => usual.holds(carton))
  } else {
    @paper
  }

  paper?.page(carton, piece) else fitted_page(carton, piece)
}
