// The sheet that each piece is printed on, and how many pieces that takes. Nothing is scaled to
// fit.
import json { Json }
import ../geometry/plane { Rect, mm, rect }
import ./carton { Carton, Sizing }
import ./die { bleed }
import ./panels { Panel, Split }

// The sides of a named paper.
pub data Paper { short: Int, long: Int } where 0 < short <= long <= 1000 * mm

// What's chosen for a design, in the order that it's offered. The named papers go from the smallest
// to the largest.
pub table PaperChoice | label: Str          | paper: Paper? {
  automatic           | "Automatic"         | none
  letter              | "US Letter"         | Paper { short: 215_900, long: 279_400 }
  a4                  | "A4"                | Paper { short: 210_000, long: 297_000 }
  tabloid             | "Tabloid"           | Paper { short: 279_400, long: 431_800 }
  a3                  | "A3"                | Paper { short: 297_000, long: 420_000 }
  a2                  | "A2"                | Paper { short: 420_000, long: 594_000 }
  just_large_enough   | "Just large enough" | none
}

pub PaperChoice is Json

// Most printers can't reach the last few millimeters of a page.
const margin = 5 * mm

const caption_height = 5 * mm

// The smallest page that holds a piece, its bleed, a margin and any caption, in the sheet's
// coordinates.
pub fn fitted_page(carton: Carton, piece: Int) -> Rect {
  require 1 <= piece <= carton.split.count

  page = carton.bounds_of(piece).grown(bleed + margin)
  if carton.split == :one { page } else { Rect { ..page, top: page.top - caption_height } }
}

// The strip of a page that's kept for a caption, between the margin and the piece's bleed.
pub fn caption_strip(carton: Carton, piece: Int, page: Rect) -> Rect {
  require 1 <= piece <= carton.split.count

  bottom = carton.bounds_of(piece).top - bleed
  Rect { ..page.grown(-margin), top: bottom - caption_height, bottom }
}

// No panel runs off its page, whatever was chosen, and 7 mm are left round each. Above the pieces
// of a split box there are 5 mm more.
pub proof fn holds_the_pattern(carton: Carton, choice: PaperChoice, panel: Panel) {
  require carton.has(panel)

  spec (piece, area) = (carton.piece_of(panel), carton.area(panel))
  spec (page, above) =
    (choice.page(carton, piece), if carton.split == :one { 7 * mm } else { 12 * mm })
  claim page.left + 7 * mm <= area.left and area.right <= page.right - 7 * mm
  claim page.top + above <= area.top and area.bottom <= page.bottom - 7 * mm

  prove carton.panels_on(piece).has(panel)
}

// Unless the paper is reported as too small, every piece's page is that paper. If it is reported,
// the box is whole.
pub proof fn prints_on_the_paper(sizing: Sizing, choice: PaperChoice, paper: Paper, piece: Int) {
  require choice.paper == paper and 1 <= piece <= choice.split_for(sizing).count

  spec carton = sizing.carton(choice.split_for(sizing))
  spec page = choice.page(carton, piece)
  claim if not choice.is_too_small_for(sizing) {
    min(page.width(), page.height()) == paper.short
      and max(page.width(), page.height()) == paper.long
  } else {
    carton.split == :one and page == fitted_page(carton, 1)
  }
}

// A caption's strip is 5 mm high, at least 5 mm inside the page, and above every panel's bleed.
pub proof fn has_room_for_a_caption(carton: Carton, choice: PaperChoice, panel: Panel) {
  require carton.has(panel) and carton.split != :one

  spec piece = carton.piece_of(panel)
  spec page = choice.page(carton, piece)
  spec strip = caption_strip(carton, piece, page)
  claim page.left + 5 * mm <= strip.left and strip.right <= page.right - 5 * mm
  claim page.top + 5 * mm <= strip.top and strip.top + 5 * mm == strip.bottom
  claim strip.bottom <= carton.area(panel).top - 2 * mm

  prove carton.panels_on(piece).has(panel)
}

// Whether a piece and the room round it go onto the paper, turned either way.
spec fn Paper.fits(self, carton: Carton, piece: Int) -> Bool {
  require 1 <= piece <= carton.split.count

  bounds = carton.bounds_of(piece)
  width = bounds.right - bounds.left + 14 * mm
  height = bounds.bottom - bounds.top + if carton.split == :one { 14 * mm } else { 19 * mm }
  (width <= @short and height <= @long) or (width <= @long and height <= @short)
}

spec fn Paper.fits_all(self, carton: Carton) -> Bool {
  every piece in 1..=carton.split.count { @fits(carton, piece) }
}

// The paper with a piece in its middle, turned whichever way holds it, or none if neither does.
pub fn Paper.page(self, carton: Carton, piece: Int) -> Rect? {
  require 1 <= piece <= carton.split.count
  claim never panics
  claim (result is not none) == @fits(carton, piece)
  claim if result is some(page) { page.joined(fitted_page(carton, piece)) == page }
  claim if result is some(page) {
    min(page.width(), page.height()) == @short and max(page.width(), page.height()) == @long
  }

  needed = fitted_page(carton, piece)
  (width, height) = if needed.width() >= needed.height() {
    (@long, @short)
  } else {
    (@short, @long)
  }

  (spare_x, spare_y) = (width - needed.width(), height - needed.height())
  if spare_x < 0 or spare_y < 0 { return none }
  rect(needed.left - spare_x / 2, needed.top - spare_y / 2, width, height)
}

fn Paper.holds(self, carton: Carton) -> Bool {
  claim never panics
  claim result == @fits_all(carton)

  carton.pieces().all(piece => @page(carton, piece) is not none)
}

// The fewest pieces that fit, or none if the paper is too small even for four.
pub fn Paper.split_for(self, sizing: Sizing) -> Split? {
  claim never panics
  claim if result is some(split) { @fits_all(sizing.carton(split)) }
  claim every other: Split {
    if @fits_all(sizing.carton(other)) { result is some(split) and split.count <= other.count }
  }

  Split.all.first_where(split => @holds(sizing.carton(split)))
}

// The named papers that the box fits, in four pieces at most.
pub fn papers_for(sizing: Sizing) -> List<PaperChoice> {
  claim every choice: PaperChoice {
    result.has(choice) == (choice.paper?.split_for(sizing) is not none)
  }

  PaperChoice.all.filter(choice => choice.paper?.split_for(sizing) is not none)
}

// Only a named paper splits a box, and one that's too small for it leaves it whole.
pub fn PaperChoice.split_for(self, sizing: Sizing) -> Split {
  claim if self is :automatic | :just_large_enough { result == :one }

  @paper?.split_for(sizing) else :one
}

// Whether it's a named paper that even four pieces won't fit.
pub fn PaperChoice.is_too_small_for(self, sizing: Sizing) -> Bool {
  @paper is some(paper) and paper.split_for(sizing) is none
}

// A piece that the chosen paper doesn't hold gets a page that's just large enough.
pub fn PaperChoice.page(self, carton: Carton, piece: Int) -> Rect {
  require 1 <= piece <= carton.split.count
  claim never panics
  claim result.joined(fitted_page(carton, piece)) == result

  paper = if self == :automatic {
    [PaperChoice.a4, :a3]
      .filter_map(choice => choice.paper)
      .first_where(usual => usual.holds(carton))
  } else {
    @paper
  }

  paper?.page(carton, piece) else fitted_page(carton, piece)
}
