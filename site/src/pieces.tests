// Boxes in pieces, from the page's controls to the files that it downloads.
import test_tabs { BrowserTab, css, role }
import ./box/panels { Face }
import ./design/design { Design }
import ./design/piece_ink { labels_on }
import ./files/pdf_reader { page_titles, read_pdf }
import ./files/print_shop { Printout }
import ./files/svg_reader { read_svg }
import ./geometry/plane { mm, point }
import ./geometry/solid { Cuboid, Direction, point3 }
import ./glued_box { GluedBox }
import ./helpers { around, color_at, covers, segments }
import ./page_helpers {
  design_on_screen, download_pdf, download_zip, enter, figures, open_on_a4, set_size,
}

with test_tabs

fn paper_option(tab: BrowserTab, paper: Str) -> Text {
  tab.texts(css("#box-paper [value={paper}]"))[0]
}

fn is_a4(printout: Printout) -> Bool {
  [printout.width, printout.height].sorted() == [210 * mm, 297 * mm]
}

// Whether "Before you print" and Export have these words.
fn warns(tab: BrowserTab, words: Str) -> (Bool, Bool) {
  before_printing = tab.has_text(css(".checks"), words)
  tab.click("Export")
  in_export = tab.has_text(css("dialog"), words)
  tab.click("Close")
  (before_printing, in_export)
}

// The first box of a PDF, made from its lines.
fn glued(design: Design, printed: [Printout]) -> GluedBox {
  lines = design.carton().pieces().map(piece => printed[piece - 1].lines(design.page(piece)))
  GluedBox(lines, point(mm, mm), 400)
}

test "a box is one piece until it's a hair too high for the paper" {
  tab = open_on_a4("66", "91.2", "32")
  expect paper_option(tab, "a4") == "A4 (1 piece)" and figures(tab)[2..] == ["221.6 × 196 mm"]
  whole = download_pdf(tab)
  expect page_titles(whole)[..2] == ["WREN-0001", "WREN-0002"]

  // There's no caption, nor any other ink beyond the bleed.
  ink = read_pdf(whole)[0].painted.flat_map(it => it.shape.filter_map(step => step.end()))
  expect around(ink).height() == 200 * mm
  enter(tab, "Height", "91.21")
  expect [paper_option(tab, "a4"), paper_option(tab, "letter")]
    == ["A4 (2 pieces)", "US Letter (1 piece)"]
}

test "a box in two pieces has two pages, each with its own faces" {
  tab = open_on_a4("120", "80", "35")
  expect figures(tab)[..2] == ["122 × 82 × 37 mm", "123.6 × 83.6 × 38.6 mm"]
  expect paper_option(tab, "a4") == "A4 (2 pieces)"
    and tab.has_text(css(".sheets"), "needs 20 sheets")
  (pdf, design) = (download_pdf(tab), design_on_screen(tab))
  printed = read_pdf(pdf)
  expect printed.size == 20 and printed.all(is_a4)
  expect page_titles(pdf)[2] == "WREN-0002, piece 1 of 2"
  printed[2].expect_caption("WREN-0002, piece 1 of 2")
  expect printed[2].scans(design.page(1), design, "WREN-0002") == [some("WREN-0002")]
  cut = printed[2].lines(design.page(1)).cut
  expect Face.all.filter(face => covers(cut, design.carton().area(face.panel()).center()))
    == [Face.front, :left, :bottom]
  expect glued(design, printed).measure()
    == (point3(123_600, 83_600, 38_600), point3(122 * mm, 82 * mm, 37 * mm))

  expect page_titles(download_pdf(tab, has_lines: false))[19..]
    == ["WREN-0010, piece 2 of 2", "Markings, piece 1 of 2", "Markings, piece 2 of 2"]
  tab.type(css("#box-paper"), "automatic")
  expect figures(tab)[..2] == ["122 × 82 × 37 mm", "123.2 × 83.6 × 38.6 mm"]
}

test "the zip of a box in two has files for each piece, and each serial is listed and recorded once" {
  tab = open_on_a4("120", "80", "35")
  files = download_zip(tab)
  expect files.size == 27 and files.keys().count(name => name.starts_with("boxes/")) == 20
  expect files.keys()[..8] == [
    "cut-piece-1.svg", "crease-piece-1.svg", "glue-piece-1.svg", "cut-piece-2.svg",
    "crease-piece-2.svg", "glue-piece-2.svg", "boxes/WREN-0001-piece-1.svg",
    "boxes/WREN-0001-piece-2.svg",
  ]

  read_svg(files["boxes/WREN-0007-piece-2.svg"]).expect_caption("WREN-0007, piece 2 of 2")
  rows = List.filled_by(10, i => "{i + 1},WREN-{(i + 1).zero_pad(4)}\n")
  expect files["serials.csv"] == "box,serial\n{rows.join("")}"
  tab.click(role(:tab, "Run"))
  expect tab.is_visible("Start the next run at WREN-0011")
}

// On the glued box, the block's lines run `along` and follow each other `downward`.
fn expect_to_read(
  design: Design,
  printed: [Printout],
  face: Face,
  along: Direction,
  downward: Direction,
) {
  (box, piece) = (glued(design, printed), design.carton().piece_of(face.panel()))
  drawn = design.blocks_on(face)[0].drawing(design.scheme, "", (100 * mm, 100 * mm)).inks[0].shape
  [ink] = printed[piece - 1].inks(design.page(piece)).filter(it => it.shape.size == drawn.size)
    else panic("it's printed once")
  (from, to) = (drawn.filter_map(step => step.end()), ink.shape.filter_map(step => step.end()))
  start = box.carry(piece, to[0], to[0])
  for i, at in from {
    expect box.carry(piece, to[i], to[i])
      == start.moved(along, at.x - from[0].x).moved(downward, at.y - from[0].y)
  }
}

test "four pages glue into a box whose text is the right way up, and whose stripes meet" {
  set_time_limit(120s)
  tab = open_on_a4("100", "100", "100")
  (printed, design) = (read_pdf(download_pdf(tab)), design_on_screen(tab))
  box = glued(design, printed)
  expect printed.size == 40 and printed.all(is_a4)
  expect box.measure().1 == point3(102 * mm, 102 * mm, 102 * mm)
  expect_to_read(design, printed, :top, :right, :front)
  expect_to_read(design, printed, :right, :down, :front)

  // A side wall's edge lies 0.4 mm past its neighbor's crease, where that one's bleed carries on.
  inks = design.carton().pieces().map(piece => printed[piece - 1].inks(design.page(piece)))
  for (tabbed, way, side) in [(1, 1, 2), (3, -1, 2), (3, 1, 4), (1, -1, 4)] {
    (own, other) =
      (printed[tabbed - 1].lines(design.page(tabbed)), printed[side - 1].lines(design.page(side)))
    crease = segments(own.creases).filter(it => it.0.x == it.1.x).map(it => way * it.0.x).max()
      else panic("it has a tab")
    edge = segments(other.cut).map(it => -way * it.0.x).max() else panic("it has a cut")
    var seen = Set<Text>()
    for y in 2 * mm..101 * mm by 330 {
      (here, there) = (point(way * (crease + 400), y), point(-way * edge, y))
      expect box.carry(tabbed, here, point(way * (crease - 1), y))
        == box.carry(side, there, point(there.x + way, y))
      expect color_at(inks[tabbed - 1], here) == color_at(inks[side - 1], there)
      seen.add("{color_at(inks[side - 1], there) else panic("it's printed")}")
    }

    expect seen.size == 3
  }
}

test "a sleeve in pieces grows in depth, and keeps its room" {
  tab = open_on_a4("150", "100", "60")
  tab.click("Sleeve")
  expect paper_option(tab, "a4") == "A4 (2 pieces)"
  expect figures(tab)[..2] == ["152 × 102 × 62 mm", "152 × 102.8 × 63.6 mm"]
  tab.type(css("#box-paper"), "automatic")
  expect figures(tab)[..2] == ["152 × 102 × 62 mm", "152 × 102.8 × 63.2 mm"]

  tab.type(css("#box-paper"), "a4")
  set_size(tab, "150", "200", "100")
  expect paper_option(tab, "a4") == "A4 (4 pieces)" and figures(tab)[0] == "152 × 202 × 102 mm"

  // A sleeve lies on its side on the sheet.
  expect glued(design_on_screen(tab), read_pdf(download_pdf(tab))).measure().1
    == point3(202 * mm, 152 * mm, 102 * mm)
}

fn touches(a: Cuboid, b: Cuboid) -> Bool {
  [Direction.right, :down, :back].all(
    way => a.low.reach(way) <= b.high.reach(way) and b.low.reach(way) <= a.high.reach(way)
  )
}

test "in the flattest box, the tabs keep clear of each other, of the tuck flaps and of ink" {
  tab = open_on_a4("240", "155", "10")
  enter(tab, "Allowance", "0")
  expect paper_option(tab, "a4") == "A4 (4 pieces)" and figures(tab)[0] == "240 × 155 × 10 mm"
  (printed, design) = (read_pdf(download_pdf(tab)), design_on_screen(tab))
  box = glued(design, printed)
  expect box.measure().1 == point3(240 * mm, 155 * mm, 10 * mm)

  tabs = box.slabs().filter(slab => slab.size() == point3(400, 154_600, 5400))
  tucks = box.slabs().filter(slab => slab.size() == point3(239_600, 16 * mm, 400))
  expect tabs.size == 4 and tucks.size == 2
  for slab in tabs {
    expect (tabs + tucks).filter(other => touches(slab, other)) == [slab]
  }

  for piece in [1, 3] {
    (printout, page) = (printed[piece - 1], design.page(piece))
    patches = printout.lines(page).glue.filter_map(step => step.end()).chunks(4).map(around)
    expect patches.size == 2
    for corner in patches.flat_map(patch => patch.grown(-1).corners()) {
      expect color_at(printout.inks(page), corner) is none
    }
  }
}

test "paper that's too small stays chosen, and the box gets a page that's just large enough" {
  tab = open_on_a4("200", "140", "50")
  expect tab.value(css("#box-paper")) == "a4" and paper_option(tab, "a4") == "A4 (too small)"
  expect warns(tab, "A4 is too small") == (true, true)
  expect warns(tab, ". Tabloid, A3 or A2 would do.") == (true, true)
  expect read_pdf(download_pdf(tab)).map(it => (it.width, it.height)) == [(539_600, 294_800); 10]
  set_size(tab, "600", "600", "600")
  expect warns(tab, "No paper would do.") == (true, true)
}

test "labels on different pieces bring a warning to keep each box's pieces together" {
  tab = open_on_a4("120", "80", "35")
  together = "keep each box's pieces together"
  tab.click("Add Serial label")
  expect tab.value("Face") == "front" and warns(tab, together) == (false, false)
  tab.type("Face", "Back")
  expect warns(tab, together) == (true, true)
  (printed, design) = (read_pdf(download_pdf(tab)), design_on_screen(tab))
  expect printed[3].scans(design.page(2), design, "WREN-0002", piece: 2) == [some("WREN-0002")]
  tab.click(role(:tab, "Box"))
  tab.type(css("#box-paper"), "a3")
  expect warns(tab, together) == (false, false)
}

test "labels on the first and the last of four pieces are warned of, until A3 puts them on one" {
  tab = open_on_a4("100", "100", "100")
  expect tab.texts(css(".figures dt"))[2..] == ["Piece 1", "Piece 2", "Piece 3", "Piece 4"]
  expect figures(tab)[2..]
    == ["130.4 × 222 mm", "103.2 × 204.8 mm", "130.4 × 222 mm", "103.2 × 204.8 mm"]
  tab.click("Add Serial label")
  tab.type("Face", "Left")
  together = "The serial labels are on different pieces, so keep each box's pieces together."
  expect labels_by_piece(tab) == [1, 0, 0, 1] and warns(tab, together) == (true, true)
  tab.click(role(:tab, "Box"))
  tab.type(css("#box-paper"), "a3")
  expect labels_by_piece(tab) == [2, 0] and warns(tab, together) == (false, false)
}

fn labels_by_piece(tab: BrowserTab) -> List<Int> {
  design = design_on_screen(tab)
  design.carton().pieces().map(piece => labels_on(design, "WREN-0001", piece).size)
}
