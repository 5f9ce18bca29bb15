// What a print shop finds in an exported file, and what it should find there.
import colors { Color, rgb }
import ../art/backdrop { backdrop }
import ../art/block { Block }
import ../art/drawing { Ink }
import ../art/font { Font }
import ../art/placing { print_block }
import ../art/serials { BoxCount, Run }
import ../art/stripes { Stripe }
import ../box/carton { Carton, Sizing }
import ../box/die { Marking }
import ../box/panels { Split }
import ../box/paper { PaperChoice }
import ../design/design { Design }
import ../design/piece_ink { caption_inks, labels_on }
import ../design/samples
import ../design/sheets { Sheet }
import ../geometry/plane { Point, Rect, mm, point }
import ../geometry/shape { Shape, Step }
import ../geometry/solid { Point3 }
import ../glued_box { GluedBox, Lines }
import ../helpers { around, covers, gadget_sizing }
import ../scanner { scan }

// A marking is a line, and has no `fill`.
pub data Painted { layer: Text, fill: Color?, shape: Shape }

// Its lengths are real micrometers, from the paper's top left corner.
pub data Printout { width: Int, height: Int, painted: List<Painted> }

// The parts of a design that a test can generate. It's kept small, since each one is exported.
pub data Order {
  sizing: Sizing,
  run: Run,
  stripes: List<Stripe>,
  blocks: List<Block>,
  paper: PaperChoice,
} where run.count <= 3 and stripes.size <= 2 and blocks.size <= 4

pub fn Order.design(self) -> Design {
  var made = Design {
    ..samples.blank(),
    sizing: @sizing,
    run: @run,
    scheme: samples.example().scheme,
    stripes: @stripes,
    paper: @paper,
  }

  for block in @blocks { _ = made.blocks.add(block) }
  made
}

// A drawn size seldom needs pieces, so this is the same order on A4, at a size that takes that
// many.
pub fn Order.design_in(self, split: Split) -> Design {
  (width, height, depth) = match split {
    :one => (60 * mm, 80 * mm, 30 * mm)
    :two => (120 * mm, 90 * mm, 45 * mm)
    :four => (100 * mm, if @sizing.style == :tuck { 100 * mm } else { 200 * mm }, 100 * mm)
  }

  sizing = Sizing { ..@sizing, width, height, depth, thickness: 400, allowance: mm }
  made = Design { ..@design(), sizing, paper: :a4 }
  expect made.carton().split == split
  made
}

// The example, with a second label that's turned on its side.
pub fn two_labels(sizing: Sizing) -> Design {
  var made = Design { ..samples.example(), sizing, run: Run { prefix: "A", first: 4, count: 2 } }
  var label = copy made.blocks.all[0]
  (label.position.face, label.position.up) = (:back, :left)
  _ = made.blocks.add(label)
  made
}

// A run of blank sleeves from A0007, each on a page that's just large enough.
pub fn sleeves(count: BoxCount) -> Design {
  Design {
    ..samples.blank(),
    sizing: gadget_sizing(:sleeve),
    run: Run { prefix: "A", first: 7, count },
    paper: :just_large_enough,
  }
}

// One piece of a box as the flat pattern shows it, with each block that lies inside its cut. Its
// caption comes last.
pub fn artwork(design: Design, serial: Str, piece: Int) -> List<Painted> {
  carton = design.carton()
  cut = die.marking(carton, piece, :cut)
  var inks = backdrop(carton, piece, design.scheme, design.stripes)
  for block in design.blocks_in_order() {
    placed = print_block(carton, design.scheme, block, serial) else continue
    if covers(cut, placed.frame.area.center()) { inks.append(placed.inks) }
  }

  inks.append(caption_inks(design, Sheet { serial, piece }))
  inks
    .filter(ink => not ink.shape.is_empty())
    .map(ink => Painted { layer: "Artwork", fill: ink.color, shape: ink.shape })
}

// A wall that's a piece by itself has no glue, and may have no crease.
pub fn markings(carton: Carton, piece: Int) -> List<Painted> {
  [("Cut", Marking.cut), ("Crease", Marking.crease), ("Glue", Marking.glue)]
    .map(((layer, kind)) => Painted { layer, fill: none, shape: die.marking(carton, piece, kind) })
    .filter(it => not it.shape.is_empty())
}

// What's painted, measured from the sheet's zero, given where the paper lies on the sheet.
fn Printout.on_sheet(self, page: Rect) -> List<Painted> {
  @painted.map(it => Painted {
    ..it,
    shape: it.shape.map(step => step.mapped(at => point(at.x + page.left, at.y + page.top))),
  })
}

// The paper is the page's size, and has just these shapes, in this order. A point may be out by
// `within`, for a format that rounds it.
pub fn Printout.expect_to_show(self, page: Rect, wanted: [Painted], within: Int) {
  expect (@width, @height) == (page.width(), page.height())
  found = @on_sheet(page)
  expect found.map(it => (it.layer, it.fill, it.shape.size))
    == wanted.map(it => (it.layer, it.fill, it.shape.size))
  for i, it in wanted {
    for j, step in it.shape { expect is_near(found[i].shape[j], step, within) }
  }
}

fn is_near(found: Step, wanted: Step, within: Int) -> Bool {
  match (found, wanted) {
    (:move(a), :move(b)) | (:line(a), :line(b)) => distance(a, b) <= within
    (:curve(a, end_a), :curve(b, end_b)) => max(distance(a, b), distance(end_a, end_b)) <= within
    (:close, :close) => true
    else => false
  }
}

fn distance(a: Point, b: Point) -> Int { max((a.x - b.x).abs(), (a.y - b.y).abs()) }

pub fn Printout.inks(self, page: Rect) -> List<Ink> {
  @on_sheet(page).filter_map(it => Ink { color: try it.fill, shape: it.shape })
}

// What a scanner reads at each place where the piece has a label.
pub fn Printout.scans(
  self,
  page: Rect,
  design: Design,
  serial: Str,
  piece: Int = 1,
) -> List<Text?> {
  inks = @inks(page)
  labels_on(design, serial, piece).map(label => scan(inks, label.frame))
}

// The last of the artwork spells these words in black, at least 5 mm inside the paper. It's above
// all the rest and clear of the bleed, and there are 7 mm round the cut.
pub fn Printout.expect_caption(self, words: Str) {
  inks = @painted.filter(it => it.fill is not none)
  last = inks[inks.size - 1]
  spelled = Font.plain.write(words, 3500, point(0, 0))
  (area, drawn) = (extent([last.shape]), extent([spelled]))
  expect last.fill == rgb(0, 0, 0) and last.shape.size == spelled.size
  for i, step in spelled {
    moved = step.mapped(at => point(at.x - drawn.left + area.left, at.y - drawn.top + area.top))
    expect is_near(last.shape[i], moved, 6)
  }

  paper = Rect { left: 0, top: 0, right: @width, bottom: @height }
  cut = extent([@lines(paper).cut])
  expect paper.joined(area.grown(5 * mm)) == paper and paper.joined(cut.grown(7 * mm)) == paper
  expect area.bottom < min(cut.top - 2 * mm, extent(inks[..inks.size - 1].map(it => it.shape)).top)
}

fn extent(shapes: [Shape]) -> Rect {
  around(shapes.flat_map(shape => shape.filter_map(step => step.end())))
}

pub fn Printout.lines(self, page: Rect) -> Lines {
  layers = Map.of(@on_sheet(page), it => (it.layer, it.shape))
  Lines {
    cut: layers["Cut"],
    creases: layers.get("Crease") else [],
    glue: layers.get("Glue") else [],
  }
}

// The room inside the box that's cut, creased and folded from this printout.
pub fn Printout.room_inside(self, page: Rect, thickness: Int) -> Point3 {
  GluedBox([@lines(page)], point(mm, mm), thickness).measure().1
}

// The files in a zip that isn't compressed.
pub fn unzipped(archive: [u8]) -> Map<Text, Text> {
  var files = Map<Text, Text>(), at = 0
  while archive[at..].starts_with("PK\u{3}\u{4}") {
    name_end = at + 30 + (archive.le16(at + 26) else panic("it's cut short"))
    end = name_end + (archive.le32(at + 18) else panic("it's cut short"))
    files[archive[at + 30..name_end].utf8_lossy()] = archive[name_end..end].utf8_lossy()
    at = end
  }

  files
}
