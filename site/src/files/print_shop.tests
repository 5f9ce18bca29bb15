// What a print shop finds in an exported file, and what it should find there.
import colors { Color }
import ../art/block { Block }
import ../art/design { Design, backdrop, print_block }
import ../art/drawing { Ink }
import ../art/samples
import ../art/serials { Run }
import ../art/stripes { Stripe }
import ../box/carton { Carton, Sizing }
import ../box/die { Marking }
import ../geometry/plane { Point, Rect, mm, point }
import ../geometry/shape { Shape, Step }
import ../geometry/solid { Point3 }
import ../glued_box { GluedBox, Lines }
import ../scanner { scan }
import ./paper { PaperChoice }

// A marking is a line, and has no `fill`.
pub data Painted { layer: Text, fill: Color?, shape: Shape }

// Its lengths are real micrometers, from the paper's top left corner.
pub data Printout { width: Int, height: Int, painted: List<Painted> }

// The parts of a design that a test can generate. It's kept small, since each one is exported.
pub data Order {
  sizing: Sizing,
  run: Run,
  stripes: List<Stripe>,
  blocks: List<Block>,
  paper: PaperChoice,
} where run.count <= 3 and stripes.size <= 2 and blocks.size <= 4

pub fn Order.design(self) -> Design {
  var made = Design {
    ..samples.blank(),
    sizing: @sizing,
    run: @run,
    scheme: samples.example().scheme,
    stripes: @stripes,
    paper: @paper,
  }

  for block in @blocks { _ = made.blocks.add(block) }
  made
}

// The example, with a second label that's turned on its side.
pub fn two_labels(sizing: Sizing) -> Design {
  var made = Design { ..samples.example(), sizing, run: Run { prefix: "A", first: 4, count: 2 } }
  var label = copy made.blocks.all[0]
  (label.position.face, label.position.up) = (:back, :left)
  _ = made.blocks.add(label)
  made
}

// One box's artwork as the flat pattern shows it, block by block.
pub fn artwork(design: Design, serial: Str) -> List<Painted> {
  var inks = backdrop(design.carton(), design.scheme, design.stripes)
  for block in design.blocks_in_order() {
    if print_block(design.carton(), design.scheme, block, serial) is some(placed) {
      inks.append(placed.inks)
    }
  }

  inks
    .filter(ink => not ink.shape.is_empty())
    .map(ink => Painted { layer: "Artwork", fill: ink.color, shape: ink.shape })
}

pub fn markings(carton: Carton) -> List<Painted> {
  [("Cut", Marking.cut), ("Crease", Marking.crease), ("Glue", Marking.glue)].map(
    ((layer, kind)) => Painted { layer, fill: none, shape: die.marking(carton, 1, kind) }
  )
}

// What's painted, measured from the sheet's zero, given where the paper lies on the sheet.
fn Printout.on_sheet(self, page: Rect) -> List<Painted> {
  @painted.map(it => Painted {
    ..it,
    shape: it.shape.map(step => step.mapped(at => point(at.x + page.left, at.y + page.top))),
  })
}

// The paper is the page's size, and has just these shapes, in this order. A point may be out by
// `within`, for a format that rounds it.
pub fn Printout.expect_to_show(self, page: Rect, wanted: [Painted], within: Int) {
  expect (@width, @height) == (page.width(), page.height())
  found = @on_sheet(page)
  expect found.map(it => (it.layer, it.fill, it.shape.size))
    == wanted.map(it => (it.layer, it.fill, it.shape.size))
  for i, it in wanted {
    for j, step in it.shape { expect is_near(found[i].shape[j], step, within) }
  }
}

fn is_near(found: Step, wanted: Step, within: Int) -> Bool {
  match (found, wanted) {
    (:move(a), :move(b)) | (:line(a), :line(b)) => distance(a, b) <= within
    (:curve(a, end_a), :curve(b, end_b)) => max(distance(a, b), distance(end_a, end_b)) <= within
    (:close, :close) => true
    else => false
  }
}

fn distance(a: Point, b: Point) -> Int { max((a.x - b.x).abs(), (a.y - b.y).abs()) }

// What a scanner reads at each place where the design has a label.
pub fn Printout.scans(self, page: Rect, design: Design, serial: Str) -> List<Text?> {
  inks = @on_sheet(page).filter_map(it => Ink { color: try it.fill, shape: it.shape })
  design.labels(serial).map(label => scan(inks, label.frame))
}

// The room inside the box that's cut, creased and folded from this printout.
pub fn Printout.room_inside(self, page: Rect, thickness: Int) -> Point3 {
  lines = Map.of(@on_sheet(page), it => (it.layer, it.shape))
  piece = Lines { cut: lines["Cut"], creases: lines["Crease"], glue: lines["Glue"] }
  GluedBox([piece], point(mm, mm), thickness).measure().1
}
