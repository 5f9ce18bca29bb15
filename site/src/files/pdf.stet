// A run as one PDF, with a page for each piece of each box. The artwork and the three markings are
// layers, and each marking is a spot color of its own, which is how a cutting table tells them
// apart.
import colors { Color }
import ../art/caption
import ../art/drawing { Ink }
import ../box/die { Marking }
import ../design/design { Design }
import ../design/piece_ink { own_inks }
import ../design/sheets { sheets_of }
import ../geometry/plane { Point, Rect, in_mm, point }
import ../geometry/shape { Step }
import ./piece_parts { parts_by_piece }

const points_a_mm = 72.0 / 25.4

// Objects are numbered from 1, in the order that they're added.
type Objects { bodies: List<Text> = [] }

fn Objects.add(edit self, body: Str) -> Text {
  @bodies.push(body)
  "{@bodies.size} 0 R"
}

fn Objects.add_stream(edit self, content: Str) -> Text {
  @add("<< /Length {content.size} >>\nstream\n{content}\nendstream")
}

// Without `marks_each_box`, the markings come last, on a page for each piece.
pub fn run_pdf(design: Design, marks_each_box: Bool) -> Text {
  // The first two objects are the catalog and the list of pages, which are filled in last.
  var objects = Objects { bodies: ["", ""] }
  var layers = List<Text>()
  var pages = List<Text>()
  var titles = ""
  for name in ["Artwork"] + Marking.all.map(marking => marking.label) {
    layers.push(objects.add("<< /Type /OCG /Name ({name}) >>"))
  }

  // A piece's pages all refer to one stream of its shared artwork, and one of its markings.
  (carton, parts) = (design.carton(), parts_by_piece(design))
  var shared = Map<Int, Text>(), marks = Map<Int, Text>()
  for piece, part in parts {
    shared[piece] = objects.add_stream(layer(0, part.page, filled(part.inks)))
    lines = part.markings.map((marking, shape) => stroked(marking, shape, part.page))
    marks[piece] = objects.add_stream(lines.join("\n"))
  }

  common = objects.add(resources(layers))
  for sheet in sheets_of(design) {
    page = parts[sheet.piece].page
    own = objects.add_stream(layer(0, page, filled(own_inks(design, sheet))))
    artwork = "{shared[sheet.piece]} {own}"
    contents: Text = if marks_each_box { "{artwork} {marks[sheet.piece]}" } else { artwork }
    titles.add("{pages.size} << /P ({caption.title(carton, sheet.serial, sheet.piece)}) >> ")
    pages.push(objects.add(page_object(page, common, contents)))
  }

  if not marks_each_box {
    for piece, part in parts {
      titles.add("{pages.size} << /P ({caption.title(carton, "Markings", piece)}) >> ")
      pages.push(objects.add(page_object(part.page, common, marks[piece])))
    }
  }

  objects.bodies[0] = catalog(layers.join(" "), titles)
  objects.bodies[1] = "<< /Type /Pages /Count {pages.size} /Kids [{pages.join(" ")}] >>"
  objects.file()
}

fn page_object(page: Rect, common: Str, contents: Str) -> Text {
  size = "/MediaBox [0 0 {in_points(page.width())} {in_points(page.height())}]"
  "<< /Type /Page /Parent 2 0 R {size} /Resources {common} /Contents [{contents}] >>"
}

// A page that's scaled to fit the printer would make a box that doesn't fit the product.
fn catalog(layers: Str, page_titles: Str) -> Text {
  """
    << /Type /Catalog /Pages 2 0 R /ViewerPreferences << /PrintScaling /None >>
    /OCProperties << /OCGs [{layers}] /D << /Order [{layers}] >> >>
    /PageLabels << /Nums [{page_titles}] >> >>
    """
}

fn resources(layers: [Text]) -> Text {
  var properties = "", spot_colors = ""
  for i, reference in layers { properties.add("/Layer{i} {reference} ") }
  for marking in Marking.all {
    color = colors.parse(marking.color) else panic("a marking has a misspelled color")
    tint = "<< /FunctionType 2 /Domain [0 1] /N 1 /C0 [1 1 1] /C1 [{channels(color)}] >>"
    spot_colors.add("/{marking.label} [/Separation /{marking.label} /DeviceRGB {tint}] ")
  }

  // Overprinting stops a marking from leaving a white line in the artwork under it.
  overprint = "/Overprint << /OP true /op true /OPM 1 >>"
  "<< /Properties << {properties}>> /ColorSpace << {spot_colors}>> /ExtGState << {overprint} >> >>"
}

fn Objects.file(self) -> Text {
  var file = "%PDF-1.6\n", index = "0 {@bodies.size + 1}\n0000000000 65535 f \n"
  for i, body in @bodies {
    index.add("{file.size.zero_pad(10)} 00000 n \n")
    file.add("{i + 1} 0 obj\n{body}\nendobj\n")
  }

  trailer = "<< /Size {@bodies.size + 1} /Root 1 0 R >>"
  "{file}xref\n{index}trailer\n{trailer}\nstartxref\n{file.size}\n%%EOF\n"
}

fn in_points(length: Int) -> Text { (F64(length) / 1000.0 * points_a_mm).to_fixed(3) }

// A PDF measures in points from the bottom left. Inside a layer, it's the sheet's millimeters.
fn layer(number: Int, page: Rect, content: Str) -> Text {
  scale = points_a_mm.to_fixed(6)
  matrix = "{scale} 0 0 -{scale} {in_points(-page.left)} {in_points(page.bottom)} cm"
  "/OC /Layer{number} BDC q {matrix}\n{content}Q EMC"
}

fn filled(inks: [Ink]) -> Text {
  inks
    .filter(ink => not ink.shape.is_empty())
    .map(ink => "{channels(ink.color)} rg\n{path(ink.shape)}f\n")
    .join("")
}

fn stroked(marking: Marking, lines: [Step], page: Rect) -> Text {
  dashes = if marking == :crease { "[2 1] 0 d" } else { "[] 0 d" }
  pen = "/Overprint gs /{marking.label} CS 1 SCN 0.2 w {dashes}"

  // A piece may have no glue or no crease, and it's an error to stroke nothing.
  layer(1 + Int(marking), page, if lines.is_empty() { "" } else { "{pen}\n{path(lines)}S\n" })
}

fn channels(color: Color) -> Text {
  [color.red(), color.green(), color.blue()]
    .map(level => (F64(level) / 255.0).to_fixed(3))
    .join(" ")
}

// A PDF has only cubic curves. A quadratic is one whose control points are two thirds of the way
// from each end to its own.
fn path(shape: [Step]) -> Text {
  var text = "", pen = point(0, 0)
  for step in shape {
    text.add(match step {
      :move(at) => "{pair(at)} m\n"
      :line(at) => "{pair(at)} l\n"
      :curve(control, end) =>
        "{pair(toward(pen, control))} {pair(toward(end, control))} {pair(end)} c\n"
      :close => "h\n"
    })

    pen = step.end() else pen
  }

  text
}

fn toward(from: Point, control: Point) -> Point {
  point((from.x + 2 * control.x) / 3, (from.y + 2 * control.y) / 3)
}

fn pair(at: Point) -> Text { "{in_mm(at.x)} {in_mm(at.y)}" }
