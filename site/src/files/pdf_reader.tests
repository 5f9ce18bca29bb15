// Reads a PDF as a printer does. It shares no code with the writer, and stops at anything that it
// doesn't know, since that might move or hide some ink.
import colors { Color, rgb }
import ../geometry/plane { Point, point }
import ../geometry/shape { Step }
import ./print_shop { Painted, Printout }

// A curve's control point is worked back from handles that were rounded to the micrometer.
pub const pdf_rounding = 4

pub fn between(text: Str, before: Str, after: Str) -> Text {
  rest = text.cut_text(before).1 else panic("there's no {before}")
  rest.cut_text(after).0
}

fn number(text: Str) -> Int { text.trim().to_int() else panic("{text} isn't a number") }

// Finds an object as a reader does, by the index at the end of the file.
fn object(pdf: Str, id: Int) -> Text {
  index_at = number(between(pdf, "startxref\n", "\n"))
  entry = pdf[index_at..].lines()[2 + id]
  body =
    pdf[number(entry.cut(' ').0)..].strip_prefix("{id} 0 obj\n") else panic("the index is wrong")
  body.cut_text("\nendobj").0
}

fn referenced(list: Str) -> List<Int> {
  list.split_text(" 0 R").list().filter(id => not id.is_blank()).map(number)
}

// The object that a key of a dictionary refers to.
fn follow(pdf: Str, dictionary: Str, name: Str) -> Text {
  object(pdf, number(between(dictionary, "{name} ", " 0 R")))
}

pub fn read_catalog(pdf: Str) -> Text { follow(pdf, between(pdf, "trailer", "startxref"), "/Root") }

// The layers that a viewer lets someone turn on and off.
pub fn layer_names(pdf: Str) -> List<Text> {
  ids = referenced(between(read_catalog(pdf), "/OCGs [", "]"))
  expect referenced(between(read_catalog(pdf), "/Order [", "]")) == ids
  ids.map(id => between(object(pdf, id), "/Name (", ")"))
}

// What a viewer calls each page.
pub fn page_titles(pdf: Str) -> List<Text> {
  entries = between(read_catalog(pdf), "/Nums [", "]").split_text(" >> ").list()
  List.filled_by(entries.size - 1, i => between(entries[i], "{i} << /P (", ")"))
}

fn page_objects(pdf: Str) -> List<Text> {
  list = follow(pdf, read_catalog(pdf), "/Pages")
  kids = referenced(between(list, "/Kids [", "]"))
  expect kids.size == number(between(list, "/Count ", " "))
  kids.map(id => object(pdf, id))
}

fn commands(pdf: Str, page: Str) -> Text {
  referenced(between(page, "/Contents [", "]")).map(id => stream(object(pdf, id))).join("\n")
}

// The commands that draw each page.
pub fn pages(pdf: Str) -> List<Text> { page_objects(pdf).map(page => commands(pdf, page)) }

fn stream(body: Str) -> Text {
  content = between(body, "stream\n", "\nendstream")
  expect content.size == number(between(body, "/Length ", " "))
  content
}

pub fn read_pdf(pdf: Str) -> List<Printout> {
  page_objects(pdf).map(page => {
    expect page.words().list().filter(word => word.starts_with("/"))
      == ["/Type", "/Page", "/Parent", "/MediaBox", "/Resources", "/Contents"]
    ["0", "0", width, height] =
      between(page, "/MediaBox [", "]").words().list() else panic("the paper doesn't start at zero")
    Printout {
      width: micrometers(decimal(width)),
      height: micrometers(decimal(height)),
      painted: painted(pdf, page, decimal(height)),
    }
  })
}

fn decimal(word: Str) -> F64 { word.to_float() else panic("{word} isn't a number") }

fn micrometers(points: F64) -> Int { (points * 25_400.0 / 72.0).round().to_int_clamped() }

// What `q` saves and `Q` brings back. `scale` and `zero` lead to points from the paper's top left.
data Pen { scale: (F64, F64), zero: (F64, F64), fill: Color? = none, spot_color: Text = "" }

fn Pen.on_paper(self, x: Str, y: Str) -> (F64, F64) {
  (@zero.0 + @scale.0 * decimal(x), @zero.1 + @scale.1 * decimal(y))
}

fn Pen.at(self, x: Str, y: Str) -> Point {
  (across, down) = @on_paper(x, y)
  point(micrometers(across), micrometers(down))
}

fn painted(pdf: Str, page: Str, height: F64) -> List<Painted> {
  (resources, content) = (follow(pdf, page, "/Resources"), commands(pdf, page))
  var pen = Pen { scale: (1.0, -1.0), zero: (0.0, height) }, saved = List<Pen>()
  var found = List<Painted>(), shape = List<Step>(), layer = ""
  var words = List<Str>()
  for word in content.words() {
    words.push(word)
    if word[0] is not 'a'..='z' | 'A'..='Z' { continue }
    match words[..] {
      ["/OC", name, "BDC"] => layer = between(follow(pdf, resources, name), "/Name (", ")")
      ["EMC"] => layer = ""
      ["q"] => saved.push(pen)
      ["Q"] => pen = saved.pop() else panic("nothing was saved")
      [a, "0", "0", d, e, f, "cm"] => {
        pen.zero = pen.on_paper(e, f)
        pen.scale = (pen.scale.0 * decimal(a), pen.scale.1 * decimal(d))
      }
      [red, green, blue, "rg"] => pen.fill = rgb(level(red), level(green), level(blue))
      [name, "CS"] => pen.spot_color = between(resources, "{name} [/Separation /", " ")
      ["/Overprint", "gs"] | ["1", "SCN"] | ["0.2", "w"] | [.., "d"] => {}
      [x, y, "m"] => shape.push(:move(pen.at(x, y)))
      [x, y, "l"] => {
        _ = current_point(shape)
        shape.push(:line(pen.at(x, y)))
      }
      [x1, y1, x2, y2, x, y, "c"] =>
        shape.push(quadratic(current_point(shape), pen.at(x1, y1), pen.at(x2, y2), pen.at(x, y)))
      ["h"] => shape.push(:close)
      ["f"] => found.push(Painted { layer, fill: pen.fill, shape: replace(edit shape, []) })
      ["S"] => {
        expect pen.spot_color == layer
        found.push(Painted { layer, fill: none, shape: replace(edit shape, []) })
      }
      else => panic("an unknown command: {words.join(" ")}")
    }

    words.clear()
  }

  expect shape.is_empty() and saved.is_empty() and words.is_empty()
  found
}

fn level(word: Str) -> u8 { u8((decimal(word) * 255.0).round().to_int_clamped()) }

// Closing an outline takes the pen back to where it began.
fn current_point(shape: [Step]) -> Point {
  step = if shape.last() == Step.close {
    shape.last_where(it => it is :move(_))
  } else {
    shape.last()
  }

  step?.end() else panic("a line has no start")
}

// A cubic curve is a quadratic one if both of its handles point to the same control point. Each
// handle is rounded to the micrometer, and so is each end.
fn quadratic(start: Point, first: Point, second: Point, end: Point) -> Step {
  control = point((3 * first.x - start.x) / 2, (3 * first.y - start.y) / 2)
  other = point((3 * second.x - end.x) / 2, (3 * second.y - end.y) / 2)
  expect (control.x - other.x).abs() <= 5 and (control.y - other.y).abs() <= 5
  :curve(control, end)
}
