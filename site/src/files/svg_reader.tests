// Reads an SVG file as a cutting machine does. It shares no code with the writer, and stops at any
// tag or attribute that it doesn't know, since that might move or hide some ink.
import colors
import ../geometry/plane { Point, point }
import ../geometry/shape { Shape, Step }
import ./print_shop { Painted, Printout }

pub fn read_svg(svg: Str) -> Printout {
  tags = svg.replace("'", `"`).split('<').list()[1..].map(tag)
  root = tags[0].1
  expect root.keys() == ["xmlns", "xmlns:inkscape", "width", "height", "viewBox"]
  expect [tags[0].0, tags[tags.size - 1].0] == ["svg", "/svg"]
  [width, height] = ["width", "height"].map(
    name => micrometers(root[name].strip_suffix("mm") else panic("it isn't in millimeters"))
  ) else panic("there are two")
  [left, top, view_width, view_height] =
    root["viewBox"].words().list().map(micrometers) else panic("a viewBox has four numbers")

  // So a unit is a millimeter.
  expect (view_width, view_height) == (width, height)

  var painted = List<Painted>(), layer = ""
  for (name, attributes) in tags[1..tags.size - 1] {
    match (name[..], attributes.keys().join(" ")[..]) {
      ("g", "id inkscape:groupmode inkscape:label") => layer = attributes["inkscape:label"]
      ("/g", "") => layer = ""
      ("path", "fill d" | "fill stroke stroke-width d") => {
        fill = if attributes["fill"] == "none" { none } else { colors.parse(attributes["fill"]) }
        expect (fill is none) == attributes.has("stroke")
        shape =
          read_path(attributes["d"]).map(step => step.mapped(at => point(at.x - left, at.y - top)))
        if not shape.is_empty() { painted.push(Painted { layer, fill, shape }) }
      }
      else => panic("an unknown tag: {name}")
    }
  }

  Printout { width, height, painted }
}

// A tag's name and its attributes.
fn tag(text: Str) -> (Text, Map<Text, Text>) {
  (name, rest) = text.cut('>').0.cut(' ')
  parts = (rest else "").split('"').list()
  var attributes = Map<Text, Text>()
  for i in 0..parts.size / 2 {
    attributes[parts[2 * i].replace("=", "").trim()] = parts[2 * i + 1]
  }

  (name, attributes)
}

// Reads the `d` of a path whose unit is the millimeter.
pub fn read_path(path: Str) -> Shape {
  var marked: Text = path
  for letter in ["M", "L", "Q", "Z"] { marked = marked.replace(letter, "|{letter} ") }
  marked.split('|').list()[1..].map(command => match command.words().list()[..] {
    ["M", x, y] => Step.move(read_point(x, y))
    ["L", x, y] => :line(read_point(x, y))
    ["Q", x1, y1, x, y] => :curve(read_point(x1, y1), read_point(x, y))
    ["Z"] => :close
    else => panic("an unknown command: {command}")
  })
}

fn read_point(x: Str, y: Str) -> Point { point(micrometers(x), micrometers(y)) }

fn micrometers(word: Str) -> Int {
  ((word.to_float() else panic("{word} isn't a number")) * 1000.0).round().to_int_clamped()
}
