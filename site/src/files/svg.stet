// A run as SVG files, for a cutting machine or a drawing program. A piece's files all have the same
// page, in millimeters, so they line up when they're laid over each other.
import markup
import ../art/drawing { Ink }
import ../art/scheme { hex }
import ../box/die { Marking }
import ../design/design { Design }
import ../design/piece_ink { own_inks }
import ../design/sheets { sheets_of }
import ../geometry/plane { Rect, in_mm }
import ../geometry/shape { Step, svg_path }
import ./names { piece_file }
import ./piece_parts { parts_by_piece }
import ./zip { Entry }

// Each piece has a file for each marking and one for each box. A list of the serials comes last.
pub fn run_files(design: Design, marks_each_box: Bool) -> List<Entry> {
  (carton, parts) = (design.carton(), parts_by_piece(design))
  var entries = List<Entry>(), list = "box,serial\n"
  var shared = Map<Int, Html>(), marks = Map<Int, Html>()
  for piece, part in parts {
    var layers = List<Html>()
    for marking, lines in part.markings {
      drawn = marking_layer(marking, lines)
      entries.push(Entry {
        name: piece_file(carton, marking.name, piece),
        content: document(part.page, drawn),
      })

      if marks_each_box { layers.push(drawn) }
    }

    shared[piece] = filled(part.inks)
    marks[piece] = Html.join(layers)
  }

  for sheet in sheets_of(design) {
    artwork = layer("Artwork", "{shared[sheet.piece]}{filled(own_inks(design, sheet))}")
    entries.push(Entry {
      name: "boxes/{piece_file(carton, sheet.serial, sheet.piece)}",
      content: document(parts[sheet.piece].page, "{artwork}{marks[sheet.piece]}"),
    })
  }

  for box, serial in design.run.serials() { list.add("{box + 1},{serial}\n") }
  entries + [Entry { name: "serials.csv", content: list }]
}

fn document(page: Rect, layers: Html) -> Text {
  svg: Html = """
    <svg xmlns="http://www.w3.org/2000/svg" xmlns:inkscape="http://www.inkscape.org/namespaces/inkscape" width="{in_mm(page.width())}mm" height="{in_mm(page.height())}mm" viewBox="{page.view_box()}">
    {layers}
    </svg>
    """

  // Lettering is outlines, so there's no one's text in it that `xml()` would have to clean.
  svg.into_text()
}

fn layer(name: Str, paths: Html) -> Html {
  """
    <g id="{name}" inkscape:groupmode="layer" inkscape:label="{markup.attribute_text(name)}">{paths}</g>
    """
}

fn filled(inks: [Ink]) -> Html {
  var paths: Html = ""
  for ink in inks {
    paths.add("<path fill='{hex(ink.color)}' d='{svg_path(ink.shape)}'/>")
  }

  paths
}

// Lines are solid, since a cutting machine would take the dashes of a crease for perforations.
fn marking_layer(marking: Marking, lines: [Step]) -> Html {
  outline = svg_path(lines)
  if outline.is_empty() { return layer(marking.label, "") }
  line: Html = "<path fill='none' stroke='{marking.color}' stroke-width='0.2' d='{outline}'/>"
  layer(marking.label, line)
}
