// A run as SVG files, for a cutting machine or a drawing program. They all have the same page, in
// millimeters, so they line up when they're laid over each other.
import markup
import ../art/design { Design }
import ../art/drawing { Ink }
import ../art/scheme { hex }
import ../box/die { Marking }
import ../geometry/plane { Rect, in_mm }
import ../geometry/shape { svg_path }
import ./zip { Entry }

// There's a file for each marking, one for each box, and a list of the serials.
pub fn run_files(design: Design, marks_each_box: Bool) -> List<Entry> {
  page = design.page(1)
  var entries = List<Entry>(), marks = List<Html>(), list = "box,serial\n"
  for marking in Marking.all {
    drawn = marking_layer(design, marking)
    entries.push(Entry { name: "{marking.name}.svg", content: document(page, drawn) })
    if marks_each_box { marks.push(drawn) }
  }

  (shared, all_marks) = (filled(design.shared_inks()), Html.join(marks))
  for box, serial in design.run.serials() {
    artwork = layer("Artwork", "{shared}{filled(design.label_inks(serial))}")
    entries.push(Entry {
      name: "boxes/{serial}.svg",
      content: document(page, "{artwork}{all_marks}"),
    })

    list.add("{box + 1},{serial}\n")
  }

  entries + [Entry { name: "serials.csv", content: list }]
}

fn document(page: Rect, layers: Html) -> Text {
  svg: Html = """
    <svg xmlns="http://www.w3.org/2000/svg" xmlns:inkscape="http://www.inkscape.org/namespaces/inkscape" width="{in_mm(page.width())}mm" height="{in_mm(page.height())}mm" viewBox="{page.view_box()}">
    {layers}
    </svg>
    """

  // Lettering is outlines, so there's no one's text in it that `xml()` would have to clean.
  svg.into_text()
}

fn layer(name: Str, paths: Html) -> Html {
  """
    <g id="{name}" inkscape:groupmode="layer" inkscape:label="{markup.attribute_text(name)}">{paths}</g>
    """
}

fn filled(inks: [Ink]) -> Html {
  var paths: Html = ""
  for ink in inks {
    paths.add("<path fill='{hex(ink.color)}' d='{svg_path(ink.shape)}'/>")
  }

  paths
}

// Lines are solid, since a cutting machine would take the dashes of a crease for perforations.
fn marking_layer(design: Design, marking: Marking) -> Html {
  outline = svg_path(die.marking(design.carton(), 1, marking))
  line: Html = "<path fill='none' stroke='{marking.color}' stroke-width='0.2' d='{outline}'/>"
  layer(marking.label, line)
}
