import test_tabs { css }
import ../box/panels { Style }
import ../design/design { Design }
import ../design/samples
import ../files/print_shop { two_labels }
import ../helpers { around, block_on, gadget_sizing }
import ../page_helpers { look_at, open_with, shown_artwork }

with test_tabs

test "each panel of the model has the blocks that the flat pattern has there, and no others" {
  for style in [Style.tuck, :sleeve] {
    design = two_labels(gadget_sizing(style))
    tab = open_with(design)

    // The sheet has two coats of a background and two stripes under its blocks.
    on_sheet = shown_artwork(tab, "#sheet", ".backdrop")[6..]
    for panel in design.carton().panels() {
      area = design.carton().area(panel)
      ground = coat(design.carton(), design.scheme, design.stripes, [panel], mm)
      blocks = on_sheet.filter(it => area.overlaps(around(it.shape.filter_map(step => step.end()))))
      expect shown_artwork(tab, "[data-panel={panel.name}]", ".print")
          .map(it => (it.fill, it.shape))
        == ground.map(it => (some(it.color), it.shape)) + blocks.map(it => (it.fill, it.shape))
    }

    tab.close()
  }
}

test "the browser draws every face the right way up, and not mirrored" {
  set_time_limit(120s)
  for style in [Style.tuck, :sleeve] {
    var design = Design { ..samples.blank(), sizing: gadget_sizing(style) }
    for face in style.faces() {
      for (name, x, y) in [("A", 0, 0), ("B", whole, 0), ("C", 0, whole)] {
        _ = design.blocks.add(block_on(face, :name(name), 3 * mm, spot: Spot { x, y }))
      }
    }

    tab = open_with(design)
    for face in style.faces() {
      look_at(tab, face.label)
      [a, b, c] = ["A", "B", "C"].map(
        name => tab.bounding_box(css("[data-panel={face.name}] [data-block={name}]"))
      ) else panic("there are three")
      expect b.x - a.x > 2.0 * (b.y - a.y).abs() and c.y - a.y > 2.0 * (c.x - a.x).abs()
    }

    tab.close()
  }
}
