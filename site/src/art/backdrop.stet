// What's printed under the blocks: the background and the stripes.
import ../box/carton { Carton }
import ../box/die { bleed }
import ../box/panels { Panel }
import ../geometry/shape { polygon }
import ./drawing { Ink }
import ./scheme { Scheme }
import ./stripes { Stripe }

// The background and the stripes, on some panels and for `margin` round them.
pub fn coat(
  carton: Carton,
  colors: Scheme,
  stripes: [Stripe],
  panels: [Panel],
  margin: Int,
) -> List<Ink> {
  // Glue holds better on bare card.
  painted = panels.filter(panel => not panel.is_tab())
  ground = painted.flat_map(panel => polygon(carton.area(panel).grown(margin).corners()))
  var inks: List<Ink> = [Ink { color: colors.color(:ground), shape: ground }]
  for stripe in stripes {
    shape = painted.flat_map(panel => stripe.shape_on(carton, panel, margin))
    inks.push(Ink { color: colors.color(stripe.tone), shape })
  }

  inks.filter(ink => not ink.shape.is_empty())
}

// A panel's bleed also spills onto its neighbors, so a second coat paints each panel exactly.
pub fn backdrop(carton: Carton, piece: Int, colors: Scheme, stripes: [Stripe]) -> List<Ink> {
  panels = carton.panels_on(piece)
  coat(carton, colors, stripes, panels, bleed) + coat(carton, colors, stripes, panels, 0)
}

// Even the smallest tab has room for some glue, and no other panel's bleed reaches it.
pub proof fn bleed_misses_the_glue(carton: Carton, panel: Panel, glued: Panel) {
  require carton.has(panel) and not panel.is_tab()
  require carton.has(glued) and glued.is_tab()

  spec (patch, tab) = (die.glue_patch(carton, glued), carton.area(glued))
  claim tab.left < patch.left < patch.right < tab.right
  claim tab.top < patch.top < patch.bottom < tab.bottom
  claim not carton.area(panel).grown(bleed).overlaps(patch)
}
