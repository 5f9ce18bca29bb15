// The flat cutting pattern, as it will be exported.
import extra/zoomable { Zoomable }
import ../art/backdrop { backdrop }
import ../box/carton { Carton }
import ../box/die { Marking }
import ../dragging
import ../geometry/plane { Rect, in_mm, mm }
import ../geometry/shape { svg_path }
import ../studio
import ./inks { Inks, PrintedBlock }

pub view Pattern() {
  var shows_artwork = true
  var hidden: List<Marking> = []
  live stripes = studio.design.stripes
  live ground = studio.carton.pieces()
    .flat_map(piece => backdrop(studio.carton, piece, studio.scheme, @stripes))

  fn toggle(marking: Marking, is_shown: Bool) {
    @hidden.retain(other => other != marking)
    if not is_shown { @hidden.push(marking) }
  }

  <section class="pattern" aria-label="Flat pattern">
    <h2>"Flat pattern"</h2>
    <div class="sheet">
      <Zoomable label="The flat sheet" fills>
        <svg
          id="sheet"
          viewBox={shown_area(studio.carton).view_box()}
          role="img"
          aria-label="The unfolded box"
        >
          <path class="card" d={marking_path(:cut)}/>
          if @shows_artwork {
            <g class="backdrop"><Inks inks={@ground}/></g>
            for block in dragging.preview.blocks_in_order() { <PrintedBlock block={block}/> }
          } else {
            <PanelNames/>
          }
          if studio.carton.split != :one { <PieceNumbers/> }
          for marking in Marking.all if not @hidden.has(marking) {
            <path class="marking {marking.name}" stroke={marking.color} d={marking_path(marking)}/>
          }
        </svg>
      </Zoomable>
    </div>
    <div class="layers" role="group" aria-label="Layers">
      <label><input type="checkbox" checked={edit @shows_artwork}/>"Artwork"</label>
      for marking in Marking.all {
        <label>
          <input
            type="checkbox"
            checked={not @hidden.has(marking)}
            on.change={toggle(marking, checked)}
          />
          {marking.label}
          <i class="key {marking.name}" style.color={marking.color}></i>
        </label>
      }
    </div>
  </section>
}

// The pieces' numbers keep their size on screen, however large the box is.
fn number_size(carton: Carton) -> Int {
  max(carton.bounds().width(), carton.bounds().height()) / 25
}

fn shown_area(carton: Carton) -> Rect {
  area = carton.bounds().grown(8 * mm)
  if carton.split == :one { area } else { Rect { ..area, top: area.top - number_size(carton) } }
}

view PieceNumbers() {
  for piece in studio.carton.pieces() {
    bounds = studio.carton.bounds_of(piece)
    <text
      class="piece-number"
      x={in_mm(bounds.center().x)}
      y={in_mm(bounds.top - 6 * mm)}
      font-size={in_mm(number_size(studio.carton))}
    >
      "{piece}"
    </text>
  }
}

fn marking_path(kind: Marking) -> Text {
  svg_path(studio.carton.pieces().flat_map(piece => die.marking(studio.carton, piece, kind)))
}

// With the artwork hidden, each panel shows its name and its size.
view PanelNames() {
  for panel in studio.carton.panels() {
    area = studio.carton.area(panel)
    (width, height) = (F64(area.width()) / 1000.0, F64(area.height()) / 1000.0)
    (x, y) = (F64(area.center().x) / 1000.0, F64(area.center().y) / 1000.0)
    turn = if height > width * 1.6 { -90 } else { 0 }
    <g
      class="panel-name"
      transform="translate({x} {y}) rotate({turn})"
      font-size={min(max(width, height) / 9.0, min(width, height) / 3.2)}
    >
      <text dy="-0.15em">{panel.label}</text>
      <text dy="1.05em" class="size">"{width.round_to(2)} × {height.round_to(2)}"</text>
    </g>
  }
}
