// The product's size, the card and the style of box.
import ../box/panels { Style }
import ../geometry/plane { in_mm }
import ../geometry/solid { Point3 }
import ../studio { change }
import ./fields { LengthField }
import ./paper_field { PaperField }

pub view BoxPanel() {
  carton = studio.carton

  <h2>"Your product"</h2>
  <div class="fields three">
    <LengthField length={:width}/>
    <LengthField length={:height}/>
    <LengthField length={:depth}/>
  </div>
  <h2>"Style"</h2>
  <div class="fields" role="group" aria-label="Style">
    for style in Style.all {
      <button
        class="choice"
        aria-pressed={studio.sizing.style == style}
        on.click={change(it => it.sizing.style = style)}
      >
        <Sketch style={style}/>
        {style.label}
      </button>
    }
  </div>
  if studio.sizing.style == :tuck {
    <label>
      <input
        type="checkbox"
        role="switch"
        checked={studio.sizing.has_notch}
        on.change={change(it => it.sizing.has_notch = checked)}
      />
      "Thumb notch"
    </label>
  }
  <h2>"Card and fit"</h2>
  <div class="fields">
    <LengthField length={:thickness}/>
    <LengthField length={:allowance}/>
  </div>
  <p class="hint">
    "Card of 300 g/m² is about 0.4 mm thick. The allowance is the gap on each side of the product, with every flap folded in."
  </p>
  <h2>"Your printer"</h2>
  <PaperField id="box-paper"/>
  <h2>"Your box"</h2>
  <dl class="figures">
    <dt>"Free inside"</dt><dd>{dimensions(carton.inside())}</dd>
    <dt>"Outside"</dt><dd>{dimensions(carton.outside())}</dd>
    for piece in carton.pieces() {
      bounds = carton.bounds_of(piece)
      <dt>
        if carton.split == :one { "Flat pattern" } else { "Piece {piece}" }
      </dt>
      <dd>"{in_mm(bounds.width())} × {in_mm(bounds.height())} mm"</dd>
    }
  </dl>
}

fn dimensions(size: Point3) -> Text { "{in_mm(size.x)} × {in_mm(size.y)} × {in_mm(size.z)} mm" }

view Sketch(style: Style) {
  <svg class="sketch" viewBox="0 0 64 48" aria-hidden="true">
    match style {
      :tuck => <path d="M16 22h24v23H16zM40 22l9-6v23l-9 6M16 22l9-6h24M25 16l-2-10h24l2 10M23 6l-3-3h23l4 3"/>
      :sleeve => <path d="M14 20h30v21H14zM14 20l11-9h30l-11 9M55 11v21l-11 9M44 32h11"/>
    }
  </svg>
}
