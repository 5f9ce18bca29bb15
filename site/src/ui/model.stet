// The box in 3D. Each panel is a flat SVG of its part of the sheet, which CSS puts in place.
import ../art/backdrop { coat }
import ../art/block { Block }
import ../art/placing { round_the_notch, safe_area }
import ../art/position { whole, Spot, middle, Position, face_frame }
import ../box/die
import ../box/panels { Face, Panel }
import ../dragging
import ../geometry/plane { mm, point }
import ../geometry/shape { polygon, polyline, svg_path }
import ../model/folding { on_sheet }
import ../model/scene { Plate, eye_distance }
import ../studio
import ../viewer
import ./inks { Inks, PrintedBlock }

pub view Model() {
  live shows_product = studio.sizing.style == :sleeve or viewer.camera.folded < 1.0

  <div class="eye" style.perspective="{eye_distance}cqmin" aria-hidden="true">
    <div class="space">
      for panel in studio.carton.panels() { <Card panel={panel}/> }
      for face in Face.all if @shows_product {
        <OnPlate plate={viewer.scene.product_plate(face)}><div class="product"></div></OnPlate>
      }
    </div>
  </div>
}

view Card(panel: Panel) {
  live outline = svg_path(die.outline(studio.carton, panel))
  live stripes = studio.design.stripes
  live ground = coat(studio.carton, studio.scheme, @stripes, [panel], mm)
  live blocks: List<Block> = if panel.face() is some(face) {
    dragging.preview.blocks_on(face)
  } else {
    []
  }

  <OnPlate plate={viewer.scene.plate(panel)}>
    <svg
      viewBox={studio.carton.area(panel).view_box()}
      preserveAspectRatio="none"
      data-panel={panel.name}
    >
      <clipPath id="outline-{Int(panel)}"><path d={@outline}/></clipPath>
      <path class="bare" d={@outline}/>
      <g class="print" clip-path="url(#outline-{Int(panel)})">
        <Inks inks={@ground}/>
        for block in @blocks { <PrintedBlock block={block}/> }
        if dragging.target is some(target) and target.face.panel() == panel {
          <Guides target={target}/>
        }
      </g>
      <path class="rim" d={@outline}/>
    </svg>
  </OnPlate>
}

// Shows the margin that blocks keep, and the center lines that one has snapped to.
view Guides(target: Position) {
  frame = face_frame(studio.carton, target.face)
  safe = safe_area(studio.carton, target.face)

  <path class="guide" d={svg_path(polygon(safe.corners()))}/>
  if round_the_notch(studio.carton, target.face) is some(notch) {
    <path class="guide" d={svg_path(polygon(notch.shared_with(safe).corners()))}/>
  }
  if target.spot.x == middle.x {
    <path
      class="guide"
      d={svg_path(polyline([0, whole].map(y => frame.point_at(Spot { ..middle, y }))))}
    />
  }
  if target.spot.y == middle.y {
    <path
      class="guide"
      d={svg_path(polyline([0, whole].map(x => frame.point_at(Spot { ..middle, x }))))}
    />
  }
}

// Draws its children on a plate of the scene. CSS has z toward the eye, so every term that mixes z
// with x or y changes its sign.
view OnPlate(plate: Plate, children: view()) {
  scale = plate.scale()
  corner = plate.pose.transform_point(on_sheet(point(plate.area.left, plate.area.top)))
  axes = plate.pose.linear
  (x, y, z) = (axes.x.scale(1.0 / scale), axes.y.scale(1.0 / scale), axes.z.scale(1.0 / scale))

  <div
    class="plate"
    class.from-inside={not plate.shows_print()}
    style.width="{F64(plate.area.width()) * scale}cqmin"
    style.height="{F64(plate.area.height()) * scale}cqmin"
    style.filter="brightness({plate.brightness()})"
    style.transform="translate3d({corner.x}cqmin, {corner.y}cqmin, {-corner.z}cqmin) matrix3d({x.x}, {x.y}, {-x.z}, 0, {y.x}, {y.y}, {-y.z}, 0, {-z.x}, {-z.y}, {z.z}, 0, 0, 0, 0, 1)"
  >
    children()
  </div>
}
