// A block that's being carried over the model. The design doesn't change until it's dropped, so a
// drag that's cut short leaves no trace.
import widgets/toasts
import ./art/block { Block, Content }
import ./art/position { Position, face_frame }
import ./box/panels { Face }
import ./design/arranging { block_at, frame_of, new_block, snapped }
import ./design/design { Design }
import ./editor
import ./geometry/plane { Point, point }
import ./studio
import ./viewer

// A block that was on the box already. `grip` runs from the pointer to the block's middle, on the
// face where it was picked up.
data Held { id: Int, face: Face, grip: Point }

var held: Held? = none

// A block that's coming from the palette.
pub var fresh: Content? = none

// Where the block would land, if it were dropped now.
pub var target: Position? = none

pub live is_active = @held is not none or @fresh is not none

// The design as it would be after the drop.
pub live preview: Design = previewed(studio.design, @held, @fresh, @target)

fn previewed(design: Design, moving: Held?, content: Content?, landing: Position?) -> Design {
  var shown = design
  position = landing else return shown
  if moving is some(it) and design.blocks.get(it.id) is some(block) {
    shown.blocks.update(Block { ..block, position: Position { ..position, up: block.position.up } })
  } else if content is some(it) {
    _ = shown.blocks.add(Block { ..new_block(design.carton(), it, position.face), position })
  }

  shown
}

// Takes hold of the block at a point of the stage, if there is one.
pub fn grab(x: F64, y: F64) {
  hit = viewer.scene.pick(x, y) else return
  face = hit.face() else return
  block = block_at(studio.design, face, hit.at, studio.serial) else return
  center = frame_of(studio.design, block, studio.serial)?.area.center() else return
  @held = Held { id: block.id, face, grip: point(center.x - hit.at.x, center.y - hit.at.y) }
  editor.select(block.id)
}

pub fn bring(content: Content) {
  viewer.hold_still()
  @fresh = content
}

pub fn move_to(x: F64, y: F64) {
  @target = if landing_under(x, y) is some((face, at)) {
    grip = if @held is some(it) and it.face == face { it.grip } else { point(0, 0) }
    spot = face_frame(studio.carton, face).spot_at(point(at.x + grip.x, at.y + grip.y))
    Position { face, spot: snapped(spot), up: :top }
  } else if @held is none {
    none
  } else {
    @target
  }
}

// A block that's on the box stays on it. Off the faces, it slides along the edge of its last one.
fn landing_under(x: F64, y: F64) -> (Face, Point)? {
  if viewer.scene.pick(x, y) is some(hit) and hit.face() is some(face) { return (face, hit.at) }
  moving = try @held
  last = @target?.face else moving.face
  if not studio.carton.has_face(last) { return none }
  (last, (try viewer.scene.plate(last.panel()).point_under(x, y)).0)
}

// The pointer is somewhere other than the stage.
pub fn move_away() { @target = none }

pub fn drop() {
  if @fresh is some(content) {
    if @target is some(position) {
      editor.add(Block { ..new_block(studio.carton, content, position.face), position })
    } else {
      toasts.show("Drop it on an outside face. Flaps are glued or hidden, so nothing goes on them.")
    }
  } else {
    dropped = copy @preview
    studio.change(design => design = dropped)
  }

  cancel()
}

pub fn cancel() { (@held, @fresh, @target) = (none, none, none) }
