// Which block is selected, and what can be done to it.
import browser
import ./art/block { Block, Content }
import ./art/position { middle }
import ./box/panels { Face }
import ./design/arranging { in_free_spot, new_block, nudged }
import ./geometry/plane { Side }
import ./studio
import ./viewer

pub table Tab | label: Str {
  box         | "Box"
  blocks      | "Blocks"
  colors      | "Colors"
  run         | "Run"
}

pub var tab = Tab.box
var selected_id: Int? = none

// It's none once the block has gone, as after an Undo.
pub live selected: Block? = if @selected_id is some(id) {
  studio.design.blocks.get(id)
} else {
  none
}

pub live can_remove = @selected is some(block) and studio.design.blocks.can_remove(block.id)

// A field that's removed never hands over what was typed in it, so it's made to do that first.
pub action open(chosen: Tab) {
  restart if running

  if chosen != @tab { await finish_entry() }
  @tab = chosen
}

// Puts what's being typed into the design.
pub fn finish_entry() {
  field = document.active_element?.as<HTMLInputElement>() else return
  field.blur()
  await next_draw()
}

pub fn select(id: Int) {
  @selected_id = id
  open(:blocks)
}

pub fn deselect() { @selected_id = none }

// Selects a block, and turns the model to where it is.
pub fn show(id: Int) {
  select(id)
  if @selected?.position_on(studio.sizing.style) is some(position) { viewer.look_at(position.face) }
}

pub fn add(block: Block) {
  var id = 0
  studio.change(design => id = design.blocks.add(block))
  select(id)
}

pub fn add_to_facing_side(content: Content) {
  face = viewer.facing
  add(in_free_spot(studio.design, new_block(studio.carton, content, face)))
  viewer.look_at(face)
}

// A burst of changes to the same `aspect` of a block is undone as one.
pub fn change(make_change: fn(edit Block), aspect: Str? = none) {
  var block = copy @selected else return
  make_change(edit block)
  part_of: Text? = if aspect is some(name) { "{name} of block {block.id}" } else { none }
  studio.change(design => design.blocks.update(block), part_of: part_of)
}

pub fn move_to(face: Face) {
  design = copy studio.design
  change(block => {
    (block.position.face, block.position.spot) = (face, middle)
    block = in_free_spot(design, block)
  })

  viewer.look_at(face)
}

pub fn nudge(toward: Side, distance: Int) {
  design = copy studio.design
  change(block => block = nudged(design, block, toward, distance), aspect: "spot")
}

pub fn turn() {
  change(block => block.position.up = block.position.up.clockwise())
}

pub fn duplicate() {
  block = copy @selected else return
  add(in_free_spot(studio.design, Block { ..block, id: 0 }))
}

pub fn remove() {
  id = @selected?.id else return
  studio.change(design => design.blocks.remove(id))
  if @selected is none { deselect() }
}
