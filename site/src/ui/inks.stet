// Draws artwork in an <svg> whose units are the sheet's millimeters.
import ../art/block { Block, no_serial }
import ../art/drawing { Ink }
import ../art/placing { print_block }
import ../design/arranging { grip_margin }
import ../editor
import ../geometry/shape { polygon, svg_path }
import ../studio

pub view Inks(inks: List<Ink>) {
  for i, ink in inks key i { <path fill={ink.color} d={svg_path(ink.shape)}/> }
}

pub view PrintedBlock(block: Block) {
  live serial = if block.is_serial() { studio.serial } else { no_serial }
  live placed = print_block(studio.carton, studio.scheme, block, @serial)

  if @placed is some(placed) {
    // The list of blocks does for a keyboard what this click does for a pointer.
    <g
      role="presentation"
      class="block"
      data-block={block.title()}
      on.click={editor.show(block.id)}
    >
      <Inks inks={placed.inks}/>
      <path
        class="handle"
        class.selected={editor.selected?.id == block.id}
        d={svg_path(polygon(placed.frame.area.grown(grip_margin).corners()))}
      />
    </g>
  }
}
