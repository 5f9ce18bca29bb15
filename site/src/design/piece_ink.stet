// The ink on each piece: what's the same on every box of the run, and what's each box's own.
import ../art/backdrop { backdrop }
import ../art/block { Block, no_serial }
import ../art/caption
import ../art/drawing { Ink }
import ../art/placing { Placed, print_block }
import ../box/paper { caption_strip }
import ./design { Design }
import ./sheets { Sheet }

// The ink that one block puts on the box that has this serial.
spec fn inks_of(design: Design, block: Block, serial: Str) -> [Ink] {
  placed = print_block(design.carton(), design.scheme, block, serial) else return []
  placed.inks
}

// Printing some blocks and then gathering their ink loses none of it.
proof fn gathers_every_ink(design: Design, blocks: [Block], serial: Str) {
  claim blocks
      .filter_map(block => print_block(design.carton(), design.scheme, block, serial))
      .flat_map(placed => placed.inks)
    == blocks.flat_map(block => inks_of(design, block, serial))

  if blocks.size > 0 { gathers_every_ink(design, blocks[..blocks.size - 1], serial) }
}

// The artwork that's the same on this piece of every box in the run.
pub fn shared_inks(design: Design, piece: Int) -> List<Ink> {
  // Each of its blocks but the labels is there in full, and nothing else is on top of the backdrop.
  claim result
    == backdrop(design.carton(), piece, design.scheme, design.stripes)
      + design.blocks_on_piece(piece)
        .filter(block => block.content is not :serial)
        .flat_map(block => inks_of(design, block, no_serial))

  (carton, others) =
    (design.carton(), design.blocks_on_piece(piece).filter(block => not block.is_serial()))
  proof gathers_every_ink(design, others, no_serial)
  placed = others.filter_map(block => print_block(carton, design.scheme, block, no_serial))
  prove placed.flat_map(it => it.inks)
    == others.flat_map(block => inks_of(design, block, no_serial))
  backdrop(carton, piece, design.scheme, design.stripes) + placed.flat_map(it => it.inks)
}

// The labels that go on top of a piece's shared artwork.
pub fn labels_on(design: Design, serial: Str, piece: Int) -> List<Placed> {
  claim result.size == design.blocks_on_piece(piece).count(block => block.content is :serial)
  claim result.flat_map(label => label.inks)
    == design.blocks_on_piece(piece)
      .filter(block => block.content is :serial)
      .flat_map(block => inks_of(design, block, serial))

  (carton, labels) =
    (design.carton(), design.blocks_on_piece(piece).filter(block => block.is_serial()))
  proof gathers_every_ink(design, labels, serial)
  placed = labels.filter_map(block => print_block(carton, design.scheme, block, serial))
  prove placed.flat_map(it => it.inks) == labels.flat_map(block => inks_of(design, block, serial))
  placed
}

// So every box has a label on one of its pieces, whatever its style.
pub proof fn labels_every_box(design: Design) {
  claim any piece in 1..=design.carton().split.count {
    design.blocks_on_piece(piece).count(block => block.content is :serial) > 0
  }

  if design.blocks.all.first_where(block => block.is_serial()) is some(label)
      and label.position_on(design.sizing.style) is some(position) {
    spec own = design.carton().piece_of(position.face.panel())
    prove design.blocks_on_piece(own).has(label)
  }
}

pub fn label_inks(design: Design, serial: Str, piece: Int) -> List<Ink> {
  // Each of the piece's labels is there in full, with this box's serial.
  claim result == design.blocks_on_piece(piece)
    .filter(block => block.content is :serial)
    .flat_map(block => inks_of(design, block, serial))

  labels_on(design, serial, piece).flat_map(label => label.inks)
}

pub fn caption_inks(design: Design, sheet: Sheet) -> List<Ink> {
  require 1 <= sheet.piece <= design.carton().split.count
  claim every ink in result {
    ink.is_in(caption_strip(design.carton(), sheet.piece, design.page(sheet.piece)))
  }

  carton = design.carton()
  if carton.split == :one { return [] }
  strip = caption_strip(carton, sheet.piece, design.page(sheet.piece))
  caption.lettered(caption.title(carton, sheet.serial, sheet.piece), strip)
}

// All the ink that differs from one box to the next.
pub fn own_inks(design: Design, sheet: Sheet) -> List<Ink> {
  label_inks(design, sheet.serial, sheet.piece) + caption_inks(design, sheet)
}
