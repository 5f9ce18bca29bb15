// Everything that someone decides about their box, and the artwork that follows from it.
import json { Json }
import ../box/carton { Carton, Sizing }
import ../box/panels { Face, Panel }
import ../box/paper { PaperChoice, caption_strip }
import ../geometry/plane { Rect, mm }
import ./backdrop { backdrop }
import ./block { Block }
import ./blocks { Blocks }
import ./caption
import ./drawing { Ink }
import ./placing { Placed, Zone, is_placed_at, place, print_block, room, round_the_notch }
import ./position { Position }
import ./scheme { Scheme }
import ./serials { Run }
import ./stripes { Stripe }

pub data Design {
  sizing: Sizing,
  run: Run,
  scheme: Scheme,
  stripes: List<Stripe>,
  blocks: Blocks,
  paper: PaperChoice = :automatic,
}

pub Design is Json { sizing as "carton" }

pub fn Design.carton(self) -> Carton { @sizing.carton(@paper.split_for(@sizing)) }

// Where the paper lies under one piece.
pub fn Design.page(self, piece: Int) -> Rect { @paper.page(@carton(), piece) }

// One piece of one box, which is printed on a sheet of its own.
pub data Sheet { serial: Text, piece: Int }

// They go box by box, with each box's pieces in order.
pub fn Design.sheets(self) -> List<Sheet> {
  spec pieces = @carton().split.count
  claim result.size == @run.count * pieces
  claim every box in 0..@run.count {
    every piece in 1..=pieces {
      result[box * pieces + piece - 1] == Sheet { serial: @run.serial(box), piece }
    }
  }

  // No box gets a piece twice.
  claim every later in 0..result.size {
    every earlier in 0..later { result[earlier] != result[later] }
  }

  (serials, count) = (@run.serials(), @carton().split.count)
  List.filled_by(serials.size * count, i => Sheet {
    serial: serials[i / count],
    piece: i % count + 1,
  })
}

// The ink that one block puts on the box that has this serial.
spec fn Design.inks_of(self, block: Block, serial: Str) -> [Ink] {
  placed = print_block(@carton(), @scheme, block, serial) else return []
  placed.inks
}

// Printing some blocks and then gathering their ink loses none of it.
proof fn Design.gathers_every_ink(self, blocks: [Block], serial: Str) {
  claim blocks
      .filter_map(block => print_block(@carton(), @scheme, block, serial))
      .flat_map(placed => placed.inks)
    == blocks.flat_map(block => @inks_of(block, serial))

  if blocks.size > 0 { @gathers_every_ink(blocks[..blocks.size - 1], serial) }
}

// Serial labels are printed last, so that nothing can cover one.
pub fn Design.blocks_in_order(self) -> List<Block> {
  claim is_permutation(result, @blocks.all)
  claim every later in 0..result.size {
    every earlier in 0..later {
      if result[earlier].content is :serial { result[later].content is :serial }
    }
  }

  @blocks.all.sorted_by(block => block.is_serial())
}

pub fn Design.blocks_on(self, face: Face) -> List<Block> {
  claim every block in @blocks.all {
    result.has(block) == (block.position_on(@sizing.style) is some(it) and it.face == face)
  }

  @blocks_in_order().filter(block => block.position_on(@sizing.style)?.face == face)
}

// A block goes wherever its face does.
pub fn Design.blocks_on_piece(self, piece: Int) -> List<Block> {
  claim every block in @blocks.all {
    result.has(block)
      == (block.position_on(@sizing.style) is some(it)
        and @carton().panels_on(piece).has(it.face.panel()))
  }

  carton = @carton()
  @blocks.all.filter(block => {
    block.position_on(carton.style) is some(it) and carton.piece_of(it.face.panel()) == piece
  })
}

// The artwork that's the same on this piece of every box in the run.
pub fn Design.shared_inks(self, piece: Int) -> List<Ink> {
  // Each of its blocks but the labels is there in full, and nothing else is on top of the backdrop.
  claim result
    == backdrop(@carton(), piece, @scheme, @stripes)
      + @blocks_on_piece(piece)
        .filter(block => block.content is not :serial)
        .flat_map(block => @inks_of(block, ""))

  (carton, others) = (@carton(), @blocks_on_piece(piece).filter(block => not block.is_serial()))
  proof @gathers_every_ink(others, "")
  placed = others.filter_map(block => print_block(carton, @scheme, block, ""))
  prove placed.flat_map(it => it.inks) == others.flat_map(block => @inks_of(block, ""))
  backdrop(carton, piece, @scheme, @stripes) + placed.flat_map(it => it.inks)
}

// The labels that go on top of a piece's shared artwork.
pub fn Design.labels(self, serial: Str, piece: Int) -> List<Placed> {
  claim result.size == @blocks_on_piece(piece).count(block => block.content is :serial)
  claim result.flat_map(label => label.inks)
    == @blocks_on_piece(piece)
      .filter(block => block.content is :serial)
      .flat_map(block => @inks_of(block, serial))

  (carton, labels) = (@carton(), @blocks_on_piece(piece).filter(block => block.is_serial()))
  proof @gathers_every_ink(labels, serial)
  placed = labels.filter_map(block => print_block(carton, @scheme, block, serial))
  prove placed.flat_map(it => it.inks) == labels.flat_map(block => @inks_of(block, serial))
  placed
}

// So every box has a label on one of its pieces, whatever its style.
pub proof fn Design.labels_every_box(self) {
  claim any piece in 1..=@carton().split.count {
    @blocks_on_piece(piece).count(block => block.content is :serial) > 0
  }

  if @blocks.all.first_where(block => block.is_serial()) is some(label)
      and label.position_on(@sizing.style) is some(position) {
    spec own = @carton().piece_of(position.face.panel())
    prove @blocks_on_piece(own).has(label)
  }
}

pub fn Design.label_inks(self, serial: Str, piece: Int) -> List<Ink> {
  // Each of the piece's labels is there in full, with this box's serial.
  claim result == @blocks_on_piece(piece)
    .filter(block => block.content is :serial)
    .flat_map(block => @inks_of(block, serial))

  @labels(serial, piece).flat_map(label => label.inks)
}

pub fn Design.caption_inks(self, sheet: Sheet) -> List<Ink> {
  require 1 <= sheet.piece <= @carton().split.count
  claim every ink in result {
    ink.is_in(caption_strip(@carton(), sheet.piece, @page(sheet.piece)))
  }

  carton = @carton()
  if carton.split == :one { return [] }
  strip = caption_strip(carton, sheet.piece, @page(sheet.piece))
  caption.lettered(caption.title(carton, sheet.serial, sheet.piece), strip)
}

// All the ink that differs from one box to the next.
pub fn Design.own_inks(self, sheet: Sheet) -> List<Ink> {
  @label_inks(sheet.serial, sheet.piece) + @caption_inks(sheet)
}

// What to call the design in a list.
pub fn Design.title(self) -> Text {
  for block in @blocks.all {
    if block.content is :name(words) and not words.is_blank() { return block.title() }
  }

  "Unnamed box"
}

// Files are called after the first name on the box.
pub fn Design.file_stem(self) -> Text {
  name = @blocks.all.first_where(block => block.content is :name(_))?.words() else ""
  var plain = ""
  for c in name.first_bytes(40).lower_ascii().bytes {
    plain.push(if c is 'a'..='z' | '0'..='9' { c } else { ' ' })
  }

  if plain.is_blank() { "box" } else { plain.words().list().join("-") }
}
