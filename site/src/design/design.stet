// Everything that someone decides about their box. It's what the browser saves, and what a
// design's file holds.
import json { Json }
import ../art/block { Block }
import ../art/blocks { Blocks }
import ../art/scheme { Scheme }
import ../art/serials { Run }
import ../art/stripes { Stripe }
import ../box/carton { Carton, Sizing }
import ../box/panels { Face }
import ../box/paper { PaperChoice }
import ../geometry/plane { Rect }

pub data Design {
  sizing: Sizing,
  run: Run,
  scheme: Scheme,
  stripes: List<Stripe>,
  blocks: Blocks,
  paper: PaperChoice = :automatic,
}

// The sizing was called a carton before a box could be in pieces, and saved designs still say so.
pub Design is Json { sizing as "carton" }

pub fn Design.carton(self) -> Carton { @sizing.carton(@paper.split_for(@sizing)) }

// Where the paper lies under one piece.
pub fn Design.page(self, piece: Int) -> Rect { @paper.page(@carton(), piece) }

// Serial labels are printed last, so that nothing can cover one.
pub fn Design.blocks_in_order(self) -> List<Block> {
  claim is_permutation(result, @blocks.all)
  claim every later in 0..result.size {
    every earlier in 0..later {
      if result[earlier].content is :serial { result[later].content is :serial }
    }
  }

  @blocks.all.sorted_by(block => block.is_serial())
}

pub fn Design.blocks_on(self, face: Face) -> List<Block> {
  claim every block in @blocks.all {
    result.has(block) == (block.position_on(@sizing.style) is some(it) and it.face == face)
  }

  @blocks_in_order().filter(block => block.position_on(@sizing.style)?.face == face)
}

// A block goes wherever its face does.
pub fn Design.blocks_on_piece(self, piece: Int) -> List<Block> {
  claim every block in @blocks.all {
    result.has(block)
      == (block.position_on(@sizing.style) is some(it)
        and @carton().panels_on(piece).has(it.face.panel()))
  }

  carton = @carton()
  @blocks.all.filter(block => {
    block.position_on(@sizing.style) is some(it) and carton.piece_of(it.face.panel()) == piece
  })
}

// What to call the design in a list.
pub fn Design.title(self) -> Text {
  for block in @blocks.all {
    if block.content is :name(words) and not words.is_blank() { return block.title() }
  }

  "Unnamed box"
}
