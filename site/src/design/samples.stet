// The designs that someone starts from.
import ../art/block { Block, BlockSize, Content }
import ../art/blocks { Blocks }
import ../art/position { Share, Spot, Position }
import ../art/scheme { Preset }
import ../art/serials { Run }
import ../art/stripes { Stripe }
import ../box/carton { Sizing }
import ../box/panels { Face }
import ../geometry/plane { Side, mm }
import ./design { Design }

// Its pattern fits on both A4 and US Letter.
pub fn blank() -> Design {
  Design {
    sizing: Sizing {
      style: :tuck,
      width: 66 * mm,
      height: 88 * mm,
      depth: 32 * mm,
      thickness: 400,
      allowance: mm,
    },
    run: Run { prefix: "SN-", first: 1, count: 10 },
    scheme: Preset.paper.scheme(),
    stripes: [],
    blocks: Blocks(),
  }
}

// A first visit shows a finished box, since that's quicker to change than to explain.
pub fn example() -> Design {
  features = "Smoke, dust and humidity\nA year on one charge\nWi-Fi and Thread\nOpen firmware"
  small_print = "Engineering prototype. Not for resale.\nDesigned and built by hand."
  var blocks = Blocks()
  for block in [
    Block { ..on(:front, 5000, 2300, :name("Wren"), 20 * mm), font: :bold },
    on(:front, 5000, 3900, :note("The pocket air monitor"), 5 * mm),
    Block {
      ..on(:top, 5000, 5000, :name("Hello, fresh air."), 7 * mm),
      font: :bold,
      tone: :accent,
    },
    Block { ..on(:right, 5000, 2400, :name("Wren"), 11 * mm, up: :right), font: :bold },
    on(:back, 5000, 2400, :features(features), 4400),
    on(:left, 5000, 1500, :symbol(:this_way_up), 12 * mm),
    on(:left, 5000, 3500, :symbol(:battery), 12 * mm),
    on(:back, 5000, 9300, :note(small_print), 2600),
  ] {
    _ = blocks.add(block)
  }

  Design {
    ..blank(),
    run: Run { prefix: "WREN-", first: 1, count: 10 },
    scheme: Preset.harbor.scheme(),
    stripes: [
      Stripe { course: :belt, position: 6900, width: 11 * mm, tone: :accent, slant: 25 },
      Stripe { course: :belt, position: 5800, width: 1500, tone: :second, slant: 25, lines: 3 },
    ],
    blocks,
  }
}

fn on(face: Face, x: Share, y: Share, content: Content, size: BlockSize, up: Side = :top) -> Block {
  Block { id: 0, content, position: Position { face, spot: Spot { x, y }, up }, size }
}
