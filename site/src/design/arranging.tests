import ../art/serials { Run }
import ../helpers { block_on, gadget_sizing }
import ./samples

fn empty_box() -> Design { Design { ..samples.blank(), sizing: gadget_sizing(:tuck) } }

fn center(design: Design, block: Block) -> Point {
  frame_of(design, block, design.run.last_serial())?.area.center() else panic("it's printed")
}

test "new blocks make room for each other" {
  var design = empty_box()
  for _ in 0..4 {
    _ = design.blocks.add(in_free_spot(design, new_block(design.carton(), :name("Name"), :front)))
  }

  expect design.blocks_on(:front).map(block => block.position.spot.y) == [5000, 4000, 6000, 3000]
}

test "a free spot is free on every box, though the label changes when its number gains a digit" {
  var design = Design { ..samples.blank(), run: Run { prefix: "", first: 9999, count: 2 } }
  label = block_on(:front, :serial, 8 * mm)
  note = Block { ..label, content: :note("Not for resale"), size: each(2..=6) * mm }
  _ = design.blocks.add(label)
  _ = design.blocks.add(in_free_spot(design, note))
  for serial in design.run.serials() {
    [a, b] = design.blocks_on(:front).filter_map(block => {
      print_block(design.carton(), design.scheme, block, serial)?.frame.area
    }) else panic("both are printed")

    expect not a.grown(mm).overlaps(b)
  }
}

test "the serial label is found before a name that lies under it" {
  var design = empty_box()
  _ = design.blocks.add(new_block(design.carton(), :name("Name"), :bottom))
  expect block_at(design, :bottom, design.carton().area(:bottom).center(), "SN-0001")?.is_serial()
    == true
  expect block_at(design, :front, design.carton().area(:front).center(), "SN-0001") is none
}

test "a nudge to the right on the lid goes left on the sheet, even from the very edge" {
  design = empty_box()
  var block = new_block(design.carton(), :name("Hi"), :top)
  block.position.spot.x = 0
  (before, after) = (center(design, block), center(design, nudged(design, block, :right, mm)))
  expect (after.x - (before.x - mm)).abs() < 10 and after.y == before.y
}

expect snapped(Spot { x: 5200, y: 4700 }) == Spot { x: 5000, y: 4700 }
