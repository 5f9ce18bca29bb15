import ../art/barcode
import ../art/block { BlockSize }
import ../art/font { Font }
import ../art/position { Position, middle }
import ../art/scheme { black, white }
import ../art/serials { Run }
import ../art/stripes { Stripe }
import ../box/carton { Carton, Sizing }
import ../geometry/plane { mm, point }
import ../helpers { block_on, color_at, gadget_sizing }
import ../scanner { scan }
import ./samples

test "a scan of the printed label reads that box's serial" {
  design = Design { ..samples.blank(), sizing: gadget_sizing(:tuck) }
  for serial in design.run.serials() {
    [label] = labels_on(design, serial, 1) else panic("there's one label")
    (width, height) = label.frame.size()
    var runs: List<Int> = [0], last = white
    for x in 150..width by 300 {
      seen = color_at(label.inks, label.frame.to_sheet(point(x, height / 3))) else black
      if seen == last { runs[runs.size - 1] += 1 } else { runs.push(1) }
      last = seen
    }

    expect runs == [10] + barcode.widths(serial) + [10]
    expect scan(label.inks, label.frame) == serial
  }
}

test "any run's label scans, at any size and anywhere on any box" (
  carton: Carton,
  run: Run,
  position: Position,
  size: BlockSize,
) {
  block = block_on(position.face, :serial, size, spot: position.spot, up: position.up)
  label = print_block(carton, samples.example().scheme, block, run.last_serial())
    else panic("a label is always printed")
  expect scan(label.inks, label.frame) == run.last_serial()
}

test "a label has the same size and place for any serial of the same length" (
  carton: Carton,
  run: Run,
  position: Position,
  size: BlockSize,
) {
  block = block_on(position.face, :serial, size, spot: position.spot, up: position.up)
  serial = run.last_serial()
  places = [serial, "Q".repeat(serial.size), "-".repeat(serial.size)].map(text => {
    label = print_block(carton, samples.example().scheme, block, text)
    (label?.frame, label?.scale)
  })

  expect places.all(other => other == places[0])
}

test "a label's letters are those of its serial, one after another" {
  design = Design { ..samples.blank(), sizing: Sizing { ..gadget_sizing(:tuck), width: 90 * mm } }
  for serial in ["ABCDEFGHIJ0123", "KLMNOPQRST456", "UVWXYZ-789"] {
    [label] = labels_on(design, serial, 1) else panic("there's one label")

    // Each letter is 1.806 mm wide, and they're centered on a baseline that's 13.2 mm down.
    area = label.frame.area
    left = area.center().x - 903 * serial.size
    spelled = List
      .filled_by(serial.size, i => {
        Font.mono.write(serial[i..i + 1], 3 * mm, point(left + 1806 * i, area.top + 13_200))
      })
      .flat_map(letter => letter)
    marks = label.inks[1].shape
    expect marks[marks.size - spelled.size..] == spelled
  }
}

test "a sleeve leaves out what's on its open ends, but never its serial" {
  var design = Design { ..samples.blank(), sizing: gadget_sizing(:sleeve) }
  on_the_end = Position { face: :left, spot: middle, up: :top }
  design.blocks.update(Block { ..design.blocks.all[0], position: on_the_end })
  _ = design.blocks.add(block_on(:left, :name("Hidden"), 5 * mm))
  expect shared_inks(design, 1) == backdrop(design.carton(), 1, design.scheme, [])
  expect labels_on(design, "1", 1)
      .map(it => design.carton().area(:bottom).has(it.frame.area.center()))
    == [true]
}

test "the shared artwork has the background, the stripes and the blocks on top" {
  var design = Design { ..samples.blank(), sizing: gadget_sizing(:tuck) }
  design.stripes = [Stripe { course: :belt, position: 5000, width: 30 * mm, tone: :accent }]
  _ = design.blocks.add(block_on(:front, :name("I"), 10 * mm))
  (inks, colors) = (shared_inks(design, 1), design.scheme)
  expect [46_750, 55 * mm, 70 * mm].map(y => color_at(inks, point(31_500, y)))
    == [some(colors.ink), some(colors.accent), some(colors.ground)]
}

test "a label spells out its serial under the bars" {
  [label] = labels_on(samples.blank(), "AB-0042", 1) else panic("there's one label")
  (area, marks) = (label.frame.area, label.inks[1].shape)

  // Seven letters of 1.806 mm are centered, on a baseline that's 13.2 mm down.
  spelled = Font.mono.write("AB-0042", 3 * mm, point(area.center().x - 6321, area.top + 13_200))
  expect marks[marks.size - spelled.size..] == spelled
}

test "a second label is printed too, and both go over a block that's added after them" {
  var design = Design { ..samples.blank(), sizing: gadget_sizing(:tuck) }
  _ = design.blocks.add(block_on(:back, :serial, 3 * mm))
  _ = design.blocks.add(block_on(:back, :name("I"), 90 * mm))
  expect design.blocks_on(:back).map(block => block.title()) == ["I", "Serial label"]

  // A label is 15 mm high, and its top 2.1 mm are white.
  inks = shared_inks(design, 1) + label_inks(design, "SN-0001", 1)
  expect inks[inks.size - 4..].map(ink => ink.color) == [white, black, white, black]
  expect [38 * mm, 40 * mm].map(y => color_at(inks, point(127_750, y)))
    == [some(design.scheme.ink), some(white)]
}
