import ../geometry/plane { point, rect }
import ../helpers { around, block_on, color_at, cut_into, gadget, gadget_sizing, notched_gadget }
import ../scanner { scan }
import ./barcode
import ./block { BlockSize, Content }
import ./font { Font }
import ./placing { Share, Spot, middle }
import ./samples
import ./scheme { black, white }

test "a scan of the printed label reads that box's serial" {
  design = Design { ..samples.blank(), sizing: gadget_sizing(:tuck) }
  for serial in design.run.serials() {
    [label] = design.labels(serial, 1) else panic("there's one label")
    (width, height) = label.frame.size()
    var runs: List<Int> = [0], last = white
    for x in 150..width by 300 {
      seen = color_at(label.inks, label.frame.to_sheet(point(x, height / 3))) else black
      if seen == last { runs[runs.size - 1] += 1 } else { runs.push(1) }
      last = seen
    }

    expect runs == [10] + barcode.widths(serial) + [10]
    expect scan(label.inks, label.frame) == serial
  }
}

test "any run's label scans, at any size and anywhere on any box" (
  carton: Carton,
  run: Run,
  position: Position,
  size: BlockSize,
) {
  block = block_on(position.face, :serial, size, spot: position.spot, up: position.up)
  label = print_block(carton, samples.example().scheme, block, run.last_serial())
    else panic("a label is always printed")
  expect scan(label.inks, label.frame) == run.last_serial()
}

test "a label has the same size and place for any serial of the same length" (
  carton: Carton,
  run: Run,
  position: Position,
  size: BlockSize,
) {
  block = block_on(position.face, :serial, size, spot: position.spot, up: position.up)
  serial = run.last_serial()
  places = [serial, "Q".repeat(serial.size), "-".repeat(serial.size)].map(text => {
    label = print_block(carton, samples.example().scheme, block, text)
    (label?.frame, label?.scale)
  })

  expect places.all(other => other == places[0])
}

test "a label's letters are those of its serial, one after another" {
  for serial in ["ABCDEFGHIJ0123", "KLMNOPQRST456", "UVWXYZ-789"] {
    [label] = Design {
      ..samples.blank(),
      sizing: Sizing { ..gadget_sizing(:tuck), width: 90 * mm },
    }.labels(serial, 1) else panic("there's one label")

    // Each letter is 1.806 mm wide, and they're centered on a baseline that's 13.2 mm down.
    area = label.frame.area
    left = area.center().x - 903 * serial.size
    spelled = List
      .filled_by(serial.size, i => {
        Font.mono.write(serial[i..i + 1], 3 * mm, point(left + 1806 * i, area.top + 13_200))
      })
      .flat_map(letter => letter)
    marks = label.inks[1].shape
    expect marks[marks.size - spelled.size..] == spelled
  }
}

test "a sleeve leaves out what's on its open ends, but never its serial" {
  var design = Design { ..samples.blank(), sizing: gadget_sizing(:sleeve) }
  on_the_end = Position { face: :left, spot: middle, up: :top }
  design.blocks.update(Block { ..design.blocks.all[0], position: on_the_end })
  _ = design.blocks.add(block_on(:left, :name("Hidden"), 5 * mm))
  expect design.shared_inks(1) == backdrop(design.carton(), 1, design.scheme, [])
  expect design.labels("1", 1).map(it => design.carton().area(:bottom).has(it.frame.area.center()))
    == [true]
}

test "any block can be printed on any box" (carton: Carton, block: Block) {
  placed = print_block(carton, samples.blank().scheme, block, "SN-0001") else return
  for panel in carton.panels() {
    if panel.face() is none { expect not placed.frame.area.overlaps(carton.area(panel)) }
  }
}

test "a design reads back from its file" {
  expect json.try_decode<Design>(json.encode(samples.example())) == samples.example()
}

test "a file's name has nothing in it that a file system would refuse" {
  var design = samples.blank()
  expect design.file_stem() == "box"
  _ = design.blocks.add(Block { ..design.blocks.all[0], content: :name("../Wren:\nMk 2™") })
  expect design.file_stem() == "wren-mk-2"
}

test "the shared artwork has the background, the stripes and the blocks on top" {
  var design = Design { ..samples.blank(), sizing: gadget_sizing(:tuck) }
  design.stripes = [Stripe { course: :belt, position: 5000, width: 30 * mm, tone: :accent }]
  _ = design.blocks.add(block_on(:front, :name("I"), 10 * mm))
  (inks, colors) = (design.shared_inks(1), design.scheme)
  expect [46_750, 55 * mm, 70 * mm].map(y => color_at(inks, point(31_500, y)))
    == [some(colors.ink), some(colors.accent), some(colors.ground)]
}

test "a label spells out its serial under the bars" {
  [label] = samples.blank().labels("AB-0042", 1) else panic("there's one label")
  (area, marks) = (label.frame.area, label.inks[1].shape)

  // Seven letters of 1.806 mm are centered, on a baseline that's 13.2 mm down.
  spelled = Font.mono.write("AB-0042", 3 * mm, point(area.center().x - 6321, area.top + 13_200))
  expect marks[marks.size - spelled.size..] == spelled
}

test "long lines wrap to a narrow face, and keep their size" {
  words = "A line that is far too long for one side"
  for content in [Content.features(words), :note(words)] {
    block = block_on(:right, content, 4 * mm)
    expect print_block(gadget(:tuck), samples.blank().scheme, block, "")?.scale == 10_000
  }
}

test "a second label is printed too, and both go over a block that's added after them" {
  var design = Design { ..samples.blank(), sizing: gadget_sizing(:tuck) }
  _ = design.blocks.add(block_on(:back, :serial, 3 * mm))
  _ = design.blocks.add(block_on(:back, :name("I"), 90 * mm))
  expect design.blocks_on(:back).map(block => block.title()) == ["I", "Serial label"]

  // A label is 15 mm high, and its top 2.1 mm are white.
  inks = design.shared_inks(1) + design.label_inks("SN-0001", 1)
  expect inks[inks.size - 4..].map(ink => ink.color) == [white, black, white, black]
  expect [38 * mm, 40 * mm].map(y => color_at(inks, point(127_750, y)))
    == [some(design.scheme.ink), some(white)]
}

// The size of type that a block ends up with, once it has been fitted to its face.
fn printed_size(carton: Carton, block: Block) -> Int {
  placed = print_block(carton, samples.blank().scheme, block, "") else panic("it's on a face")
  block.size * placed.scale / 10_000
}

test "a feature list that fits the lid at 7 mm is no smaller when it's set to 11" {
  content = Content.features("What it does\nWhy it's better\nWhat's in the box")
  block = block_on(:top, content, 7 * mm)
  expect printed_size(samples.blank().carton(), block) == 7 * mm
  expect printed_size(samples.blank().carton(), Block { ..block, size: 11 * mm }) >= 7 * mm
}

table Filler | text: Str {
  short      | "a "
  tall       | "Wi-Fi "
  low        | "gypsy "
  flat       | "warm "
  long       | "rechargeable "
  line_break | "\n"
}

type Fillers = List<Filler> where it.size <= 30

test "asking for larger type never prints it smaller" (
  carton: Carton,
  style: Block,
  fillers: Fillers,
  other_size: BlockSize,
) {
  set_time_limit(120s)
  if carton.style.has(style.position.face.panel()) {
    expect_no_smaller(carton, style, fillers, other_size)
  }
}

test "asking for larger type never prints it smaller on a front that has a notch" (
  style: Block,
  fillers: Fillers,
  other_size: BlockSize,
) {
  set_time_limit(120s)
  position = Position { ..style.position, face: :front }
  expect_no_smaller(notched_gadget(), Block { ..style, position }, fillers, other_size)
}

fn expect_no_smaller(carton: Carton, style: Block, fillers: Fillers, other_size: BlockSize) {
  words = fillers.map(filler => filler.text).join("")
  for content in [Content.name(words), :features(words), :note(words)] {
    [smaller, larger] = [style.size, other_size].sorted()
        .map(size => printed_size(carton, Block { ..style, content, size }))
      else panic("there are two")

    // A scale goes in steps of up to 12 µm of type, and each point of a letter is rounded.
    expect larger >= smaller - 12 - smaller / 200
  }
}

test "however its lines are broken, text has each of its letters once" (
  carton: Carton,
  style: Block,
  fillers: Fillers,
) {
  set_time_limit(120s)
  words = fillers.map(filler => filler.text).join("")
  bullets = "•".repeat(words.lines().count(line => not line.is_blank()))
  cases: List<(Content, Text)> = [(:note(words), words), (:features(words), words + bullets)]
  for (content, letters) in cases {
    placed = print_block(carton, samples.blank().scheme, Block { ..style, content }, "") else return
    expect placed.inks[0].shape.size == style.font.write(letters, mm, point(0, 0)).size
  }
}

// "gypsy gypsy" and "gypsy a a a" are equally wide, and rounding mustn't tell them apart.
test "text that's shrunk breaks the same way whatever size was asked for" {
  carton = Carton { ..gadget(:tuck), width: 22_979, depth: 31_573, thickness: 200, allowance: 0 }
  content = Content.note("gypsy ".repeat(7) + "a ".repeat(8))
  for size in [2700, 3000, 4003, 10_000] {
    expect printed_size(carton, Block { ..block_on(:bottom, content, size), font: :mono })
      is 2662..=2666
  }
}

// Where a block that's at the very top of the front is printed.
fn area_at_the_top(
  carton: Carton,
  x: Share,
  content: Content,
  size: BlockSize,
  up: plane.Side = :top,
) -> Rect {
  block = block_on(:front, content, size, spot: Spot { x, y: 0 }, up: up)
  placed = print_block(carton, samples.blank().scheme, block, "SN-0001")
  placed?.frame.area else panic("it's on a face")
}

test "a block that the notch would cut moves down, and one that's clear of it stays" {
  // This label is 26.4 × 10 mm.
  expect area_at_the_top(gadget(:tuck), 5000, :serial, 2 * mm)
    == rect(18_300, 3 * mm, 26_400, 10 * mm)
  expect area_at_the_top(notched_gadget(), 5000, :serial, 2 * mm)
    == rect(18_300, 13 * mm, 26_400, 10 * mm)

  // On its side it's five times its size across, and there are 15.5 mm on each side of the notch.
  expect [3100, 3110].map(
    size => area_at_the_top(notched_gadget(), 0, :serial, size, up: :left).top
  ) == [3 * mm, 13 * mm]
}

test "a block that's too high to fit below the notch is shrunk, or stays beside it if that's where it was put" {
  // On its side, this name is as long as the front has room for.
  name = Content.name("Air quality monitor")
  [centered, left, right] = [5000, 2900, 7100].map(
    x => area_at_the_top(notched_gadget(), x, name, 12 * mm, up: :left)
  ) else panic("there are three")
  expect centered.top == 13 * mm and (centered.center().x - 31_500).abs() <= 1
  expect 90_480 < centered.bottom <= 90_500
  expect (left.top, left.right, right.top, right.left) == (3 * mm, 18_500, 3 * mm, 44_500)
  expect 90_480 < left.bottom <= 90_500
}

test "no block comes near the cut of a notch, and a label there still scans" (
  drawn: Carton,
  block: Block,
) {
  carton = Carton { ..drawn, style: :tuck, has_notch: true }
  edge = cut_into(die.marking(carton, 1, :cut), carton.area(:front))
  position = Position { ..block.position, face: :front, spot: Spot { ..block.position.spot, y: 0 } }
  for content in [block.content, :serial] {
    placed = print_block(
      carton,
      samples.blank().scheme,
      Block { ..block, content, position },
      "SN-0001",
    ) else panic("it's on a face")
    expect not placed.frame.area.grown(mm).overlaps(around(edge))
    if content is :serial { expect scan(placed.inks, placed.frame) == "SN-0001" }
  }
}
