// How text is broken into lines once it's fitted to a face.
import ../box/carton { Carton, Sizing }
import ../design/samples
import ../geometry/plane { mm }
import ../helpers { block_on, gadget, gadget_sizing, notched_gadget }
import ./block { Block, BlockSize, Content }
import ./placing { print_block }
import ./position { Position }

test "long lines wrap to a narrow face, and keep their size" {
  words = "A line that is far too long for one side"
  for content in [Content.features(words), :note(words)] {
    block = block_on(:right, content, 4 * mm)
    expect print_block(gadget(:tuck), samples.blank().scheme, block, "")?.scale == 10_000
  }
}

// The size of type that a block ends up with, once it has been fitted to its face.
fn printed_size(carton: Carton, block: Block) -> Int {
  placed = print_block(carton, samples.blank().scheme, block, "") else panic("it's on a face")
  block.size * placed.scale / 10_000
}

test "a feature list that fits the lid at 7 mm is no smaller when it's set to 11" {
  content = Content.features("What it does\nWhy it's better\nWhat's in the box")
  block = block_on(:top, content, 7 * mm)
  expect printed_size(samples.blank().carton(), block) == 7 * mm
  expect printed_size(samples.blank().carton(), Block { ..block, size: 11 * mm }) >= 7 * mm
}

table Filler | text: Str {
  short      | "a "
  tall       | "Wi-Fi "
  low        | "gypsy "
  flat       | "warm "
  long       | "rechargeable "
  line_break | "\n"
}

type Fillers = List<Filler> where it.size <= 30

test "asking for larger type never prints it smaller" (
  carton: Carton,
  style: Block,
  fillers: Fillers,
  other_size: BlockSize,
) {
  set_time_limit(120s)
  if carton.has_face(style.position.face) { expect_no_smaller(carton, style, fillers, other_size) }
}

test "asking for larger type never prints it smaller on a front that has a notch" (
  style: Block,
  fillers: Fillers,
  other_size: BlockSize,
) {
  set_time_limit(120s)
  position = Position { ..style.position, face: :front }
  expect_no_smaller(notched_gadget(), Block { ..style, position }, fillers, other_size)
}

fn expect_no_smaller(carton: Carton, style: Block, fillers: Fillers, other_size: BlockSize) {
  words = fillers.map(filler => filler.text).join("")
  for content in [Content.name(words), :features(words), :note(words)] {
    [smaller, larger] = [style.size, other_size].sorted()
        .map(size => printed_size(carton, Block { ..style, content, size }))
      else panic("there are two")

    // A scale goes in steps of up to 12 µm of type, and each point of a letter is rounded.
    expect larger >= smaller - 12 - smaller / 200
  }
}

test "however its lines are broken, text has each of its letters once" (
  carton: Carton,
  style: Block,
  fillers: Fillers,
) {
  set_time_limit(120s)
  words = fillers.map(filler => filler.text).join("")
  bullets = "•".repeat(words.lines().count(line => not line.is_blank()))
  cases: List<(Content, Text)> = [(:note(words), words), (:features(words), words + bullets)]
  for (content, letters) in cases {
    placed = print_block(carton, samples.blank().scheme, Block { ..style, content }, "") else return
    expect placed.inks[0].shape.size == style.font.write(letters, mm, point(0, 0)).size
  }
}

// "gypsy gypsy" and "gypsy a a a" are equally wide, and rounding mustn't tell them apart.
test "text that's shrunk breaks the same way whatever size was asked for" {
  carton = Sizing {
    ..gadget_sizing(:tuck),
    width: 22_979,
    depth: 31_573,
    thickness: 200,
    allowance: 0,
  }.carton(:one)

  content = Content.note("gypsy ".repeat(7) + "a ".repeat(8))
  for size in [2700, 3000, 4003, 10_000] {
    expect printed_size(carton, Block { ..block_on(:bottom, content, size), font: :mono })
      is 2662..=2666
  }
}
