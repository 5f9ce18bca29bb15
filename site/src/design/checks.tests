import random
import ../art/block { Content }
import ../art/drawing { bounds }
import ../art/position { Spot }
import ../art/serials { Run }
import ../art/stripes { Stripe }
import ../box/carton { Sizing }
import ../box/panels { Face }
import ../box/paper { PaperChoice }
import ../geometry/plane { Side, mm }
import ../helpers { block_on, gadget_sizing }
import ./piece_ink { shared_inks }
import ./samples

fn box_with(content: Content, face: Face = :front) -> Design {
  var design = Design { ..samples.blank(), sizing: gadget_sizing(:tuck) }
  _ = design.blocks.add(block_on(face, content, 5 * mm))
  design
}

fn messages(design: Design) -> List<Text> { warnings(design).map(it => it.message) }

expect messages(samples.example()).is_empty() and messages(samples.blank()).is_empty()
expect messages(box_with(:name(" \n"))) == ["“Name” is empty."]
expect messages(box_with(:name("Box 箱"))) == ["“Box 箱” has “箱”, which its font lacks."]
expect messages(box_with(:name("Hi"), face: :bottom)) == ["“Serial label” overlaps “Hi”."]

test "any box is called tight just when its allowance is less than its card" (sizing: Sizing) {
  found = messages(Design { ..samples.blank(), sizing }).count(it => it.contains("may be tight"))
  expect found == if sizing.allowance >= sizing.thickness { 0 } else { 1 }
}

test "a block on an open end is reported" {
  design = Design { ..box_with(:name("Hi"), face: :left), sizing: gadget_sizing(:sleeve) }
  expect messages(design) == ["“Hi” is on an open end of the sleeve, so it won't be printed."]
}

test "what's shrunk to fit is judged at its printed size" {
  var design = box_with(:name("Supercalifragilistic"))
  expect messages(design).is_empty()
  design.sizing.width = 15 * mm
  expect messages(design) == [
    "“Supercalifragilistic” is too small to read.",
    "“Serial label” is too small to scan reliably.",
  ]
}

test "text is judged against the stripes under it" {
  var design = box_with(:name("Hi"))
  hard_to_see: List<Text> = ["“Hi” is hard to see against what's behind it."]
  stripe = Stripe { course: :belt, position: 5000, width: 20 * mm, tone: :ink }
  design.stripes = [Stripe { ..stripe, position: 1000 }]
  expect messages(design).is_empty()
  design.stripes = [stripe]
  expect messages(design) == hard_to_see

  // White on the dark stripe is fine, until the stripe is too thin to cover the white behind it.
  design.blocks.update(Block { ..design.blocks.all[1], tone: :ground })
  expect messages(design).is_empty()
  design.stripes[0].width = mm
  expect messages(design) == hard_to_see
}

test "text that's pasted from a web page is printed as it looked there" {
  pasted = box_with(:name("5\u{a0}V proto\u{ad}type, Cafe\u{301}™\u{fe0f} Wi\u{2011}Fi"))
  expect messages(pasted) == []
  expect shared_inks(pasted, 1) == shared_inks(box_with(:name("5 V prototype, Café™ Wi-Fi")), 1)
}

test "paper that's too small is reported, with every paper that would do" {
  on_letter = Design { ..samples.blank(), paper: :letter }
  remedies = [(270, 100), (300, 100), (300, 300), (600, 100)].map(((width, height)) => {
    sizing = Sizing { ..on_letter.sizing, style: :sleeve, width: width * mm, height: height * mm }
    messages(Design { ..on_letter, sizing }).join("\n")
  })

  start = "US Letter is too small even for four pieces, so the box is one piece on a page just large enough."
  expect remedies == ["A4, Tabloid, A3 or A2", "Tabloid, A3 or A2", "A2", "No paper"].map(
    papers => "{start} {papers} would do."
  )
}

test "a page isn't the paper that was named just when that's reported" (
  sizing: Sizing,
  paper: PaperChoice,
) {
  design = Design { ..samples.blank(), sizing, paper }
  reports = messages(design).count(it => it.contains("would do"))
  for piece in design.carton().pieces() {
    sides = [design.page(piece).width(), design.page(piece).height()].sorted()
    is_other = paper.paper is some(named) and sides != [named.short, named.long]
    expect reports == if is_other { 1 } else { 0 }
  }
}

test "a label that moves off a sleeve's open end is counted where it's printed" {
  (face, is_apart) = each((Face.left, false), (Face.front, true))
  var design = Design { ..box_with(:serial, face: face), paper: :a4 }
  design.sizing = Sizing { ..design.sizing, style: :sleeve, height: 200 * mm, depth: 100 * mm }
  expect design.carton().split == :four
  expect messages(design).any(it => it.contains("pieces together")) == is_apart
}

// A front with two labels and two names, in a run whose numbers gain a digit. Few generated designs
// would be so crowded.
fn crowded(seed: u32) -> Design {
  var rng = random.new(seed), design = samples.blank()
  design.sizing.width = (20 + rng.below(120)) * mm
  design.sizing.has_notch = rng.below(2) == 0
  first = Int(10).pow(4 + rng.below(4)) - 1 - rng.below(2)
  design.run = Run { prefix: ["", "SN-"][rng.below(2)], first, count: 4 }
  for content in [Content.serial, :name("A"), :serial, :name("B")] {
    spot = Spot { x: rng.below(11) * 1000, y: max(0, rng.below(9000) - 2000) }
    up: Side = if rng.below(4) == 0 { :left } else { :top }
    size = (2 + rng.below(9)) * mm
    _ = design.blocks.add(block_on(:front, content, size, spot: spot, up: up))
  }

  design
}

test "a run has each warning that any of its boxes would have alone, once" (seed: u32) {
  design = crowded(seed)
  alone = List.filled_by(design.run.count, box => {
    warnings(Design {
      ..design,
      run: Run { ..design.run, first: design.run.first + box, count: 1 },
    })
  })

  found = warnings(design)
  expect Set.of(found) == Set.of(alone.flat_map(it => it)) and Set.of(found).size == found.size
}

test "ink that lies over another block's on any box is reported" (seed: u32) {
  design = crowded(seed)
  (blocks, found) = (design.blocks_in_order(), warnings(design))
  for serial in design.run.serials() {
    areas = blocks.map(block => {
      bounds(print_block(design.carton(), design.scheme, block, serial)?.inks else [])
    })

    for over in 0..blocks.size {
      for under in 0..over {
        if not areas[over].overlaps(areas[under]) { continue }
        message = "“{blocks[over].title()}” overlaps “{blocks[under].title()}”."
        expect found.has(Warning { block_id: blocks[over].id, message })
      }
    }
  }
}
