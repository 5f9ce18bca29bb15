import ../box/carton { Sizing }
import ../box/panels { Face }
import ../geometry/plane { mm }
import ../helpers { gadget_sizing }
import ./block { Content }
import ./placing { Position, middle }
import ./samples
import ./stripes { Stripe }

fn box_with(content: Content, face: Face = :front) -> Design {
  var design = Design { ..samples.blank(), sizing: gadget_sizing(:tuck) }
  _ = design.blocks.add(Block {
    id: 0,
    content,
    position: Position { face, spot: middle, up: :top },
    size: 5 * mm,
  })

  design
}

fn messages(design: Design) -> List<Text> { warnings(design).map(it => it.message) }

expect messages(samples.example()).is_empty() and messages(samples.blank()).is_empty()
expect messages(box_with(:name(" \n"))) == ["“Name” is empty."]
expect messages(box_with(:name("Box 箱"))) == ["“Box 箱” has “箱”, which its font lacks."]
expect messages(box_with(:name("Hi"), face: :bottom)) == ["“Serial label” overlaps “Hi”."]

test "any box is called tight just when its allowance is less than its card" (sizing: Sizing) {
  found = messages(Design { ..samples.blank(), sizing }).count(it => it.contains("may be tight"))
  expect found == if sizing.allowance >= sizing.thickness { 0 } else { 1 }
}

test "a block on an open end is reported" {
  design = Design { ..box_with(:name("Hi"), face: :left), sizing: gadget_sizing(:sleeve) }
  expect messages(design) == ["“Hi” is on an open end of the sleeve, so it won't be printed."]
}

test "what's shrunk to fit is judged at its printed size" {
  var design = box_with(:name("Supercalifragilistic"))
  expect messages(design).is_empty()
  design.sizing.width = 15 * mm
  expect messages(design) == [
    "“Supercalifragilistic” is too small to read.",
    "“Serial label” is too small to scan reliably.",
  ]
}

test "text is judged against the stripes under it" {
  var design = box_with(:name("Hi"))
  hard_to_see: List<Text> = ["“Hi” is hard to see against what's behind it."]
  stripe = Stripe { course: :belt, position: 5000, width: 20 * mm, tone: :ink }
  design.stripes = [Stripe { ..stripe, position: 1000 }]
  expect messages(design).is_empty()
  design.stripes = [stripe]
  expect messages(design) == hard_to_see

  // White on the dark stripe is fine, until the stripe is too thin to cover the white behind it.
  design.blocks.update(Block { ..design.blocks.all[1], tone: :ground })
  expect messages(design).is_empty()
  design.stripes[0].width = mm
  expect messages(design) == hard_to_see
}

test "text that's pasted from a web page is printed as it looked there" {
  pasted = box_with(:name("5\u{a0}V proto\u{ad}type, Cafe\u{301}™\u{fe0f} Wi\u{2011}Fi"))
  expect messages(pasted) == []
  expect pasted.shared_inks(1) == box_with(:name("5 V prototype, Café™ Wi-Fi")).shared_inks(1)
}
