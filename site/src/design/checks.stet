// Looks for things that would print, but would disappoint. None of them stops an export.
import palette
import ../art/block { Block, bar_width }
import ../art/drawing { scaled }
import ../art/placing { Placed, print_block }
import ../art/scheme { Tone }
import ../box/paper { PaperChoice, papers_for }
import ../geometry/plane { Rect }
import ./design { Design }

const smallest_legible_type = 1750  // That's about 5 points.
const narrowest_scannable_bar = 190
const least_contrast = 2.5

// One that has no block is about the box itself.
pub data Warning { block_id: Int?, message: Text }

// Each warning that holds for any box of the run is given once.
pub fn warnings(design: Design) -> List<Warning> {
  (carton, serials) = (design.carton(), design.run.one_of_each_length())
  var found = List<Warning>(), earlier = List<(Text, List<Rect>)>()

  if design.paper.is_too_small_for(design.sizing) {
    message = too_small(design.paper, papers_for(design.sizing))
    found.push(Warning { block_id: none, message })
  }

  if carton.pieces().count(piece => design.blocks_on_piece(piece).any(it => it.is_serial())) > 1 {
    found.push(Warning {
      block_id: none,
      message: "The serial labels are on different pieces, so keep each box's pieces together.",
    })
  }

  // Real card bends round a crease, and the pattern leaves no room for that.
  if design.sizing.allowance < design.sizing.thickness {
    found.push(Warning {
      block_id: none,
      message: "The allowance is less than the card's thickness, so the box may be tight. Make one first.",
    })
  }

  for block in design.blocks_in_order() {
    prints = serials.filter_map(serial => print_block(carton, design.scheme, block, serial))
    if prints.is_empty() {
      found.push(warning(block, "is on an open end of the sleeve, so it won't be printed"))
      continue
    }

    if prints.any(placed => placed.inks.all(ink => ink.shape.is_empty())) {
      found.push(warning(block, "is empty"))
      continue
    }

    for problem in Set.of(prints.flat_map(placed => problems(design, block, placed))) {
      found.push(warning(block, problem))
    }

    areas = prints.map(placed => placed.frame.area)
    for (title, others) in earlier {
      if overlap_on_some_box(areas, others) { found.push(warning(block, "overlaps “{title}”")) }
    }

    earlier.push((block.title(), areas))
  }

  found
}

// Each list has one block's area on the same boxes.
fn overlap_on_some_box(areas: [Rect], others: [Rect]) -> Bool {
  for box, area in areas {
    if area.overlaps(others[box]) { return true }
  }

  false
}

fn too_small(chosen: PaperChoice, others: [PaperChoice]) -> Text {
  names = others.map(other => other.label)
  remedy: Text = match names[..] {
    [] => "No paper"
    [only] => only
    [.., last] => "{names[..names.size - 1].join(", ")} or {last}"
  }

  "{chosen.label} is too small even for four pieces, so the box is one piece on a page just large enough. {remedy} would do."
}

fn warning(block: Block, problem: Str) -> Warning {
  Warning { block_id: block.id, message: "“{block.title()}” {problem}." }
}

fn problems(design: Design, block: Block, placed: Placed) -> List<Text> {
  var found = List<Text>()
  if block.is_serial() {
    if scaled(bar_width(block.size), placed.scale) < narrowest_scannable_bar {
      found.push("is too small to scan reliably")
    }

    return found
  }

  if block.words() is some(words) {
    if scaled(block.size, placed.scale) < smallest_legible_type {
      found.push("is too small to read")
    }

    if block.font.first_missing(words) is some(letter) {
      found.push("has “{letter}”, which its font lacks")
    }
  }

  color = design.scheme.color(block.tone)
  if tones_under(design, block, placed.frame.area)
      .any(tone => palette.contrast(color, design.scheme.color(tone)) < least_contrast) {
    found.push("is hard to see against what's behind it")
  }

  found
}

fn tones_under(design: Design, block: Block, area: Rect) -> List<Tone> {
  var tones: List<Tone> = [:ground]
  face = block.position_on(design.sizing.style)?.face else return tones
  for stripe in design.stripes {
    match stripe.cover(design.carton(), face.panel(), area) {
      :all => tones = [stripe.tone]
      :part => tones.push(stripe.tone)
      :nothing => {}
    }
  }

  tones
}
