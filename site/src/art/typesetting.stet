// Sets text in lines.
import json { Json }
import ../geometry/plane { point }
import ../geometry/shape { Shape, Step }
import ./font { Font }

pub table Align | label: Str {
  left          | "Left"
  center        | "Center"
  right         | "Right"
}

pub Align is Json

pub data Lettering { font: Font, size: Int, align: Align }

// A name breaks only where its author broke it.
pub fn headline(text: Str, lettering: Lettering) -> Shape {
  stacked(text.lines().map(tidied), lettering, leading: lettering.size * 11 / 10)
}

pub fn paragraph(text: Str, lettering: Lettering, width: Int) -> Shape {
  lines = text.lines().flat_map(line => wrapped(line, lettering, width))
  stacked(lines, lettering, leading: lettering.size * 13 / 10)
}

// Each line of the text gets a bullet, and hangs beside it if it has to wrap.
pub fn bulleted(text: Str, lettering: Lettering, width: Int) -> Shape {
  (font, size) = (lettering.font, lettering.size)
  var steps = List<Step>(), y = 0
  for item in text.lines() {
    if item.is_blank() { continue }
    steps.append(font.write("•", size, point(0, y)))
    for line in wrapped(item, lettering, width - size) {
      steps.append(font.write(line, size, point(size, y)))
      y += size * 12 / 10
    }

    y += size * 4 / 10
  }

  steps
}

fn stacked(lines: [Text], lettering: Lettering, leading: Int) -> Shape {
  var steps = List<Step>()
  for i, line in lines {
    width = lettering.font.width(line, lettering.size)
    x = match lettering.align {
      :left => 0
      :center => -width / 2
      :right => -width
    }

    steps.append(lettering.font.write(line, lettering.size, point(x, i * leading)))
  }

  steps
}

// A word that's wider than `width` gets a line to itself.
fn wrapped(text: Str, lettering: Lettering, width: Int) -> List<Text> {
  var lines = List<Text>(), line = ""
  for word in text.words() {
    longer: Text = if line.is_empty() { word } else { "{line} {word}" }
    if line.is_empty() or lettering.font.width(longer, lettering.size) <= width {
      line = longer
    } else {
      lines.push(replace(edit line, word))
    }
  }

  lines.push(line)
  lines
}

fn tidied(line: Str) -> Text { line.replace("\t", " ").trim() }

test "lines break between words" {
  // Each letter is 602 wide, so ten fit.
  mono = Lettering { font: :mono, size: 1000, align: :left }
  expect wrapped("one two ten extraordinarily so", mono, 6100)
    == ["one two", "ten", "extraordinarily", "so"]
  expect wrapped("fits in it", mono, 6100) == ["fits in it"]
  expect paragraph("", mono, 6100).is_empty() and bulleted(" \n", mono, 6100).is_empty()
}

test "lines are aligned with each other" {
  for (align, x) in [(Align.left, 0), (Align.center, -602), (Align.right, -1204)] {
    shape = headline("\n ab ", Lettering { font: :mono, size: 1000, align })
    expect shape == Font.mono.write("ab", 1000, point(x, 1100))
  }
}
