// Sets text in lines. They're laid out in the font's own units, where `em` is the type size, so no
// rounding can make them break differently at another size.
import json { Json }
import unicode
import ../geometry/plane { Point, Rect, point }
import ../geometry/shape { Shape }
import ./drawing { Ink, Scale, bounds, fitting_scale, full_scale, scaled }
import ./font { Font, em }
import ./scheme { black }

pub table Align | label: Str {
  left          | "Left"
  center        | "Center"
  right         | "Right"
}

pub Align is Json

pub data Lettering { font: Font, size: Int, align: Align }

// A name breaks only where its author broke it.
pub fn headline(text: Str, lettering: Lettering) -> Shape {
  lines = text.lines().map(line => measured(unicode.trim(line), lettering.font))
  written(stacked(lines, lettering.align, leading: em * 11 / 10), lettering)
}

// `room` is the width and the height that the text will be shrunk to, if it's larger.
pub fn paragraph(text: Str, lettering: Lettering, room: (Int, Int)) -> Shape {
  (parts, space) = (measured_words(text, lettering.font), lettering.font.width(" ", em))
  best_fitting(lettering, room, indent: 0, lay_out: width => {
    lines = parts.flat_map(words => wrapped(words, space, width))
    stacked(lines, lettering.align, leading: em * 13 / 10)
  })
}

// Each line of the text gets a bullet, and hangs beside it if it has to wrap.
pub fn bulleted(text: Str, lettering: Lettering, room: (Int, Int)) -> Shape {
  (items, space) = (measured_words(text, lettering.font), lettering.font.width(" ", em))
  bullet = measured("•", lettering.font)
  best_fitting(lettering, room, indent: em, lay_out: width => {
    var layout = List<(Line, Point)>(), y = 0
    for words in items {
      if words.is_empty() { continue }
      layout.push((bullet, point(0, y)))
      for line in wrapped(words, space, width) {
        layout.push((line, point(em, y)))
        y += em * 12 / 10
      }

      y += em * 4 / 10
    }

    layout
  })
}

// Some words, measured from the start of their baseline. If the next word didn't fit after them,
// `width_with_next` is the width that it needed.
data Line { text: Text, width: Int, ink: Rect?, width_with_next: Int? = none }

// Each line, and where it starts.
type Layout = List<(Line, Point)>

fn measured(text: Str, font: Font) -> Line {
  shape = font.write(text, em, point(0, 0))
  ink = if shape.is_empty() { none } else { some(bounds([Ink { color: black, shape }])) }
  Line { text, width: font.width(text, em), ink }
}

fn measured_words(text: Str, font: Font) -> List<List<Line>> {
  text.lines().map(line => line.words().list().map(word => measured(word, font)))
}

// `ink`, together with that of a line which starts at `origin`.
fn with_ink_of(ink: Rect?, line: Line, origin: Point) -> Rect? {
  added = line.ink?.moved(origin) else return ink
  ink?.joined(added) else added
}

// A word that's wider than `width` gets a line to itself.
fn wrapped(words: [Line], space: Int, width: Int) -> List<Line> {
  var lines = List<Line>()
  var line = words.first() else return [Line { text: "", width: 0, ink: none }]
  for word in words[1..] {
    start = point(line.width + space, 0)
    longer = start.x + word.width
    if longer <= width {
      ink = with_ink_of(line.ink, word, start)
      line = Line { text: "{line.text} {word.text}", width: longer, ink }
    } else {
      line.width_with_next = longer
      lines.push(replace(edit line, word))
    }
  }

  lines.push(line)
  lines
}

fn stacked(lines: [Line], align: Align, leading: Int) -> Layout {
  List.filled_by(lines.size, i => {
    x = match align {
      :left => 0
      :center => -lines[i].width / 2
      :right => -lines[i].width
    }

    (lines[i], point(x, i * leading))
  })
}

// Text that's shrunk has room for more words on a line. So if it doesn't fit, this tries each wider
// way to break its lines, and writes the one that will be shrunk least.
fn best_fitting(
  lettering: Lettering,
  room: (Int, Int),
  indent: Int,
  lay_out: fn(Int) -> Layout,
) -> Shape {
  var tried = lay_out(room.0 * em / lettering.size - indent)
  var best = tried, best_scale = scale_to_fit(tried, lettering.size, room)
  while best_scale < full_scale {
    width = tried.filter_map(((line, _)) => line.width_with_next).min() else break

    // A line's ink falls short of its width by less than the type size, so no wider one can win.
    if scaled((width - em) * lettering.size / em, best_scale) > room.0 { break }
    tried = lay_out(width)
    scale = scale_to_fit(tried, lettering.size, room)
    if scale > best_scale { (best, best_scale) = (tried, scale) }
  }

  written(best, lettering)
}

fn scale_to_fit(layout: Layout, size: Int, room: (Int, Int)) -> Scale {
  var ink: Rect? = none
  for (line, origin) in layout { ink = with_ink_of(ink, line, origin) }
  area = ink else return full_scale
  min(
    fitting_scale(area.width() * size / em, room.0),
    fitting_scale(area.height() * size / em, room.1),
  )
}

fn written(layout: Layout, lettering: Lettering) -> Shape {
  size = lettering.size
  layout.flat_map(((line, at)) => {
    lettering.font.write(line.text, size, point(at.x * size / em, at.y * size / em))
  })
}

test "lines break between words" {
  // Each letter is 602 wide, so ten fit.
  mono = Lettering { font: :mono, size: 1000, align: :left }
  broken = measured_words("one two ten extraordinarily so\nfits in it", :mono)
    .map(words => wrapped(words, 602, 6100).map(line => line.text))
  expect broken[0] == ["one two", "ten", "extraordinarily", "so"]
  expect broken[1] == ["fits in it"]
  expect paragraph("", mono, (6100, 6100)).is_empty()
  expect bulleted(" \n", mono, (6100, 6100)).is_empty()
}

test "lines are aligned with each other" {
  for (align, x) in [(Align.left, 0), (Align.center, -602), (Align.right, -1204)] {
    shape = headline("\n ab ", Lettering { font: :mono, size: 1000, align })
    expect shape == Font.mono.write("ab", 1000, point(x, 1100))
  }
}
