// Lettering as outlines. The model, the flat pattern and the exported files all draw these same
// shapes, so the text is the same size everywhere and a print shop needs no fonts.
//
// fonts/trace.py writes the files. A line has a name, a width and some contours, with tabs between.
// Lengths are thousandths of the type size. In place of a contour, `use e 1,2` borrows the glyph e
// at an offset. A name of two letters is a kerning pair.
import json { Json }
import unicode
import ../geometry/plane { Point, point }
import ../geometry/shape { Shape, Step, read_contour, read_point }

pub table Font | label: Str {
  bold         | "Bold"
  plain        | "Plain"
  serif        | "Serif"
  mono         | "Mono"
}

pub Font is Json

pub const em = 1000
const stand_in = "\u{fffd}"

const bold_file: Str = embed "fonts/bold.txt"
const plain_file: Str = embed "fonts/plain.txt"
const serif_file: Str = embed "fonts/serif.txt"
const mono_file: Str = embed "fonts/mono.txt"
const entries = [bold_file, plain_file, serif_file, mono_file].map(read_entries)

fn read_entries(file: Str) -> Map<Text, Text> {
  var found = Map<Text, Text>()
  for line in file.lines() {
    if line.cut('\t') is (name, some(rest)) { found[name] = rest }
  }

  found
}

fn Font.has(self, letter: Char) -> Bool { entries[Int(self)].has("{letter}") }

// The first letter of the text that gets a stand-in.
pub fn Font.first_missing(self, text: Str) -> Char? {
  as_seen(text).first_where(letter => not @has(letter))
}

// The letters that a reader sees. Pasted text has other kinds of space and hyphen, characters that
// don't show, and accents that are stored apart from their letters.
fn as_seen(text: Str) -> List<Char> {
  var letters = List<Char>()
  for letter in unicode.nfc(text).chars {
    if unicode.is_default_ignorable(letter) { continue }
    is_hyphen = letter is '\u{2010}' | '\u{2011}'
    letters.push(if letter.is_space() { ' ' } else if is_hyphen { '-' } else { letter })
  }

  letters
}

// The outlines of one line of text, which starts at `origin` on its baseline.
pub fn Font.write(self, line: Str, size: Int, origin: Point) -> Shape {
  var steps = List<Step>()
  for (name, x) in @spaced(line).0 {
    for step in @glyph(name) {
      steps.push(
        step.mapped(at => point(origin.x + (x + at.x) * size / em, origin.y + at.y * size / em))
      )
    }
  }

  steps
}

pub fn Font.width(self, line: Str, size: Int) -> Int { @spaced(line).1 * size / em }

// Each glyph's name and position, and the whole line's width.
fn Font.spaced(self, line: Str) -> (List<(Text, Int)>, Int) {
  var glyphs = List<(Text, Int)>(), x = 0
  for letter in as_seen(line) {
    name: Text = if @has(letter) { "{letter}" } else { stand_in }
    if glyphs.last() is some((previous, _))
        and entries[Int(self)].get(previous + name) is some(kerning) {
      x += number(kerning)
    }

    glyphs.push((name, x))
    x += number(@entry(name).cut('\t').0)
  }

  (glyphs, x)
}

fn Font.entry(self, name: Str) -> Text {
  entries[Int(self)].get(name) else panic("the font lacks a glyph that it names")
}

fn Font.glyph(self, name: Str) -> Shape {
  var steps = List<Step>()
  entry = @entry(name)
  for part in entry.split('\t').list()[1..] {
    words = part.split(' ').list()
    if words is ["use", other, offset] {
      by = read_point(offset)
      steps.append(@glyph(other).map(step => step.mapped(at => point(at.x + by.x, at.y + by.y))))
    } else {
      steps.append(read_contour(words))
    }
  }

  steps
}

fn number(text: Str) -> Int { text.to_int() else panic("a font file is damaged") }
