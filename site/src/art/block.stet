// The things that are dropped onto a box, and what each looks like.
import json { Json }
import ../box/panels { Style }
import ../geometry/plane { mm, point, rect }
import ../geometry/shape { Step, polygon, resized, well_begun }
import ./barcode
import ./drawing { Drawing, Ink }
import ./font { Font }
import ./position { Position }
import ./scheme { Scheme, Tone, black, white }
import ./symbols { Symbol }
import ./tracing { Logo, logo_size }
import ./typesetting { Align, Lettering }

pub const most_letters = 500
pub const smallest_size = mm
pub const largest_size = 120 * mm

pub type Words = Text where it.size <= 4 * most_letters
pub type BlockSize = Int where smallest_size <= it <= largest_size

pub type Content =
  | name(Words)
  | features(Words)
  | note(Words)
  | serial
  | symbol(Symbol)
  | logo(Logo)

pub table Content.kind(self) -> Str {
  :name(_)     => "Name"
  :features(_) => "Feature list"
  :note(_)     => "Small print"
  :serial      => "Serial label"
  :symbol(_)   => "Symbol"
  :logo(_)     => "Logo"
}

// `size` is the size of the type, the height of a symbol, or the longer side of a logo's picture.
pub data Block {
  key id: Int,
  content: Content,
  position: Position,
  size: BlockSize,
  font: Font = :plain,
  align: Align = :center,
  tone: Tone = :ink,
}

pub Block is Json

pub fn Block.is_serial(self) -> Bool { @content is :serial }

pub fn Block.words(self) -> Text? {
  match @content {
    :name(words) | :features(words) | :note(words) => words
    else => none
  }
}

pub fn Block.set_words(edit self, words: Words) {
  match @content {
    :name(_) => @content = :name(words)
    :features(_) => @content = :features(words)
    :note(_) => @content = :note(words)
    else => {}
  }
}

// What to call the block in a list or a warning.
pub fn Block.title(self) -> Text {
  if @content is :symbol(symbol) { return symbol.label }
  words = @words() else return @content.kind()
  line = words.lines().first_where(line => not line.is_blank())?.trim() else return @content.kind()
  if line.size > 28 { "{line.first_bytes(26).trim()}…" } else { line }
}

// Where the block is printed. A sleeve has no left or right, so blocks there are kept but not
// printed. A serial label has to be printed, and moves to the bottom.
pub fn Block.position_on(self, style: Style) -> Position? {
  claim if result is some(position) { style.has(position.face.panel()) }
  claim if style.has(@position.face.panel()) { result == @position }
  claim if @is_serial() { result is not none }
  claim if not style.has(@position.face.panel()) {
    result == if @content is :serial { some(Position { ..@position, face: :bottom }) } else { none }
  }

  if style.has(@position.face.panel()) { return @position }
  if @is_serial() { Position { ..@position, face: :bottom } } else { none }
}

// Only a label prints its serial. Every other block is the same on each box, so it's given this.
pub const no_serial = ""

// Lines wrap to suit the width and the height of `room`.
pub fn Block.drawing(self, colors: Scheme, serial: Str, room: (Int, Int)) -> Drawing {
  lettering = Lettering { font: @font, size: @size, align: @align }
  shape = match @content {
    :name(words) => typesetting.headline(words, lettering)
    :features(words) => typesetting.bulleted(words, lettering, room)
    :note(words) => typesetting.paragraph(words, lettering, room)
    :symbol(symbol) => symbol.shape(@size)
    :logo(logo) => resized(well_begun(logo), logo_size, @size)
    :serial => return serial_label(serial, @size)
  }

  Drawing([Ink { color: colors.color(@tone), shape }])
}

// The width of a serial label's narrowest bar.
pub fn bar_width(size: Int) -> Int { size / 10 }

// It's black on white whatever the scheme, so that it scans.
fn serial_label(serial: Str, size: Int) -> Drawing {
  unit = bar_width(size)
  var marks = List<Step>(), x = barcode.quiet_zone * unit
  for i, width in barcode.widths(serial) {
    if i % 2 == 0 {
      marks.append(polygon(rect(x, 7 * unit, width * unit, 26 * unit).corners()))
    }

    x += width * unit
  }

  plate = rect(0, 0, x + barcode.quiet_zone * unit, 50 * unit)
  text_left = (plate.width() - Font.mono.width(serial, size)) / 2
  marks.append(Font.mono.write(serial, size, point(text_left, 44 * unit)))
  Drawing([
    Ink { color: white, shape: polygon(plate.corners()) },
    Ink { color: black, shape: marks },
  ])
}
