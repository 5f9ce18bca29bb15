// Reads a Code 128 barcode off printed ink, as a scanner would. It takes nothing from
// art/barcode.stet, and has to stay that way, or one slip would change both.
import colors { Color, rgb }
import ./art/drawing { Ink }
import ./art/position { Frame }
import ./geometry/plane { point }
import ./helpers { color_at, segments }

// The standard's symbols from 0 to 102, eight to a row, with a 1 for each narrow bar's worth of
// black.
const symbols = """
  11011001100 11001101100 11001100110 10010011000 10010001100 10001001100 10011001000 10011000100
  10001100100 11001001000 11001000100 11000100100 10110011100 10011011100 10011001110 10111001100
  10011101100 10011100110 11001110010 11001011100 11001001110 11011100100 11001110100 11101101110
  11101001100 11100101100 11100100110 11101100100 11100110100 11100110010 11011011000 11011000110
  11000110110 10100011000 10001011000 10001000110 10110001000 10001101000 10001100010 11010001000
  11000101000 11000100010 10110111000 10110001110 10001101110 10111011000 10111000110 10001110110
  11101110110 11010001110 11000101110 11011101000 11011100010 11011101110 11101011000 11101000110
  11100010110 11101101000 11101100010 11100011010 11101111010 11001000010 11110001010 10100110000
  10100001100 10010110000 10010000110 10000101100 10000100110 10110010000 10110000100 10011010000
  10011000010 10000110100 10000110010 11000010010 11001010000 11110111010 11000010100 10001111010
  10100111100 10010111100 10010011110 10111100100 10011110100 10011110010 11110100100 11110010100
  11110010010 11011011110 11011110110 11110110110 10101111000 10100011110 10001011110 10111101000
  10111100010 11110101000 11110100010 10111011110 10111101110 11101011110 11110101110
  """
const start_b = "11010010000"
const stop = "1100011101011"

// What a beam reads across a frame, a third of the way down it.
pub fn scan(inks: [Ink], frame: Frame) -> Text? {
  (width, height) = frame.size()
  upright = inks.map(ink => ink.mapped(at => frame.from_sheet(at)))
  stretches = try black_and_white(upright, width, height / 3)
  if stretches.size < 3 or stretches.size % 2 == 0 { return none }

  // Each symbol is three bars and three spaces, and the stop has a bar more.
  bars = stretches[1..stretches.size - 1]
  modules = bars.size / 6 * 11 + 2
  narrow = F64(bars.sum()) / F64(modules)
  counts = stretches.map(length => (F64(length) / narrow).round().to_int_clamped())
  if counts[0] < 10 or counts[counts.size - 1] < 10 { return none }
  var pattern = ""
  for i in 1..counts.size - 1 { pattern.add("{i % 2}".repeat(counts[i])) }
  decoded(pattern)
}

// The lengths of the white and the black stretches along a line, starting with a white one.
fn black_and_white(inks: [Ink], width: Int, y: Int) -> List<Int>? {
  var edges: List<Int> = [0, width]
  for (from, to) in inks.flat_map(ink => segments(ink.shape)) {
    if (from.y <= y) == (to.y <= y) { continue }
    x = from.x + (to.x - from.x) * (y - from.y) / (to.y - from.y)
    if 0 < x < width { edges.push(x) }
  }

  edges.sort()
  var lengths: List<Int> = [0]
  for i in 1..edges.size {
    length = edges[i] - edges[i - 1]
    if length < 2 { continue }
    is_black = try is_bar(try color_at(inks, point(edges[i] - length / 2, y)))
    if is_black != (lengths.size % 2 == 0) { lengths.push(0) }
    lengths[lengths.size - 1] += length
  }

  lengths
}

fn is_bar(color: Color) -> Bool? {
  if color == rgb(0, 0, 0) { return true }
  if color == rgb(255, 255, 255) { false } else { none }
}

// Reads a pattern of ones and zeros, if it's a whole code in set B with the right checksum.
pub fn decoded(pattern: Str) -> Text? {
  middle = try (try pattern.strip_prefix(start_b)).strip_suffix(stop)
  known = symbols.words().list()
  var values = List<Int>()
  for symbol in middle.bytes.chunks(11) {
    values.push(try known.find_where(it => it.bytes == symbol))
  }

  checksum = try values.pop()
  var text = "", total = 104
  for i, value in values {
    if value > 94 { return none }
    text.push(u8(32 + value))
    total += (i + 1) * value
  }

  if total % 103 == checksum { text } else { none }
}
