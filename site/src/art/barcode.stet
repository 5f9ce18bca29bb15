// Code 128 barcodes, in the character set that has all of printable ASCII (set B).

// A scanner needs this many narrow bars' worth of white on each side.
pub const quiet_zone = 10

const start_b = 104
const stop = 2331112

// The digits are the widths of a symbol's bars and spaces, in turn.
const symbols = [
  212222, 222122, 222221, 121223, 121322, 131222, 122213, 122312, 132212, 221213, 221312, 231212,
  112232, 122132, 122231, 113222, 123122, 123221, 223211, 221132, 221231, 213212, 223112, 312131,
  311222, 321122, 321221, 312212, 322112, 322211, 212123, 212321, 232121, 111323, 131123, 131321,
  112313, 132113, 132311, 211313, 231113, 231311, 112133, 112331, 132131, 113123, 113321, 133121,
  313121, 211331, 231131, 213113, 213311, 213131, 311123, 311321, 331121, 312113, 312311, 332111,
  314111, 221411, 431111, 111224, 111422, 121124, 121421, 141122, 141221, 112214, 112412, 122114,
  122411, 142112, 142211, 241211, 221114, 413111, 241112, 134111, 111242, 121142, 121241, 114212,
  124112, 124211, 411212, 421112, 421211, 212141, 214121, 412121, 111143, 111341, 131141, 114113,
  114311, 411113, 411311, 113141, 114131, 311141, 411131, 211412, 211214, 211232,
]

// The widths of the bars and the spaces between them, in narrow bars. A bar comes first and last.
pub fn widths(text: Str) -> List<Int> {
  require text.bytes.all(c => c is ' '..='~')

  var patterns: List<Int> = [symbols[start_b]], checksum = start_b
  for i, c in text.bytes {
    value = Int(c - ' ')
    patterns.push(symbols[value])
    checksum += (i + 1) * value
  }

  (patterns + [symbols[checksum % 103], stop]).flat_map(digits)
}

fn digits(pattern: Int) -> List<Int> { "{pattern}".bytes.map(digit => Int(digit - '0')) }

test "the symbols have the standard's form" {
  expect symbols.size == 106 and Set.of(symbols).size == 106
  for symbol in symbols {
    parts = digits(symbol)
    expect parts.sum() == 11 and (parts[0] + parts[2] + parts[4]) % 2 == 0
  }
}

test "a code has a start, its characters, a checksum and a stop" {
  // P, J, J, 1, 2, 3 and C are 48, 42, 42, 17, 18, 19 and 35. With their weights and the start
  // they come to 879, which leaves 55.
  expected = [211214, 313121, 112133, 112133, 123221, 223211, 221132, 131321, 311321, 2331112]
  expect widths("PJJ123C") == expected.flat_map(digits)
}
