import ../geometry/plane { mm }
import ../helpers { around, covers, sketch }

test "an L stands on its baseline, with its stem on the left" (font: Font) {
  letter = font.write("L", 100 * mm, point(0, 0))
  expect letter.all(step => step.is_in(plane.rect(0, -73 * mm, 65 * mm, 73 * mm)))
  expect covers(letter, point(16 * mm, -50 * mm)) and covers(letter, point(40 * mm, -2 * mm))
  expect not covers(letter, point(45 * mm, -50 * mm))
}

test "an o has a hole, and an accent is drawn above its letter" {
  expect not covers(Font.bold.write("o", 1000, point(0, 0)), point(310, -270))
  (plain, accented) =
    (Font.bold.write("e", 1000, point(0, 0)), Font.bold.write("é", 1000, point(0, 0)))
  expect accented[..plain.size] == plain
  expect accented.size > plain.size
  expect accented[plain.size..].all(step => step.is_in(plane.rect(100, -850, 500, 250)))
}

test "pairs are kerned, except in the font of fixed width" {
  expect Font.bold.width("AV", 1000) < Font.bold.width("A", 1000) + Font.bold.width("V", 1000)
  expect Font.mono.width("AVil", 10 * mm) == 24_080
}

test "a letter that the font lacks gets a stand-in" (font: Font) {
  expect font.has('ß') and font.has('Ж') and not font.has('箱')
  expect font.write("箱", mm, point(0, 0)) == font.write(stand_in, mm, point(0, 0))
}

test "every glyph in the files can be read" {
  for font in Font.all {
    for name, _ in entries[Int(font)] {
      expect font.glyph(name).all(step => step.is_in(plane.rect(-700, -1200, 2200, 1600)))
    }
  }
}

test "a label's digits look like themselves" {
  digits = Font.mono.write("0123456789", 10 * mm, point(0, 0))
  expect sketch(digits, plane.rect(0, -7400, 60_200, 7500), 90, 9) == """
    ...###.....####....#####....#####........##....#####......###...#######...#####.....###...
    ..#...#....#.##....#....#........#......###....#........##...........#....#...#....#...#..
    .##...#......##.........##.......##....#.##....#........#............#...##...##..##...#..
    .##...##.....##.........#.......##....##.##....###.....#####........##....#...#...##...##.
    .#..#..#.....##........##.....###.....#..##.......##...##...#.......#......###.....#...##.
    .##...##.....##.......##.........##..#...##........##..##...##.....##....##...##....#####.
    .##...##.....##......#...........##..#######.......##..##...##.....#.....#.....#.......#..
    ..#...#......##.....#............#.......##........#....#...#.....##.....##...##......##..
    ...###.....######..#######..#####........##...#####......###......#.......#####....###....
    """
}

test "no two letters that a serial can have look the same" {
  letters = "ABCDEFGHIJKLMNOPQRSTUVWXYZ0123456789-{stand_in}"
  var shapes = Set<Shape>()
  for letter in letters.chars { _ = shapes.add(Font.mono.write("{letter}", mm, point(0, 0))) }
  expect shapes.size == letters.char_count()
}

test "each font is the one that it's named for" {
  // A bold I is thicker than a plain one, and the other two have bars at their ends.
  expect Font.all.map(font => {
    around(font.write("I", 1000, point(0, 0)).filter_map(step => step.end())).width()
  }) == [169, 89, 338, 405]
}

fn looks(font: Font, text: Str) -> Shape { font.write(text, mm, point(0, 0)) }

test "no character that can't be seen leaves a mark" {
  var marked = List<Text>()
  for code in 0..0x20000 {
    c = Char.of(code) else continue
    if not c.is_space() and not unicode.is_default_ignorable(c) { continue }
    seen = if c.is_space() { "A V" } else { "AV" }
    if Font.all.any(font => looks(font, "A{c}V") != looks(font, seen)) { marked.push(code.hex(4)) }
  }

  expect marked == []
}

test "a letter looks the same whether or not its accent is stored apart" (font: Font) {
  set_time_limit(60s)
  for code in 0xc0..0x500 {
    letter = Char.of(code) else continue
    expect looks(font, unicode.nfd("{letter}")) == looks(font, "{letter}")
  }
}
