import ../helpers { block_on, sketch }
import ./scheme { Preset }

// A rough picture of a block as it's drawn, before it's turned for the sheet.
fn picture(content: Content, columns: Int, rows: Int) -> Text {
  block = Block { ..block_on(:front, content, 10 * mm), font: :bold, align: :left }
  drawing = block.drawing(Preset.paper.scheme(), "", (30 * mm, 90 * mm))
  sketch(drawing.inks[0].shape, rect(0, 0, drawing.width, drawing.height), columns, rows)
}

test "a name is upright, and runs from left to right and from the top down" {
  expect picture(:name("LF\n7"), 26, 13) == """
    .####..........###########
    .####..........####.......
    .####..........###########
    .####..........####.......
    .###########...####.......
    ..........................
    ..........................
    ..........................
    ############..............
    .......####...............
    .....####.................
    ....####..................
    ...####...................
    """
}

test "small print is upright, and wraps" {
  expect picture(:note("LF EE TL"), 48, 14) == """
    .###........########.........########...########
    .###........###..............###........###.....
    .###........########.........#######....########
    .###........###..............###........###.....
    .#########..###..............########...########
    ................................................
    ................................................
    ................................................
    ................................................
    ###########..###................................
    ....###......###................................
    ....###......###................................
    ....###......###................................
    ....###......########...........................
    """
}

test "a feature list is upright, and its lines hang beside their bullets" {
  expect picture(:features("LF EE\nT"), 44, 24) == """
    .....................###.........##########.
    .####................###.........####.......
    #######..............###.........##########.
    ..###................###.........####.......
    .....................##########..####.......
    ............................................
    ............................................
    ............................................
    .....................#########....##########
    .....................###..........####......
    .....................#########....#########.
    .....................###..........####......
    .....................##########...##########
    ............................................
    ............................................
    ............................................
    ............................................
    ............................................
    ............................................
    ...................#############............
    ..###...................###.................
    #######.................###.................
    ..###...................###.................
    ........................###.................
    """
}

test "a symbol and a logo are upright, and aren't mirrored" {
  expect picture(:symbol(:this_way_up), 21, 10) == """
    ....##.........##....
    ...####.......####...
    .########...########.
    ....##.........##....
    ....##.........##....
    ....##.........##....
    ....##.........##....
    ....##.........##....
    .....................
    #####################
    """

  wedge = polygon([point(0, 0), point(6000, 0), point(0, 3000)])
  expect picture(:logo(wedge), 12, 4) == """
    ##########..
    #######.....
    ####........
    #...........
    """
}

test "a logo from a design file that was edited by hand has a start for each outline" {
  (a, b, c) = (point(0, 0), point(6000, 0), point(0, 6000))
  logo: Logo = [:close, :curve(b, a), :line(b), :line(c), :close, :line(c), :curve(a, b)]
  block = block_on(:front, :logo(logo), logo_size)
  expect json.try_decode<Block>(json.encode(block)) == block
  expect block.drawing(Preset.paper.scheme(), "", (30 * mm, 90 * mm)).inks[0].shape
    == [:move(a), :line(b), :line(c), :close, :move(c), :curve(a, b)]
}
