import crc
import test_tabs { BrowserTab, css, role }
import ../art/position { Spot }
import ../art/serials { Run }
import ../box/carton { Sizing }
import ../box/paper { PaperChoice, fitted_page }
import ../design/design { Design }
import ../design/samples
import ../files/pdf_reader { page_titles, pdf_rounding, read_pdf }
import ../files/print_shop { Painted, artwork, markings, two_labels, unzipped }
import ../files/svg_reader { read_svg }
import ../geometry/plane { rect }
import ../geometry/shape { Shape, polygon, svg_path }
import ../helpers { block_on, gadget_sizing }
import ../page_helpers {
  design_on_screen, drawn, enter, figures, open_on_a4, open_still, open_with, set_size,
  shown_artwork,
}

with test_tabs

test "the PDF has a page for each box, on the chosen paper" {
  tab = open_still()
  tab.click("Export")
  expect tab.texts(css("dialog hgroup > *")) == ["Export 10 boxes", "WREN-0001 to WREN-0010"]
  expect tab.texts(css("dialog .page-size")) == ["297 × 210 mm"]
  tab.type(css("dialog select"), "US Letter (1 piece)")
  tab.click("PDF")
  [file] = tab.downloads() else panic("one file is downloaded")
  expect file.name == "wren-WREN-0001-to-WREN-0010.pdf"
  expect file.text().contains("/Count 10 ")
    and file.text().contains("/MediaBox [0 0 792.000 612.000]")
  for number in 1..=10 {
    expect file.text().contains("{number - 1} << /P (WREN-{number.zero_pad(4)})")
  }
}

test "the markings are kept off the artwork if that's asked for" {
  tab = open_still()
  tab.click(role(:tab, "Run"))
  enter(tab, "Boxes", "2")
  tab.click("Export")
  tab.click(css("dialog [type=checkbox]"))
  tab.click("PDF")
  tab.click("SVG files")
  [pages, archive] = tab.downloads() else panic("two files are downloaded")
  expect pages.text().contains("2 << /P (Markings)")
  expect archive.name.ends_with(".zip") and archive.body.contains("boxes/WREN-0002.svg")
  expect archive.body.utf8_lossy().split_text(`id="Cut"`).list().size == 2
}

fn steps(tab: BrowserTab) -> List<Text> {
  tab.click("Export")
  found = tab.texts(css(".steps > li"))
  tab.click("Close")
  found
}

test "a box in one piece has three steps, which give its width and say where its tab goes" {
  tab = open_still()
  expect steps(tab) == [
    "Print at actual size, on 0.4 mm card. The cut line should be 221.6 mm from end to end.",
    "Score the blue lines, and then cut the red one.",
    "Fold away from the print, glue the green tab inside the left wall, and tuck in the ends.",
  ]

  tab.click("Sleeve")
  expect steps(tab) == [
    "Print at actual size, on 0.4 mm card. The cut line should be 264 mm from end to end.",
    "Score the blue lines, and then cut the red one.",
    "Fold away from the print, and glue the green tab inside the back.",
  ]
}

test "a tuck box in pieces has a fourth step, to tuck in its ends, and a sleeve hasn't" {
  tab = open_on_a4("100", "100", "100")
  expect steps(tab)[3..] == ["Tuck in the ends."]
  tab.click("Sleeve")
  set_size(tab, "150", "100", "60")
  expect steps(tab) == [
    "Print at actual size, on 0.4 mm card. From left to right, the cut line should be 179.2 mm on piece 1, 179.2 mm on piece 2.",
    "Score the blue lines, and then cut the red one. The caption gets cut off, so copy it onto the back of each piece, at the top.",
    [
      "Fold away from the print, and glue the green tabs. Left and right are as printed, with every piece the same way up.",
      "Piece 1's right tab goes inside the back wall (piece 2).",
      "Piece 2's right tab goes inside the front wall (piece 1).",
    ].join(" "),
  ]
}

test "the steps give each piece's width, and say which tab goes inside which wall" {
  tab = open_on_a4("120", "80", "35")
  tab.click("Export")
  expect tab.has_text(css(".steps"), "should be 175 mm on piece 1, 175 mm on piece 2.")
  expect tab.texts(css(".steps ul li")) == [
    "Piece 1's right tab goes inside the right wall (piece 2).",
    "Piece 2's right tab goes inside the left wall (piece 1).",
  ]

  tab.click("Close")
  tab.click("Sleeve")
  enter(tab, "Height", "240")
  tab.click("Export")
  expect tab.has_text(
    css(".steps"),
    "242.4 mm on piece 1, 65.4 mm on piece 2, 242.4 mm on piece 3, 65.4 mm on piece 4.",
  )
  expect tab.texts(css(".steps ul li")) == [
    "Piece 2's right tab goes inside the back wall (piece 3).",
    "Piece 2's left tab goes inside the front wall (piece 1).",
    "Piece 4's right tab goes inside the front wall (piece 1).",
    "Piece 4's left tab goes inside the back wall (piece 3).",
  ]
}

test "warnings are repeated before a download" {
  tab = open_still()
  tab.click("Sleeve")
  tab.click("Export")
  expect tab.has_text(css("dialog .alert"), "“Wren” is on an open end")
}

test "a tight allowance gets a warning in both places, and stops no download" {
  tab = open_still()
  tight =
    "The allowance is less than the card's thickness, so the box may be tight. Make one first."
  (allowance, is_tight, inside) = each(
    ("0", true, "66 × 88 × 32 mm"),
    ("2.99", true, "71.98 × 93.98 × 37.98 mm"),
    ("3", false, "72 × 94 × 38 mm"),
  )
  enter(tab, "Card thickness", "3")
  enter(tab, "Allowance", allowance)
  expect tab.has_text(css(".checks"), tight) == is_tight
  expect figures(tab)[0] == inside
  tab.click("Export")
  expect tab.has_text(css("dialog"), tight) == is_tight
  tab.click("PDF")
  tab.click("SVG files")
  expect tab.downloads().size == 2
}

test "the exported artwork is just what the flat pattern shows" {
  tab = open_still()
  var shown = List<Shape>()
  for layer in 1..=6 {
    shown.push(drawn(tab, "#sheet .backdrop path:nth-child({layer})"))
  }

  for title in ["Hello, fresh air.", "Smoke, dust and humidity", "Battery inside", "Serial label"] {
    shown.push(drawn(tab, "#sheet [data-block='{title}'] path:nth-last-child(2)"))
  }

  for marking in ["cut", "crease", "glue"] { shown.push(drawn(tab, "#sheet .marking.{marking}")) }
  tab.click("Export")
  tab.click("SVG files")
  archive = tab.downloads()[0].body
  for shape in shown { expect archive.contains("d='{svg_path(shape)}'") }
}

test "each page of the PDF is what the flat pattern shows for that box, with both of its labels" {
  design = two_labels(gadget_sizing(:tuck))
  tab = open_with(design)
  tab.click("Export")
  tab.type(css("dialog select"), "Just large enough")
  tab.click("PDF")
  tab.click("Close")
  tab.click(role(:tab, "Run"))
  (printed, page) = (read_pdf(tab.downloads()[0].text()), fitted_page(design.carton(), 1))
  expect printed.size == 2
  for box, serial in ["A0004", "A0005"] {
    tab.click(serial)
    lines = ["Cut", "Crease", "Glue"].map(layer => Painted {
      layer,
      fill: none,
      shape: drawn(tab, "#sheet .marking.{layer.lower_ascii()}"),
    })

    printed[box].expect_to_show(
      page,
      shown_artwork(tab, "#sheet", ".backdrop") + lines,
      pdf_rounding,
    )
    expect printed[box].scans(page, design, serial) == [some(serial), some(serial)]
  }
}

test "the largest run of the largest box is exported to its last page" {
  set_time_limit(120s)
  sizing = Sizing {
    style: :tuck,
    width: 600_000,
    height: 600_000,
    depth: 600_000,
    thickness: 3000,
    allowance: 20_000,
  }

  run = Run { prefix: "PROTOTYPE-", first: 99_999_999, count: 250 }
  design = Design { ..samples.blank(), sizing, run, stripes: samples.example().stripes }
  tab = open_with(design)
  tab.click("Export")
  tab.click("PDF")
  printed = read_pdf(tab.downloads()[0].text())
  expect printed.size == 250
  for box, printout in printed {
    serial = "PROTOTYPE-{99_999_999 + box}"
    expect printout.scans(fitted_page(design.carton(), 1), design, serial) == [some(serial)]
  }

  wanted = artwork(design, "PROTOTYPE-100000248", 1) + markings(design.carton(), 1)
  printed[249].expect_to_show(fitted_page(design.carton(), 1), wanted, pdf_rounding)
}

test "the largest run in the most pieces is exported to its last sheet" {
  set_time_limit(120s)
  sizing = Sizing { ..samples.blank().sizing, width: 300_000, height: 300_000, depth: 200_000 }
  run = Run { prefix: "PROTOTYPE-", first: 99_999_999, count: 250 }
  design = Design { ..samples.example(), sizing, run, paper: :a2 }
  tab = open_with(design)
  tab.click("Export")
  tab.click("PDF")
  tab.click("SVG files")
  (titles, files) = (page_titles(tab.downloads()[0].text()), unzipped(tab.downloads()[1].body))
  expect titles
    == List.filled_by(1000, i => "PROTOTYPE-{99_999_999 + i / 4}, piece {i % 4 + 1} of 4")
  expect files.size == 1013
  last = "PROTOTYPE-100000248"
  expect read_svg(files["boxes/{last}-piece-1.svg"]).scans(design.page(1), design, last)
    == [some(last)]
  read_svg(files["boxes/{last}-piece-4.svg"]).expect_caption("{last}, piece 4 of 4")
}

test "the pages of a box in pieces have all that the flat pattern shows, once" {
  tab = open_on_a4("100", "100", "100")
  (shown, design) = (shown_artwork(tab, "#sheet", ".backdrop"), design_on_screen(tab))
  tab.click("Export")
  tab.click("SVG files")
  files = unzipped(tab.downloads()[1].body)
  var printed = List<Painted>()
  for piece in 1..=4 {
    inks = read_svg(files["boxes/WREN-0001-piece-{piece}.svg"]).inks(design.page(piece))

    // The caption comes last, and the flat pattern has none.
    for ink in inks[..inks.size - 1] {
      printed.push(Painted { layer: "Artwork", fill: ink.color, shape: ink.shape })
    }
  }

  expect printed.size == shown.size
  for it in shown {
    expect printed.count(other => other == it) == shown.count(other => other == it)
  }
}

test "the zip has a file for each box, on the chosen paper, that scans as that box" {
  tab = open_still()
  tab.click("Export")
  tab.type(css("dialog select"), "A3 (1 piece)")
  tab.click("SVG files")
  (files, design) = (unzipped(tab.downloads()[0].body), samples.example())
  page = PaperChoice.a3.paper?.page(design.carton(), 1) else panic("it fits")
  expect files.size == 14
  read_svg(files["cut.svg"]).expect_to_show(page, markings(design.carton(), 1)[..1], 0)
  for number in 1..=10 {
    serial = "WREN-{number.zero_pad(4)}"
    expect read_svg(files["boxes/{serial}.svg"]).scans(page, design, serial) == [some(serial)]
  }
}

// The sums are those of the files that the page wrote before a box could be in pieces.
test "a box in one piece is downloaded just as it always was" {
  tab = open_still()
  for style in ["Tuck box", "Sleeve"] {
    tab.click(style)
    tab.click("Export")
    for control in ["PDF", "SVG files"] { tab.click(control) }
    tab.click(css("dialog [type=checkbox]"))
    for control in ["PDF", "SVG files", "Close"] { tab.click(control) }
  }

  expect tab.downloads().map(file => crc.crc32(0, file.body)) == [
    2375308929, 1674303625, 3921527584, 1403654925, 2558347465, 3918742560, 89084589, 3708755553,
  ]
}

// The sums are those of the files that the page wrote before there was a thumb notch.
test "a box in pieces, with a block where a notch would be, is downloaded just as it always was" {
  set_time_limit(120s)
  var design = Design { ..samples.example(), paper: :a4 }
  _ = design.blocks.add(block_on(:front, :note("Open here"), 4000, spot: Spot { x: 5000, y: 0 }))
  tab = open_with(design)
  for (style, width, height, depth) in [
    ("Tuck box", "120", "100", "35"),
    ("Tuck box", "100", "100", "100"),
    ("Sleeve", "150", "100", "60"),
    ("Sleeve", "150", "200", "100"),
  ] {
    tab.click(style)
    set_size(tab, width, height, depth)
    for control in ["Export", "PDF", "SVG files", "Close"] { tab.click(control) }
  }

  expect tab.downloads().map(file => crc.crc32(0, file.body))
    == [1916216331, 813289906, 938995967, 496169394, 2649375584, 1560378145, 1949969109, 2742448975]
}

// The sums are those of the files that the page wrote before it traced a logo part by part.
test "a saved logo, and labels that grow beside a notch, are downloaded just as they always were" {
  var design = samples.blank()
  (design.sizing.width, design.sizing.has_notch, design.run.first) = (112_000, true, 9995)
  ring = polygon(rect(0, 0, 3000, 2000).corners())
    + polygon(rect(500, 500, 900, 700).corners().reversed())
  top_left = Spot { x: 0, y: 0 }
  _ = design.blocks.add(block_on(:front, :logo(ring), 30_000, spot: top_left))
  _ = design.blocks.add(block_on(:front, :serial, 3000, spot: top_left))
  tab = open_with(design)
  for control in ["Export", "PDF", "SVG files"] { tab.click(control) }
  expect tab.downloads().map(file => crc.crc32(0, file.body)) == [3317582774, 1675966000]
}
