import ../art/serials { Run }
import ../box/carton { Sizing }
import ../box/panels { Split, Style }
import ../design/piece_ink { label_inks, shared_inks }
import ../design/samples
import ../geometry/solid { point3 }
import ../helpers { gadget_sizing }
import ./pdf_reader {
  between, layer_names, page_titles, pages, pdf_rounding, read_catalog, read_pdf,
}
import ./print_shop { Order, Painted, artwork, markings, sleeves, two_labels }
import ./svg

test "each box has a page with the artwork, its own label and no other, and the markings" {
  design = sleeves(3)
  drawn = pages(run_pdf(design, true))
  labels = ["A0007", "A0008", "A0009"].map(serial => filled(label_inks(design, serial, 1)))
  expect drawn.size == 3
  for i, page in drawn {
    expect labels.map(label => page.contains(label)) == [i == 0, i == 1, i == 2]
    expect page.contains(filled(shared_inks(design, 1)))
    expect between(page, "/Layer1", "EMC").contains("/Cut CS 1 SCN 0.2 w [] 0 d\n0 0 m\n92.5 0 l")
    expect between(page, "/Layer2", "EMC")
      .contains("/Crease CS 1 SCN 0.2 w [2 1] 0 d\n-33 0 m\n-33 62 l")
    expect between(page, "/Layer3", "EMC").contains("/Glue CS 1 SCN 0.2 w [] 0 d\n127 5.5 m")
  }
}

fn expect_true_pages(design: Design, marks_each_box: Bool) {
  var wanted = List<(Int, List<Painted>)>()
  pieces = design.carton().pieces()
  for serial in design.run.serials() {
    for piece in pieces {
      lines = markings(design.carton(), piece).filter(_ => marks_each_box)
      wanted.push((piece, artwork(design, serial, piece) + lines))
    }
  }

  if not marks_each_box {
    wanted.append(pieces.map(piece => (piece, markings(design.carton(), piece))))
  }

  printed = read_pdf(run_pdf(design, marks_each_box))
  expect printed.size == wanted.size
  for i, (piece, painted) in wanted {
    printed[i].expect_to_show(design.page(piece), painted, pdf_rounding)
  }
}

test "a printer puts every shape of any design where the flat pattern has it" (
  order: Order,
  marks_each_box: Bool,
) {
  expect_true_pages(order.design(), marks_each_box)
}

test "a printer puts every shape of a box in pieces where the flat pattern has it" (
  order: Order,
  split: Split,
  marks_each_box: Bool,
) {
  expect_true_pages(order.design_in(split), marks_each_box)
}

test "the notch's switch makes no difference to a sleeve's downloads" (order: Order, split: Split) {
  var plain = Order { ..order, sizing: Sizing { ..order.sizing, style: :sleeve } }.design_in(split)
  var notched = copy plain
  (plain.sizing.has_notch, notched.sizing.has_notch) = (false, true)
  expect run_pdf(notched, true) == run_pdf(plain, true)
  expect svg.run_files(notched, true) == svg.run_files(plain, true)
}

test "each piece is captioned with its own box's serial" (order: Order) {
  design = order.design_in(each(Split.two, :four))
  (pdf, count) = (run_pdf(design, true), design.carton().split.count)
  wanted = design.run.serials()
    .flat_map(serial => List.filled_by(count, i => "{serial}, piece {i + 1} of {count}"))

  expect page_titles(pdf) == wanted
  for i, printout in read_pdf(pdf) { printout.expect_caption(wanted[i]) }
}

test "the longest caption fits above a piece that fills its paper, and above a sliver" {
  run = Run { prefix: "PROTOTYPE-", first: 99_999_999, count: 2 }
  sizing = Sizing {
    ..samples.blank().sizing,
    style: :sleeve,
    width: 276_000,
    height: 170_000,
    depth: 10_000,
  }

  printed = read_pdf(run_pdf(Design { ..samples.example(), sizing, run, paper: :a4 }, true))
  expect printed.size == 8
  for i in 0..4 {
    printed[4 + i].expect_caption("PROTOTYPE-100000000, piece {i + 1} of 4")
  }
}

test "each printed page scans as its own box, and folds round the product" {
  for (style, room) in [
    (Style.tuck, point3(62_000, 92_000, 32_000)),
    (Style.sleeve, point3(92_000, 62_000, 32_000)),
  ] {
    design = two_labels(gadget_sizing(style))
    page = design.page(1)
    expect_true_pages(design, true)
    [first, second] = read_pdf(run_pdf(design, true)) else panic("there are two boxes")
    expect first.scans(page, design, "A0004") == [some("A0004"), some("A0004")]
    expect second.scans(page, design, "A0005") == [some("A0005"), some("A0005")]
    expect first.room_inside(page, 500) == room
  }
}

test "the markings can be kept to a page of their own" {
  design = sleeves(3)
  drawn = pages(run_pdf(design, false))
  expect drawn.map(page => page.contains("/Cut CS")) == [false, false, false, true]
  expect drawn.map(page => page.contains(" rg\n")) == [true, true, true, false]
}

test "the pattern is at its true size, in the middle of the paper" {
  pdf = run_pdf(Design { ..sleeves(3), paper: :a4 }, true)
  expect pdf.contains("/MediaBox [0 0 841.890 595.276]")

  // The sheet's zero is 16.25 + 125.5 mm from the left, and 74 + 62 mm from the bottom.
  expect pages(pdf)[0].contains("q 2.834646 0 0 -2.834646 401.811 385.512 cm")
}

test "a printer is told not to scale the page, and not to let a marking erase the artwork" {
  pdf = run_pdf(sleeves(3), true)
  expect read_catalog(pdf).contains("/ViewerPreferences << /PrintScaling /None >>")
  expect between(pdf, "/Overprint <<", ">>").contains("/OP true")
  expect layer_names(pdf) == ["Artwork", "Cut", "Crease", "Glue"]
}

expect path([:move(point(0, 0)), :curve(point(3000, 0), point(3000, 6000))])
  == "0 0 m\n2 0 3 2 3 6 c\n"
