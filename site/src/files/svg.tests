import ../box/panels { Split }
import ../design/piece_ink { label_inks }
import ../geometry/solid { point3 }
import ../helpers { gadget_sizing }
import ./print_shop { Order, artwork, markings, sleeves, two_labels }
import ./svg_reader { read_svg }

fn files(marks_each_box: Bool) -> Map<Text, Text> {
  entries = run_files(sleeves(2), marks_each_box)
  Map.of(entries, entry => (entry.name, entry.content))
}

fn layers(svg: Str) -> List<Text> {
  svg.split_text(`<g id="`).list()[1..].map(rest => rest.cut('"').0)
}

test "each marking has a file of its own, at true size" {
  all = files(false)
  expect all.keys()
    == ["cut.svg", "crease.svg", "glue.svg", "boxes/A0007.svg", "boxes/A0008.svg", "serials.csv"]
  expect all.values()[..5].map(layers) == [["Cut"], ["Crease"], ["Glue"], ["Artwork"], ["Artwork"]]
  expect all.values()[..5]
    .all(svg => svg.contains(`width="278.5mm" height="76mm" viewBox="-132.5 -7 278.5 76"`))
  expect all["glue.svg"].contains("M127 5.5L137 5.5L137 56.5L127 56.5Z")
  expect all["serials.csv"] == "box,serial\n1,A0007\n2,A0008\n"
}

test "a box's file has its own label, and can have the markings as layers" {
  svg = files(true)["boxes/A0008.svg"]
  expect layers(svg) == ["Artwork", "Cut", "Crease", "Glue"]
  expect ["A0007", "A0008"].map(
    serial => svg.contains(svg_path(label_inks(sleeves(2), serial, 1)[1].shape))
  ) == [false, true]
}

fn expect_true_files(design: Design, marks_each_box: Bool) {
  (entries, pieces) = (run_files(design, marks_each_box), design.carton().pieces())
  (all, serials) = (Map.of(entries, it => (it.name, it.content)), design.run.serials())
  expect entries.size == all.size and all.size == (serials.size + 3) * pieces.size + 1
  for piece in pieces {
    (page, lines) = (design.page(piece), markings(design.carton(), piece))
    ending: Text = if pieces.size == 1 { ".svg" } else { "-piece-{piece}.svg" }
    for name in ["Cut", "Crease", "Glue"] {
      read_svg(all["{name.lower_ascii()}{ending}"])
        .expect_to_show(page, lines.filter(it => it.layer == name), 0)
    }

    for serial in serials {
      wanted = artwork(design, serial, piece) + lines.filter(_ => marks_each_box)
      read_svg(all["boxes/{serial}{ending}"]).expect_to_show(page, wanted, 0)
    }
  }

  rows = List.filled_by(serials.size, box => "{box + 1},{serials[box]}\n")
  expect all["serials.csv"] == "box,serial\n{rows.join("")}"
}

test "the files have every shape of any design where the flat pattern has it" (
  order: Order,
  marks_each_box: Bool,
) {
  expect_true_files(order.design(), marks_each_box)
}

test "the files have every shape of a box in pieces where the flat pattern has it" (
  order: Order,
  split: Split,
  marks_each_box: Bool,
) {
  expect_true_files(order.design_in(split), marks_each_box)
}

test "each box's file scans as that box, and folds round the product" {
  design = two_labels(gadget_sizing(:tuck))
  page = design.page(1)
  expect_true_files(design, true)
  all = Map.of(run_files(design, true), it => (it.name, it.content))
  for serial in ["A0004", "A0005"] {
    printout = read_svg(all["boxes/{serial}.svg"])
    expect printout.scans(page, design, serial) == [some(serial), some(serial)]
    expect printout.room_inside(page, 500) == point3(62_000, 92_000, 32_000)
  }
}
