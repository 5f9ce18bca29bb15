import ../art/samples
import ../art/serials { Run }
import ../helpers { gadget }
import ./paper { fitted_page }

fn two_sleeves() -> Design {
  Design {
    ..samples.blank(),
    carton: gadget(:sleeve),
    run: Run { prefix: "A", first: 7, count: 2 },
  }
}

fn files(marks_each_box: Bool) -> Map<Text, Text> {
  entries = run_files(two_sleeves(), fitted_page(gadget(:sleeve)), marks_each_box)
  Map.of(entries, entry => (entry.name, entry.content))
}

fn layers(svg: Str) -> List<Text> {
  svg.split_text(`<g id="`).list()[1..].map(rest => rest.cut('"').0)
}

test "each marking has a file of its own, at true size" {
  all = files(false)
  expect all.keys()
    == ["cut.svg", "crease.svg", "glue.svg", "boxes/A0007.svg", "boxes/A0008.svg", "serials.csv"]
  expect all.values()[..5].map(layers) == [["Cut"], ["Crease"], ["Glue"], ["Artwork"], ["Artwork"]]
  expect all.values()[..5]
    .all(svg => svg.contains(`width="278.5mm" height="76mm" viewBox="-132.5 -7 278.5 76"`))
  expect all["glue.svg"].contains("M127 5.5L137 5.5L137 56.5L127 56.5Z")
  expect all["serials.csv"] == "box,serial\n1,A0007\n2,A0008\n"
}

test "a box's file has its own label, and can have the markings as layers" {
  svg = files(true)["boxes/A0008.svg"]
  expect layers(svg) == ["Artwork", "Cut", "Crease", "Glue"]
  expect ["A0007", "A0008"].map(
    serial => svg.contains(svg_path(two_sleeves().label_inks(serial)[1].shape))
  ) == [false, true]
}
