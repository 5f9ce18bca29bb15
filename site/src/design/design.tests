import ../art/block { Block }
import ./samples

test "a design reads back from its file" {
  expect json.try_decode<Design>(json.encode(samples.example())) == samples.example()
}

test "a file's name has nothing in it that a file system would refuse" {
  var design = samples.blank()
  expect design.file_stem() == "box"
  _ = design.blocks.add(Block { ..design.blocks.all[0], content: :name("../Wren:\nMk 2™") })
  expect design.file_stem() == "wren-mk-2"
}
