import ../art/block { Block }
import ../design/samples

test "a file's name has nothing in it that a file system would refuse" {
  var design = samples.blank()
  expect stem(design) == "box"
  _ = design.blocks.add(Block { ..design.blocks.all[0], content: :name("../Wren:\nMk 2™") })
  expect stem(design) == "wren-mk-2"
}
