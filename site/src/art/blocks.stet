// All of a design's blocks, from the lowest to the topmost.
import json { Json }
import ./block { Block }
import ./position { middle, Position }

pub type Blocks { pub readonly all: List<Block> }
  // Without a serial label, the boxes of a run couldn't be told apart.
  claim @all.any(block => block.is_serial())
  // allow(slow-guard): A box has room for a few dozen blocks at most.
  claim every later in 0..@all.size {
    every earlier in 0..later { @all[earlier].id != @all[later].id }
  }

pub Blocks is Json

// There's a serial label from the start, on the bottom.
pub fn Blocks.new() -> Blocks {
  position = Position { face: :bottom, spot: middle, up: :top }
  Blocks { all: [Block { id: 1, content: :serial, position, size: 3000 }] }
}

pub fn Blocks.get(self, id: Int) -> Block? { @all.first_where(block => block.id == id) }

// Adds a block under an id of its own, and returns that id.
pub fn Blocks.add(edit self, block: Block) -> Int {
  claim @all == old @all + [Block { ..block, id: result }]

  var id = 1
  while @all.any(other => other.id == id) { id += 1 }
  @all.push(Block { ..block, id })
  id
}

// Replaces the block that has the same id. A serial label can't become anything else.
pub fn Blocks.update(edit self, block: Block) {
  claim @all.size == old @all.size
  claim every i, was in old @all {
    @all[i] == if was.id == block.id and was.is_serial() == block.is_serial() { block } else { was }
  }

  at = @all.find_where(other => other.id == block.id) else return
  if @all[at].is_serial() == block.is_serial() { @all[at] = block }
}

// Any block can be removed but the last serial label.
pub fn Blocks.can_remove(self, id: Int) -> Bool {
  @all.any(block => block.is_serial() and block.id != id)
}

pub fn Blocks.remove(edit self, id: Int) {
  at = @all.find_where(block => block.id == id) else return
  if @can_remove(id) { _ = @all.remove(at) }
}

test "the last serial label stays" {
  var blocks = Blocks()
  label = blocks.all[0]
  blocks.remove(label.id)
  blocks.update(Block { ..label, content: :name("Not a serial") })
  expect blocks.all == [label]

  second = blocks.add(label)
  blocks.remove(label.id)
  blocks.remove(second)
  expect blocks.all == [Block { ..label, id: second }]
}

test "a file with no serial label, or with an id twice, isn't read" {
  block = json.encode(Blocks().all[0])
  expect json.try_decode<Blocks>(`{"all":[` + block + "]}") == Blocks()
  expect json.try_decode<Blocks>(`{"all":[]}`) is none
  expect json.try_decode<Blocks>(`{"all":[` + block + "," + block + "]}") is none
}
