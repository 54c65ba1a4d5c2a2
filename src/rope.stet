// A list that's kept in short blocks, so that inserting an item moves few others, however long the
// list is and wherever the item goes.

part proofs/rope

const max_block = 1024

// `start` is the position of the block's first item.
type Block<T: Plain> { start: Int, items: Deque<T> }

// `all` is the items in order, for claims to speak of.
pub type Rope<T: Plain> { blocks: List<Block<T>>, all: ProofOnly<List<T>> }
  claim spell_out(@blocks, @all)

spec fn spell_out<T: Plain>(blocks: [Block<T>], all: [T]) -> Bool {
  all.size == start_of(blocks, blocks.size) and every at, block in blocks {
    1 <= block.items.size <= max_block
      and block.start == start_of(blocks, at)
      and block.start >= 0
      and block.end() <= all.size
      and (every later in at + 1..blocks.size { block.end() <= blocks[later].start })
      and every i in 0..block.items.size { identical(block.items.items()[i], all[block.start + i]) }
  }
}

spec fn Block.end(self) -> Int { @start + @items.size }

spec fn start_of<T: Plain>(blocks: [Block<T>], at: Int) -> Int { blocks.get(at - 1)?.end() else 0 }

pub spec fn Rope.items(self) -> [T] { @all }

pub fn Rope.new<T: Plain>() -> Rope<T> {
  claim result.items().is_empty()

  Rope { blocks: [], all: proof_only([]) }
}

pub fn Rope.size(self) -> Int {
  claim result == @items().size and 0 <= result <= 1 << 60

  proof is_bounded(@blocks, @all, @blocks.size)
  last = @blocks.last() else return 0
  last.start + last.items.size
}

pub fn Rope.at(self, position: Int) -> T {
  proved require 0 <= position < @items().size
  claim identical(result, @items()[position])

  block = @blocks[@block_at(position)]
  block.items[position - block.start]
}

pub fn Rope.get(self, position: Int) -> T? {
  claim identical(result, @items().get(position))

  if 0 <= position < @size() { @at(position) } else { none }
}

pub fn Rope.set(edit self, position: Int, item: T) {
  proved require 0 <= position < @items().size
  claim identical(@items(), (old @items())[..position] + [item] + (old @items())[position + 1..])

  edit block = @blocks[@block_at(position)]
  block.items[position - block.start] = item
  @all = proof_only(@all[..position] + [item] + @all[position + 1..])
}

pub fn Rope.insert(edit self, position: Int, item: T) {
  proved require 0 <= position <= @items().size
  claim identical(@items(), (old @items())[..position] + [item] + (old @items())[position..])

  if @blocks.is_empty() {
    @blocks.push(Block { start: 0, items: Deque.of([item]) })
  } else {
    @make_room(@block_at(position))
    at = @block_at(position)
    proof is_bounded(@blocks, @all, @blocks.size)
    edit block = @blocks[at]
    block.items.insert(position - block.start, item)
    shift(edit @blocks, at + 1, 1)
  }

  @all = proof_only(@all[..position] + [item] + @all[position..])
}

pub fn Rope.remove_first(edit self) {
  proved require not @items().is_empty()
  claim identical(@items(), (old @items())[1..])

  proof is_bounded(@blocks, @all, @blocks.size)
  @blocks[0].items.pop_front()
  shift(edit @blocks, 1, -1)
  if @blocks[0].items.is_empty() { @blocks.remove(0) }
  @all = proof_only(@all[1..])
}

// The last block that starts at or before a position. That's usually at one end.
fn Rope.block_at(self, position: Int) -> Size {
  proved require position >= 0 and not @blocks.is_empty()
  claim result < @blocks.size and @blocks[result].start <= position
  claim result == @blocks.size - 1 or position < @blocks[result + 1].start

  var low = 0, high = @blocks.size - 1
  if @blocks[high].start <= position { return high }
  if position < @blocks[1].start { return 0 }

  while low < high {
    middle = (low + high + 1) / 2
    if @blocks[middle].start <= position { low = middle } else { high = middle - 1 }
  }

  low
}

// Cuts a block in two if it's full.
fn Rope.make_room(edit self, at: Size) {
  proved require at < @blocks.size

  proof is_bounded(@blocks, @all, @blocks.size)
  edit block = @blocks[at]
  if block.items.size < max_block { return }
  var items = replace(edit block.items, Deque()).into_list()
  second = Block {
    start: block.start + max_block / 2,
    items: Deque.of(items.split_off(max_block / 2)),
  }

  block.items = Deque.of(items)
  @blocks.insert(at + 1, second)
}

fn shift<T: Plain>(edit blocks: List<Block<T>>, from: Size, by: Int) {
  proved require -1 <= by <= 1 and every block in blocks { 0 <= block.start <= 1 << 60 }
  claim blocks.size == old blocks.size and every at, was in old blocks {
    identical(blocks[at].items, was.items)
      and blocks[at].start == was.start + if at < from { 0 } else { by }
  }

  for at in from..blocks.size { blocks[at].start += by }
}
