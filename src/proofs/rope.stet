part of rope

proof fn is_bounded<T: Plain>(blocks: [Block<T>], all: [T], count: Int) {
  require spell_out(blocks, all) and 0 <= count <= blocks.size
  claim start_of(blocks, count) <= count * max_block
  decreases count

  if count > 0 { is_bounded(blocks, all, count - 1) }
}
