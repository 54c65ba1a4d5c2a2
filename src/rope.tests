import random

test "a rope agrees with a plain list, across many blocks" (seed: u32) {
  var rng = random.new(seed), rope = Rope<Int>(), list = List<Int>()
  removals = rng.below(50)
  for item in 0..4 * max_block {
    if not list.is_empty() and rng.below(100) < removals {
      rope.remove_first()
      list.remove(0)
    } else {
      position = [0, list.size, rng.between(0, list.size)][rng.below(3)]
      rope.insert(position, item)
      list.insert(position, item)
    }
  }

  expect rope.size() == list.size and rope.get(-1) is none and rope.get(list.size) is none
  for position, item in list { expect rope.at(position) == item }
}
