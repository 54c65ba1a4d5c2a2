// Batches overtake each other inside a backlog, by less than the hold.

import ./backlogs { opened_with }
import ./bench { Bench, ms, second }
import ./stalls { roomy }

fn reverse_each(edit bench: Bench, group: Int, from: Int, to: Int) {
  for first in from..to by group {
    size = min(group, to - first)
    bench.reorder(first, List.filled_by(size, i => size - 1 - i))
  }
}

test "a batch that's overtaken by milliseconds inside a backlog gets its place" {
  var bench = opened_with(3000, roomy)
  bench.stall(1060 * second, until: 1120 * second)
  bench.hold_up(700, 3_500_000)
  expect bench.play().is_exact(runs: 1)
}

test "so do all of a backlog that's reversed, ten at a time or as a whole" {
  var bench = opened_with(3000, roomy)
  bench.stall(1060 * second, until: 1120 * second)
  reverse_each(edit bench, group: each(10, 600), from: 600, to: 1200)
  expect bench.play().is_exact(runs: 1)
}

test "and so do those of a run's first backlog" {
  var bench = opened_with(3000, roomy)
  bench.stall(0, until: 1060 * second)
  reverse_each(edit bench, group: 10, from: 0, to: 600)
  outcome = bench.play()
  expect outcome.is_exact(runs: 1) and outcome.beginnings == [1000 * second]
}
