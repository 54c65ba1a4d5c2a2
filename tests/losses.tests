// Over a long loss, drift could explain so much of a wrap that a restart would often pass for a
// gap. So it ends the run.

import ./backlogs { opened_with }
import ./bench { ms, second, wide }

test "a night switched off begins a new run" {
  var bench = opened_with(600)
  bench.restart(44_258_760 * ms - bench.now)
  bench.send_promptly(9000)
  outcome = bench.play()
  expect outcome.is_exact(runs: 2) and outcome.qualities == [:locked]
  expect outcome.beginnings == [1000 * second, 44_258_760 * ms]
}

test "a loss of 6500 s is a gap" {
  var bench = opened_with(600)
  bench.lose_samples(6_500_000)
  bench.send_promptly(600)
  expect bench.play().is_exact(runs: 1, gaps: [65_000])
}

test "a loss of 6600 s begins a new run" {
  var bench = opened_with(600)
  bench.lose_samples(6_600_000)
  bench.send_promptly(600)
  outcome = bench.play()
  expect outcome.is_exact(runs: 2) and outcome.beginnings == [1000 * second, 7660 * second]
}

test "a night's loss is a gap on a wide counter" {
  var bench = opened_with(600, wide)
  bench.lose_samples(43_200_000)
  bench.send_promptly(600)
  expect bench.play().is_exact(runs: 1, gaps: [432_000])
}

test "a backlog that makes up for a long silence keeps its run" {
  var bench = opened_with(600)
  bench.drain(75_000, from: 8260 * second, pace: 2 * ms, resent: 20)
  expect bench.play().is_exact(runs: 1, unplaced: 20)
}
