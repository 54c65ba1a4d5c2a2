// A batch is delayed or repeated, and comes when its logger has restarted or fallen silent.

import ./backlogs { opened_with }
import ./bench { ms, second }

test "a batch that's delayed past a restart doesn't open the next run" {
  var bench = opened_with(600)
  bench.restart(3 * second)
  bench.send_promptly(600)
  bench.hold_up(595, 5 * second)
  outcome = bench.play()
  expect outcome.is_exact(runs: 2, gaps: [1], unplaced: 1) and outcome.qualities == [:locked]
  expect outcome.beginnings == [1000 * second, 1063 * second]
}

test "a repeat that comes before a restart is handed back" {
  var bench = opened_with(660)
  bench.repeat(659, 3 * second)
  bench.restart(20 * second)
  bench.send_promptly(600)
  outcome = bench.play()
  expect outcome.is_exact(runs: 2, unplaced: 1)
  expect outcome.beginnings == [1000 * second, 1086 * second]
}

test "so is one that comes before a loss" {
  var bench = opened_with(660)
  bench.repeat(659, 3 * second)
  bench.lose(200)
  bench.send_promptly(600)
  expect bench.play().is_exact(runs: 1, gaps: [200], unplaced: 1)
}

test "a restart just after a wrap isn't taken for a repeat" {
  var bench = opened_with(660)
  bench.restart(3 * second)
  bench.send_promptly(each(1, 600))
  outcome = bench.play()
  expect outcome.is_exact(runs: 2) and outcome.beginnings == [1000 * second, 1069 * second]
}
