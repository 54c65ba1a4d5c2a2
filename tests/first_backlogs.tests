// A run begins with a backlog, so there's no earlier clock to date it by. shuffled_backlogs.tests
// has those that are out of order too.

import ./support/bench { Bench }
import ./support/loggers { ms, narrow, second, wide }

test "a collector that starts during a backlog waits for it to drain" {
  var bench = Bench(each(narrow, wide))
  bench.send_backlog(200)
  bench.send_promptly(100)
  outcome = bench.play()
  expect outcome.is_exact(runs: 1)
}

test "old samples that a full buffer kept are dated by the live ones after them" {
  var bench = Bench(wide)
  bench.send(50, i => 60 * second - i * 127 * ms)
  bench.lose(420)
  bench.send_promptly(100)
  expect bench.play().is_exact(runs: 1, gaps: [420])
}

test "if a first backlog outlasts the longest hold, its wrong times aren't marked as locked" {
  var bench = Bench(each(narrow, wide))
  bench.send_backlog(3000)
  bench.send_promptly(100)
  outcome = bench.play()
  expect outcome.runs == 1 and outcome.unplaced == 0 and outcome.worst_locked_error < 10_000
  expect outcome.qualities == [:settling, :adjusted, :holdover, :locked]
}
