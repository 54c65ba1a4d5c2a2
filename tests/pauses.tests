// A logger that pauses and resumes its counter looks like one with a backlog. Only a later batch
// that's on time shows which it was.

import ./backlogs { opened_with }
import ./bench { ms, second }

test "a paused logger's early times aren't locked" {
  var bench = opened_with(600)
  bench.pause(30 * second)
  bench.send_promptly(9000)
  outcome = bench.play()
  expect outcome.runs == 1 and outcome.gaps.is_empty() and outcome.unplaced == 0
  expect outcome.worst_locked_error < 10_000

  // The clock has been fitted afresh by 1720 s.
  marks = bench.marks()
  expect marks[..600].all(mark => mark == :locked) and marks[6900..].all(mark => mark == :locked)
}

test "a backlog that catches up within the hold is locked" {
  var bench = opened_with(600)
  bench.drain(300, from: 1063 * second, pace: 0)
  outcome = bench.play()
  expect outcome.is_exact(runs: 1) and outcome.qualities == [:locked]
}

test "the start of a slow backlog keeps its times, but isn't locked" {
  var bench = opened_with(600)
  bench.drain(1000, from: 1090 * second, pace: 50 * ms)
  expect bench.play().is_exact(runs: 1)

  marks = bench.marks()[600..]
  expect marks[..500].all(mark => mark == :holdover) and marks[700..].all(mark => mark == :locked)
}
