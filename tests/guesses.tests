// When arrivals can't tell a restart from a reconnection, the restorer has to guess. It may guess
// wrong, but mustn't call those times locked.

import ./backlogs { restarted_at_1080 }
import ./bench { ms, second }

test "a restart whose backlog drains too slowly is missed, and its wrong times aren't locked" {
  var bench = restarted_at_1080(600)
  bench.drain(4000, from: 1140 * second, pace: 20 * ms)
  outcome = bench.play()
  expect outcome.runs == 1 and outcome.worst_locked_error < 10_000
}
