// A logger that has restarted sends a backlog when its link comes up, and so does one that has only
// reconnected.

import ../src/logger { Logger }
import ./bench { Bench, ms, narrow, second, wide }

// The logger's crystal is exact, and it sends ten batches a second from 1000 s on.
fn opened_with(batches: Int, logger: Logger = narrow, uptime_ms: Int = 0) -> Bench {
  var bench = Bench(logger, uptime_ms, batch_size: 100)
  bench.period_ns = ms
  bench.send_promptly(batches)
  bench
}

fn restarted_at_1080(batches: Int, logger: Logger = narrow, uptime_ms: Int = 0) -> Bench {
  var bench = opened_with(batches, logger, uptime_ms)
  bench.restart(1080 * second - bench.now)
  bench
}

test "a restart with a backlog isn't a loss, if the counter was about to wrap" {
  var bench = each(restarted_at_1080(600), restarted_at_1080(600, wide, uptime_ms: 4_230_000))
  bench.drain(4000, from: 1095 * second, pace: 30 * ms)
  expect bench.play().is_exact(runs: 2)
}

test "a restart with a backlog isn't a resend, if the counter had just wrapped" {
  var bench = restarted_at_1080(700)
  bench.drain(4000, from: 1095 * second, pace: 30 * ms)
  expect bench.play().is_exact(runs: 2)
}

test "a loss across a wrap, and then a backlog, is a gap" {
  var bench = opened_with(650)
  bench.lose(6)
  bench.drain(4000, from: 1080 * second, pace: 30 * ms)
  outcome = bench.play()
  expect outcome.is_exact(runs: 1, gaps: [6]) and outcome.qualities == [:locked]
}

test "a resend just after a wrap, and then a long backlog, stays in the run" {
  var bench = opened_with(680)
  bench.drain(4000, from: 1368 * second, pace: 10 * ms, resent: 20)
  expect bench.play().is_exact(runs: 1, unplaced: 20)
}
