// A logger restarts while its link is stalled, so that the backlog has batches from both boots.

import ../src/logger { Logger }
import ./backlogs { opened_with }
import ./bench { Bench, ms, narrow, second }

// It counts its samples in 32 bits, so it takes 49 days to wrap.
pub const roomy = Logger { ..narrow, counter_bits: 32 }

test "a restart in a stall is found, though its counter passes where the last one stopped" {
  var bench = Bench(narrow, uptime_ms: 0)
  bench.period_ns = ms
  bench.send_promptly(1050)
  bench.restart(3 * second)
  bench.send_promptly(1200)
  bench.stall(1130 * second, until: 1160 * second)
  outcome = bench.play()
  expect outcome.is_exact(runs: 2) and outcome.beginnings == [1000 * second, 1137_400 * ms]
}

test "and so it is on a wide counter, however fast the stall drains" {
  var bench = opened_with(300, roomy)
  bench.restart(3 * second)
  bench.send_promptly(1200)
  bench.stall(1025 * second, until: 1080 * second, pace: each(0, 1, 2) * ms)
  outcome = bench.play()
  expect outcome.is_exact(runs: 2) and outcome.beginnings == [1000 * second, 1033 * second]
}
