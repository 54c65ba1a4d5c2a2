// A clock that no batch confirms drifts away, so it mustn't be carried on for ever.

import random
import ../src/logger { Logger }
import ./bench { Bench, ms, wide }

// A sample takes 10 ms, and 10 ns more for each ppm that the crystal is slow.
fn slow_logger(batch_ms: Int, ppm: Int) -> Bench {
  var bench = Bench(Logger { ..wide, samples_per_second: 100 }, batch_size: batch_ms / 10)
  bench.period_ns = 10 * ms + 10 * ppm
  bench
}

test "a clock that drifted in a night's outage is fitted afresh, though the link is jittery" {
  var rng = random.new(1), bench = slow_logger(batch_ms: 100, ppm: 20)
  bench.send_promptly(3000)
  bench.period_ns += 200
  bench.lose_samples(12 * 3600 * 100)
  bench.send(7200, _ => rng.below(30 * ms))
  outcome = bench.play()
  expect outcome.runs == 1 and outcome.last_error < 5 * ms and outcome.last_quality == :locked
}
