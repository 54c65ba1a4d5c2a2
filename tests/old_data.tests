// After an outage, a logger sends live data first, and fills in the old data beside it.

import random
import ./support/bench { Bench }
import ./support/loggers { ms, narrow, quick, second, wide }

test "old data that's filled in beside live data isn't locked a wrap late" {
  var bench = Bench.exact(quick, batch_size: 256)
  bench.send_promptly_for(20 * second)
  bench.fill_in_later(800, wait: 2 * second, pace: 40 * ms)
  bench.send(600, i => if i % 20 == 19 { none } else { 0 })
  outcome = bench.play()
  expect outcome.runs == 1 and outcome.worst_locked_error < 10_000
  expect outcome.last_quality == :locked
}

fn expect_filling_in_is_not_locked_wrong(seed: Int) {
  var rng = random.new(seed)
  logger = [narrow, quick, wide][rng.below(3)]
  batch_size = if rng.chance(0.5) { 256 } else { rng.between(100, 500) }
  var bench = Bench.exact(logger, batch_size, sample: rng.below(5_000_000))
  bench.send_promptly_for(20 * second)
  batch = batch_size * bench.period_ns
  outage = rng.between(3, 200) * second
  pace = batch / rng.between(8, 100)
  bench.fill_in_later(outage / batch, wait: rng.between(2000, 5000) * ms, pace)
  loss = if rng.chance(0.5) { 0.0 } else { 0.02 }
  bench.send(60 * second / batch, _ => if rng.chance(loss) { none } else { 0 })

  // An old batch that passes for a prompt one may move the clock by the jitter, and by the 200 ppm
  // that it could have drifted in the outage.
  expect bench.play().worst_locked_error < 5 * ms + outage / 5000
}

test "whatever outage is filled in quickly beside live data, locked times are right" (seed: u32) {
  expect_filling_in_is_not_locked_wrong(seed)
}

test "an old batch that passes for drift after an outage moves the clock by no more than that" {
  expect_filling_in_is_not_locked_wrong(3_864_589_818)
}
