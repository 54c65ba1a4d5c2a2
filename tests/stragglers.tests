// Batches that come long after their neighbors, or twice. The logger never restarts.

import random
import ../src/logger { Logger }
import ./backlogs { wrap_ms }
import ./bench { Bench, Outcome, ms, narrow, quick, second }

// The crystal is exact, and the clock has had 20 s to settle.
fn settled(logger: Logger, batch_size: Int, uptime: Int = 0) -> Bench {
  rate = Int(logger.samples_per_second)
  var bench = Bench(logger, uptime, batch_size)
  bench.period_ns = second / rate
  bench.send_promptly(20 * rate / batch_size)
  bench
}

// One batch is delayed, and prompt ones go on until 20 s after it has come.
fn with_one_delayed(logger: Logger, batch_size: Int, delay_ms: Int) -> Outcome {
  var bench = settled(logger, batch_size)
  bench.send(1, _ => delay_ms * ms)
  bench.send_promptly((delay_ms + 20_000) * logger.samples_per_second / 1000 / batch_size)
  bench.play()
}

test "a batch that's delayed by nearly a wrap doesn't shift the clock" {
  outcome = with_one_delayed(narrow, each(100, 128), delay_ms: wrap_ms(narrow) - 200)
  expect outcome.runs == 1 and outcome.last_error < 10_000 and outcome.last_quality == :locked
}

// Delays are mostly near a whole number of wraps. A batch whose size divides a wrap then looks just
// like a live one.
fn draw_one_delayed(seed: Int) -> Outcome {
  var rng = random.new(seed)
  logger = if rng.chance(0.5) { narrow } else { quick }
  batch_size = if rng.chance(0.5) { 1 << rng.between(7, 10) } else { rng.between(100, 1000) }
  wraps = rng.between(1, 2) * wrap_ms(logger)
  delay_ms = if rng.chance(0.2) { rng.below(wraps) } else { wraps + rng.between(-1300, 300) }
  with_one_delayed(logger, batch_size, delay_ms)
}

test "nor does one that's delayed by any time at all" (seed: u32) {
  outcome = draw_one_delayed(seed)

  // A batch that looks early by less than the jitter is prompt, as far as anyone can tell.
  expect outcome.runs == 1 and outcome.last_error < 3 * ms and outcome.last_quality == :locked
}
