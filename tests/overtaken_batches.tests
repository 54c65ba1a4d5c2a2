// One batch is delayed, and later ones overtake it. The logger never restarts.

import random
import ../src/logger { Logger }
import ./support/bench { Bench, after_prompt_start }
import ./support/loggers { ms, narrow, quick, second, wrap_ms }
import ./support/outcome { Outcome }

test "a batch that's overtaken within the hold gets its place" {
  var bench = after_prompt_start()
  bench.send(1, _ => each(100, 300, 900) * ms)
  bench.send_promptly(100)
  expect bench.play().is_exact(runs: 1)
}

test "an overtaken batch gets its place even if it's the last to arrive" {
  var bench = after_prompt_start()
  bench.send(1, _ => 700 * ms)
  bench.send_promptly(1)
  expect bench.play().is_exact(runs: 1)
}

test "a batch that's overtaken for longer is handed back, and leaves a gap" {
  var bench = after_prompt_start()
  bench.send(1, _ => each(3, 30, 50) * second)
  bench.send_promptly(500)
  expect bench.play().is_exact(runs: 1, gaps: [1], unplaced: 1)
}

// One batch is delayed, and prompt ones go on until 20 s after it has come.
fn with_one_delayed(logger: Logger, batch_size: Int, delay_ms: Int) -> Outcome {
  var bench = Bench.exact(logger, batch_size)
  bench.send_promptly_for(20 * second)
  bench.send(1, _ => delay_ms * ms)
  bench.send_promptly((delay_ms + 20_000) * logger.samples_per_second / 1000 / batch_size)
  bench.play()
}

fn expect_clock_stays(logger: Logger, batch_size: Int, delay_ms: Int) {
  outcome = with_one_delayed(logger, batch_size, delay_ms)
  expect outcome.runs == 1

  // A batch that looks no earlier than the jitter is prompt, as far as anyone can tell. It may
  // lower the fit by that much, and tilt it by 100 ppm over the last 20 s.
  if (delay_ms + 2) % wrap_ms(logger) < 2 {
    expect outcome.last_error < 5 * ms and outcome.last_quality is some(:locked | :holdover)
  } else {
    expect outcome.last_error < 10_000 and outcome.last_quality == :locked
  }
}

test "a batch that's delayed by nearly a wrap doesn't shift the clock" {
  expect_clock_stays(narrow, each(100, 128), delay_ms: wrap_ms(narrow) - 200)
}

// Delays are mostly near a whole number of wraps. A batch whose size divides a wrap then looks just
// like a live one.
test "a batch that's delayed by any time at all doesn't shift the clock" (seed: u32) {
  var rng = random.new(seed)
  logger = if rng.chance(0.5) { narrow } else { quick }
  batch_size = if rng.chance(0.5) { 1 << rng.between(7, 10) } else { rng.between(100, 1000) }
  wraps = rng.between(1, 2) * wrap_ms(logger)
  delay_ms = if rng.chance(0.2) { rng.below(wraps) } else { wraps + rng.between(-1300, 300) }
  expect_clock_stays(logger, batch_size, delay_ms)
}

test "a delayed batch that looks early by just the jitter moves the clock by little more" {
  expect_clock_stays(quick, 610, delay_ms: wrap_ms(quick) - 2)
}

test "a batch that's nearly a wrap late doesn't take good ones with it" {
  outcome = with_one_delayed(narrow, 128, delay_ms: wrap_ms(narrow) - 900)
  expect outcome.is_exact(runs: 1, gaps: [1], unplaced: 1)
}

test "an overtaken batch doesn't carry off the rest of a backlog, a wrap later" {
  var bench = Bench.exact(narrow, batch_size: 128)
  bench.send_promptly_for(20 * second)
  bench.lose(30)
  queued = bench.sent()
  bench.drain(1500, from: bench.now + 160 * second, pace: 2500_000)
  bench.hold_up(queued + 6, 700 * ms)

  // The batch itself is over half a wrap behind its neighbors, so its place can't be found.
  expect bench.play().is_exact(runs: 1, gaps: [30, 1], unplaced: 1)
}
