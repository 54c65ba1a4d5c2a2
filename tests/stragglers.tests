// Batches that come long after their neighbors, or twice. The logger never restarts.

import random
import ../src/logger { Logger }
import ./support/bench { Bench }
import ./support/loggers { ms, narrow, quick, second, wide, wrap_ms }
import ./support/outcome { Outcome }

// One batch is delayed, and prompt ones go on until 20 s after it has come.
fn with_one_delayed(logger: Logger, batch_size: Int, delay_ms: Int) -> Outcome {
  var bench = Bench.exact(logger, batch_size)
  bench.send_promptly_for(20 * second)
  bench.send(1, _ => delay_ms * ms)
  bench.send_promptly((delay_ms + 20_000) * logger.samples_per_second / 1000 / batch_size)
  bench.play()
}

fn expect_clock_stays(logger: Logger, batch_size: Int, delay_ms: Int) {
  outcome = with_one_delayed(logger, batch_size, delay_ms)
  expect outcome.runs == 1

  // A batch that looks no earlier than the jitter is prompt, as far as anyone can tell. It may
  // lower the fit by that much, and tilt it by 100 ppm over the last 20 s.
  if (delay_ms + 2) % wrap_ms(logger) < 2 {
    expect outcome.last_error < 5 * ms and outcome.last_quality is some(:locked | :holdover)
  } else {
    expect outcome.last_error < 10_000 and outcome.last_quality == :locked
  }
}

test "a batch that's delayed by nearly a wrap doesn't shift the clock" {
  expect_clock_stays(narrow, each(100, 128), delay_ms: wrap_ms(narrow) - 200)
}

// Delays are mostly near a whole number of wraps. A batch whose size divides a wrap then looks just
// like a live one.
test "nor does one that's delayed by any time at all" (seed: u32) {
  var rng = random.new(seed)
  logger = if rng.chance(0.5) { narrow } else { quick }
  batch_size = if rng.chance(0.5) { 1 << rng.between(7, 10) } else { rng.between(100, 1000) }
  wraps = rng.between(1, 2) * wrap_ms(logger)
  delay_ms = if rng.chance(0.2) { rng.below(wraps) } else { wraps + rng.between(-1300, 300) }
  expect_clock_stays(logger, batch_size, delay_ms)
}

test "one that looks early by just the jitter moves the clock by little more" {
  expect_clock_stays(quick, 610, delay_ms: wrap_ms(quick) - 2)
}

test "a batch that's nearly a wrap late doesn't take good ones with it" {
  outcome = with_one_delayed(narrow, 128, delay_ms: wrap_ms(narrow) - 900)
  expect outcome.is_exact(runs: 1, gaps: [1], unplaced: 1)
}

test "a repeat and an overtaken batch in a standing queue aren't a restart" {
  // The counter wraps 5 s into the queue.
  var bench = Bench.exact(narrow, batch_size: 100, sample: 65_536 - 25_000)
  bench.send_promptly_for(20 * second)
  queued = bench.sent()
  bench.send(300, _ => 2 * second)
  bench.repeat(queued + 51, 2500 * ms)
  bench.hold_up(queued + 75, 500 * ms)
  expect bench.play().is_exact(runs: 1, unplaced: 1)
}

test "an overtaken batch doesn't carry off the rest of a backlog, a wrap later" {
  var bench = Bench.exact(narrow, batch_size: 128)
  bench.send_promptly_for(20 * second)
  bench.lose(30)
  queued = bench.sent()
  bench.drain(1500, from: bench.now + 160 * second, pace: 2500_000)
  bench.hold_up(queued + 6, 700 * ms)

  // The batch itself is over half a wrap behind its neighbors, so its place can't be found.
  expect bench.play().is_exact(runs: 1, gaps: [30, 1], unplaced: 1)
}

// Holds up or repeats about one batch in thirty, from the one that was sent at `from`. Returns how
// many.
fn disturb(edit bench: Bench, from: Int, edit rng: random.Rng) -> Int {
  var disturbed = 0
  for sent in from..bench.sent() {
    if not rng.chance(0.03) { continue }
    disturbed += 1
    if rng.chance(0.5) {
      bench.hold_up(sent, rng.below(800 * ms))
    } else {
      bench.repeat(sent, rng.below(3 * second))
    }
  }

  disturbed
}

fn expect_queue_is_exact(seed: Int) {
  var rng = random.new(seed)
  logger = [narrow, quick, wide][rng.below(3)]
  batch_size = if rng.chance(0.5) { 128 } else { rng.between(100, 500) }

  // The clock may not have settled when the queue begins.
  prompt_s = if rng.chance(0.5) { 2 } else { 20 }
  var bench = Bench.exact(logger, batch_size, sample: rng.below(5_000_000))
  bench.send_promptly_for(prompt_s * second)
  queued = bench.sent()
  delay = rng.between(300, 2000) * ms
  batch = batch_size * bench.period_ns
  bench.send(40 * second / batch, i => min(i * batch / 4, delay))
  disturbed = disturb(edit bench, queued, edit rng)
  bench.send(20 * second / batch, i => max(delay - i * batch / 2, 0))
  outcome = bench.play()
  expect outcome.runs == 1 and outcome.unplaced <= disturbed and outcome.worst_error < 10_000
}

test "stragglers in a standing queue cost no other batch its run or its times" (seed: u32) {
  expect_queue_is_exact(seed)
}

test "two repeats that happen to be equally late are still stragglers" {
  expect_queue_is_exact(2_845_066_924)
}

test "a repeat isn't taken for later samples once the run has left it half a wrap behind" {
  // The clock hasn't settled when the queue begins.
  var bench = Bench.exact(quick, batch_size: 320)
  bench.send_promptly_for(2 * second)
  queued = bench.sent()
  bench.send(300, _ => 300 * ms)
  bench.repeat(queued + 5, 2 * second)
  expect bench.play().is_exact(runs: 1, unplaced: 1)
}

test "old data that's filled in beside live data isn't locked a wrap late" {
  var bench = Bench.exact(quick, batch_size: 256)
  bench.send_promptly_for(20 * second)
  bench.fill_in_later(800, wait: 2 * second, pace: 40 * ms)
  bench.send(600, i => if i % 20 == 19 { none } else { 0 })
  outcome = bench.play()
  expect outcome.runs == 1 and outcome.worst_locked_error < 10_000
  expect outcome.last_quality == :locked
}

fn expect_filling_in_is_not_locked_wrong(seed: Int) {
  var rng = random.new(seed)
  logger = [narrow, quick, wide][rng.below(3)]
  batch_size = if rng.chance(0.5) { 256 } else { rng.between(100, 500) }
  var bench = Bench.exact(logger, batch_size, sample: rng.below(5_000_000))
  bench.send_promptly_for(20 * second)
  batch = batch_size * bench.period_ns
  outage = rng.between(3, 200) * second
  pace = batch / rng.between(8, 100)
  bench.fill_in_later(outage / batch, wait: rng.between(2000, 5000) * ms, pace)
  loss = if rng.chance(0.5) { 0.0 } else { 0.02 }
  bench.send(60 * second / batch, _ => if rng.chance(loss) { none } else { 0 })

  // An old batch that passes for a prompt one may move the clock by the jitter, and by the 200 ppm
  // that it could have drifted in the outage.
  expect bench.play().worst_locked_error < 5 * ms + outage / 5000
}

test "whatever outage is filled in quickly beside live data, locked times are right" (seed: u32) {
  expect_filling_in_is_not_locked_wrong(seed)
}

test "an old batch that passes for drift after an outage moves the clock by no more than that" {
  expect_filling_in_is_not_locked_wrong(3_864_589_818)
}
