// Over a long loss, drift could explain so much of a wrap that a restart would often pass for a
// gap. So it ends the run.

import random
import ../src/logger { Logger }
import ./support/bench { Bench, opened_with }
import ./support/loggers { is_same_reading, ms, narrow, quick, second, wide, wrap_ms }

test "a night switched off begins a new run" {
  var bench = opened_with(600)
  bench.restart(44_258_760 * ms - bench.now)
  bench.send_promptly(9000)
  outcome = bench.play()
  expect outcome.is_exact(runs: 2) and outcome.qualities == [:locked]
  expect outcome.beginnings == [1000 * second, 44_258_760 * ms]
}

test "a loss of 6500 s is a gap" {
  var bench = opened_with(600)
  bench.lose_samples(6_500_000)
  bench.send_promptly(600)
  expect bench.play().is_exact(runs: 1, gaps: [65_000])
}

test "a loss of 6600 s begins a new run" {
  var bench = opened_with(600)
  bench.lose_samples(6_600_000)
  bench.send_promptly(600)
  outcome = bench.play()
  expect outcome.is_exact(runs: 2) and outcome.beginnings == [1000 * second, 7660 * second]
}

test "a night's loss is a gap on a wide counter" {
  var bench = opened_with(600, wide)
  bench.lose_samples(43_200_000)
  bench.send_promptly(600)
  expect bench.play().is_exact(runs: 1, gaps: [432_000])
}

test "a backlog that makes up for a long silence keeps its run" {
  var bench = opened_with(600)
  bench.drain(75_000, from: 8260 * second, pace: 2 * ms, resent: 20)
  expect bench.play().is_exact(runs: 1, unplaced: 20)
}

test "a backlog that's longer than a long loss keeps its run, though it's all held at once" {
  var bench = opened_with(600)
  resent = each(0, 20)
  bench.drain(72_100, from: 8260 * second, pace: 0, resent)
  expect bench.play().is_exact(runs: 1, unplaced: resent)
}

test "a loss is long from the first sample past both of its limits" {
  (logger, longest) = each(
    (Logger { ..narrow, max_drift_ppm: 160 }, 4_096_000),
    (Logger { ..narrow, max_drift_ppm: 5000 }, 600_000),
    (Logger { ..wide, max_drift_ppm: 160 }, 268_435_456),
  )

  extra = each(0, 1)
  var bench = opened_with(100, logger)
  bench.lose_samples(longest + extra)
  bench.send_promptly(100)
  outcome = bench.play()
  expect outcome.runs == 1 + extra and outcome.gaps.size == 1 - extra
  expect outcome.worst_error < 10_000
}

test "no loss is long if the logger can't drift" {
  var bench = opened_with(100, Logger { ..narrow, max_drift_ppm: 0 })
  bench.lose_samples(1_000_000_000)
  bench.send_promptly(100)
  expect bench.play().is_exact(runs: 1, gaps: [10_000_000])
}

test "a counter that follows on exactly keeps its run across a long loss" {
  var bench = opened_with(600)
  bench.lose_samples(200 * 65_536)
  bench.send_promptly(600)
  expect bench.play().is_exact(runs: 1, gaps: [131_072])
}

test "a jump that's small enough to be taken on trust ends the run too, if it's a long loss" {
  var bench = opened_with(100, Logger { ..narrow, counter_bits: 11, max_drift_ppm: 50_000 })
  bench.settings.longest_congestion_ns = 500 * ms
  for _ in 0..3 {
    bench.lose(8)
    bench.send_promptly(each(2, 60))
  }

  expect bench.play().is_exact(runs: 4)
}

test "a long gap that's filled in while it's held keeps its run" {
  // The batches' size doesn't divide a few wraps, so no old one has the counter of a live one.
  var bench = Bench(quick, batch_size: 333)
  bench.period_ns = second / 3200
  bench.send_promptly(100)
  bench.fill_in_later(20_000, wait: 500 * ms, pace: 200_000)
  bench.send_promptly(200)
  expect bench.play().is_exact(runs: 1)
}

test "a long gap that old data only begins to fill still ends the run" {
  // For this logger, a loss is long from 2147 s.
  var bench = opened_with(100, Logger { ..wide, max_drift_ppm: 20_000 })
  bench.send(20, i => 2200_500 * ms - i * 99 * ms)
  bench.lose_samples(2_198_000)
  bench.send_promptly(200)
  outcome = bench.play()
  expect outcome.is_exact(runs: 2, unplaced: 20) and outcome.last_quality == :locked
}

test "a night off is found wherever the counter lands, though some of the backlog is lost" {
  var bench = opened_with(100, quick)
  bench.restart((43_200 + each(0..20)) * second)
  from = bench.now + 24 * second
  bench.drain(100, from, pace: 10 * ms)
  bench.lose(30)
  bench.drain(400, from + second, pace: 10 * ms)
  expect bench.play().is_exact(runs: 2, gaps: [30])
}

test "what was left from before a night off isn't dated by the next boot" {
  var bench = opened_with(600)
  bench.drain(20, from: 44_258_760 * ms, pace: ms)
  bench.restart(44_258_760 * ms - bench.now)
  bench.send_promptly(200)
  expect bench.play().is_exact(runs: 2)
  expect bench.marks()[600..620].all(mark => mark == :holdover)
}

// `longest_ms` is the longest loss that isn't long.
data Opening { bench: Bench, logger: Logger, longest_ms: Int }

fn draw_opening(edit rng: random.Rng) -> Opening {
  ppm = if rng.chance(0.5) { 100 } else { rng.between(20, 2000) }
  logger = Logger { ..[narrow, quick, wide][rng.below(3)], max_drift_ppm: u32(ppm) }
  bench = opened_with(rng.between(50, 200), logger, uptime_ms: rng.below(5_000_000))
  Opening { bench, logger, longest_ms: max(600_000, wrap_ms(logger) * 10_000 / ppm) }
}

fn expect_long_loss_ends_the_run(seed: Int) {
  var rng = random.new(seed)
  Opening { bench: opened, logger, longest_ms } = draw_opening(edit rng)
  var bench = copy opened

  // A restart's gap is measured by the old clock, so it may seem shorter by up to half a wrap.
  lost_ms = longest_ms + rng.between(1000, 1000 << rng.below(18))
  if rng.chance(0.5) {
    bench.restart((lost_ms + wrap_ms(logger) / 2) * ms)
  } else {
    bench.lose_samples(lost_ms * logger.samples_per_second / 1000)
  }

  if is_same_reading(logger, bench.sample, opened.sample) { return }

  drain_ms = if rng.chance(0.3) { 0 } else { rng.below(7001) }
  bench.send_draining(drain_ms, pace_ms: rng.between(5, 99))
  expect bench.play().is_exact(runs: 2)
}

test "any long loss gets a new run with right times, restart or not" (seed: u32) {
  expect_long_loss_ends_the_run(seed)
}

test "a backlog that has drained can't make up for the rest of a long silence" {
  expect_long_loss_ends_the_run(each(6617, 6773))
}

test "any loss that isn't long keeps its run, though a backlog makes the silence long" (seed: u32) {
  var rng = random.new(seed)
  Opening { bench: opened, logger, longest_ms } = draw_opening(edit rng)
  var bench = copy opened
  lost = longest_ms / 100 - rng.below(if rng.chance(0.5) { 100 } else { longest_ms / 100 })
  bench.lose_samples(lost * logger.samples_per_second / 10)
  bench.send_draining(drain_ms: rng.below(7001), pace_ms: rng.between(5, 99))
  expect bench.play().is_exact(runs: 1, gaps: [lost])
}
