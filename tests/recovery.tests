// A clock that no batch confirms drifts away, so it mustn't be carried on for ever.

import random
import ../src/logger { Logger }
import ./support/bench { Bench, opened_with }
import ./support/loggers { ms, narrow, roomy, second, wide }

// A sample takes 10 ms, and 10 ns more for each ppm that the crystal is slow.
fn slow_logger(batch_ms: Int, ppm: Int) -> Bench {
  var bench = Bench(Logger { ..wide, samples_per_second: 100 }, batch_size: batch_ms / 10)
  bench.period_ns = 10 * ms + 10 * ppm
  bench
}

test "a clock that drifted in a night's outage is fitted afresh, though the link is jittery" {
  var rng = random.new(1), bench = slow_logger(batch_ms: 100, ppm: 20)
  bench.send_promptly(3000)
  bench.period_ns += 200
  bench.lose_samples(12 * 3600 * 100)
  bench.send(7200, _ => rng.below(30 * ms))
  outcome = bench.play()
  expect outcome.runs == 1 and outcome.last_error < 5 * ms and outcome.last_quality == :locked
}

test "whatever the link and the outage, times are close again within half an hour" (seed: u32) {
  var rng = random.new(seed)
  batch_ms = 10 * rng.between(20, 300)
  jitter = rng.between(1, 100) * ms
  var bench = slow_logger(batch_ms, ppm: rng.between(-90, 90))
  bench.send(rng.between(1, 200), _ => rng.below(jitter))

  // The crystal may come back at any rate that its data sheet allows.
  bench.period_ns = 10 * ms + 10 * rng.between(-90, 90)
  bench.lose_samples(if rng.chance(0.2) { 0 } else { rng.below(7 * 24 * 3600 * 100) })
  bench.send(1_800_000 / batch_ms, _ => rng.below(jitter))

  // A fit can be a delay out, and then drift by 200 ppm for as long as congestion can last.
  expect bench.play().last_error < jitter + 120 * ms
}

test "a logger that seldom sends is followed by its drift, and not fitted afresh each time" {
  (batch_s, lost_s) = each((150, 0), (600, 0), (1800, 0), (1, 600))
  var bench = slow_logger(batch_ms: batch_s * 1000, ppm: 80)
  for _ in 0..12 {
    bench.lose_samples(lost_s * 100)
    bench.send_promptly(2)
  }

  outcome = bench.play()
  expect outcome.runs == 1 and outcome.last_error < ms and outcome.last_quality == :locked
}

test "times are locked within twelve minutes of a pause, in uneven bursts or after a late batch" {
  var bench = opened_with(3000, roomy)
  bench.pause(5 * second)
  bench.send_promptly(12_000)
  match each(0..3) {
    0 => bench.gather(pace: 1000, burst => [80, 100, 120][burst % 3])
    1 => bench.gather(pace: 1000, burst => [10, 20, 30][burst % 3])
    else => bench.hold_up(2999, 3 * ms)
  }

  outcome = bench.play()
  expect outcome.runs == 1 and outcome.gaps.is_empty() and outcome.unplaced == 0
  expect outcome.worst_locked_error < ms and bench.marks()[10_200..].all(mark => mark == :locked)
}

// The logger sends at least every 15 s, and the end of each burst is on time.
fn expect_lock_after_pause(seed: Int) {
  var rng = random.new(seed)
  batch_ms = [250, 1000, 5000, 15_000][rng.below(4)]
  logger = Logger { ..if rng.chance(0.5) { narrow } else { wide }, samples_per_second: 100 }
  var bench = Bench(logger, batch_size: batch_ms / 10)
  bench.period_ns = 10 * ms + 10 * rng.between(-95, 95)
  bench.send_promptly(200_000 / batch_ms)

  // What came before mustn't matter, even a queue or another pause.
  if rng.chance(0.3) { bench.pause(rng.between(300, 3000) * ms) }
  queue = [0, 3 * ms, 500 * ms][rng.below(3)]
  bench.send(rng.below(500_000 / batch_ms), _ => queue)

  // The pause is longer than the queue was, or it would only take that one's place.
  bench.pause(rng.between(800, 15_000) * ms)
  due = bench.sent() + 720_000 / batch_ms
  bench.send_promptly(780_000 / batch_ms)
  most = max([0, 3000, 15_000][rng.below(3)] / batch_ms, 1)
  least = if rng.chance(0.5) { 1 } else { most }
  bench.gather(pace: 0, _ => rng.between(least, most))

  outcome = bench.play()
  expect outcome.runs == 1 and outcome.gaps.is_empty() and outcome.unplaced == 0
  expect outcome.last_error < ms and bench.marks()[due..].all(mark => mark == :locked)
}

test "and so they are whatever the bursts, the crystal and what came before" (seed: u32) {
  expect_lock_after_pause(seed)
}

// This is what a hasty cure would break.
test "a backlog that gains 0.05% or more is never taken for a pause" (seed: u32) {
  var rng = random.new(seed), bench = slow_logger(batch_ms: 1000, ppm: 0)
  bench.send_promptly(100)
  gain = rng.between(500_000, 500_000 << rng.below(8))
  bench.send(1500, i => 5 * second + (1500 - i) * gain)
  burst = rng.between(1, 15)
  bench.gather(pace: 0, _ => burst)
  expect bench.play().is_exact(runs: 1)
}
