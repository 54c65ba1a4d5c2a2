// Samples are lost, but too few to end the run. long_losses.tests has the losses that may.

import random
import ../src/logger { Logger }
import ./support/bench { Bench, after_prompt_start, slow_logger }
import ./support/loggers { ms, second, wide }

test "an outage is a gap of the right size, even if it's a whole number of wraps" {
  lost = each(1, 20, 512, 1024, 5000)
  var bench = after_prompt_start()
  bench.lose(lost)
  bench.send_promptly(100)
  expect bench.play().is_exact(runs: 1, gaps: [lost])
}

// The claims only give a gap's size for a counter of samples.
test "a gap is right to the sample if a sample isn't a whole number of ticks" (seed: u32) {
  var rng = random.new(seed)
  counters: List<(u8, u32)> = [(32, 1_000_000), (20, 32_768), (18, 6401)]
  (counter_bits, ticks_per_second) = counters[rng.below(counters.size)]
  logger = Logger { ..wide, counter_bits, ticks_per_second, samples_per_second: 3200 }
  var bench = Bench(logger, uptime_ms: rng.below(1 << 30), batch_size: rng.between(100, 400))
  bench.period_ns = second / 3200
  bench.send_promptly(200)
  gaps = List.filled_by(4, _ => rng.between(1, if rng.chance(0.5) { 10 } else { 2000 }))
  for lost in gaps {
    bench.lose(lost)
    bench.send_promptly(rng.between(2, 60))
  }

  expect bench.play().is_exact(runs: 1, gaps)
}

test "a loss isn't a restart if samples are slow, and aren't a whole number of ticks" {
  var bench = Bench(Logger { ..wide, samples_per_second: 3 }, uptime_ms: 1001, batch_size: 3)
  bench.period_ns = second / 3
  bench.send_promptly(30)
  bench.lose_samples(each(30, 31, 32))
  bench.send_promptly(30)
  outcome = bench.play()
  expect outcome.runs == 1 and outcome.unplaced == 0 and outcome.worst_error < 10_000
}

test "a few delayed batches between two outages aren't a restart" {
  var bench = after_prompt_start()
  bench.lose(1000)
  bench.send(2, _ => 600 * ms)
  bench.lose(900)
  bench.send_promptly(100)
  expect bench.play().is_exact(runs: 1, gaps: [1000, 900])
}

data Queue { batches: Int, delay: Int }

fn expect_outage_is_exact(before: Queue, lost: Int, after: Queue) {
  var bench = Bench(wide)
  bench.send_promptly(100)
  bench.send(before.batches, _ => before.delay)
  bench.lose_samples(lost * 128)
  bench.send(after.batches, _ => after.delay)
  bench.send_promptly(100)
  expect bench.play().is_exact(runs: 1, gaps: [lost])
}

test "an outage isn't ten minutes of congestion, if the batch before it was late" {
  before = Queue { batches: 1, delay: 3 * ms }
  expect_outage_is_exact(before, lost: 5000, after: Queue { batches: 150, delay: 200 * ms })
}

test "no outage makes brief queues on either side of it move the clock" (seed: u32) {
  var rng = random.new(seed)
  before = Queue { batches: rng.between(0, 20), delay: rng.between(3, 240) * ms }

  // Drift may be believed once it has lasted, which for these delays takes over 30 s.
  after = Queue { batches: rng.between(1, 150), delay: rng.between(50, 240) * ms }
  expect_outage_is_exact(before, lost: rng.between(1, 1 << rng.between(10, 20)), after)
}

test "a clock that drifted in a night's outage is fitted afresh, though the link is jittery" {
  var rng = random.new(1), bench = slow_logger(batch_ms: 100, ppm: 20)
  bench.send_promptly(3000)
  bench.period_ns += 200
  bench.lose_samples(12 * 3600 * 100)
  bench.send(7200, _ => rng.below(30 * ms))
  outcome = bench.play()
  expect outcome.runs == 1 and outcome.last_error < 5 * ms and outcome.last_quality == :locked
}

test "whatever the link and the outage, times are close again within half an hour" (seed: u32) {
  var rng = random.new(seed)
  batch_ms = 10 * rng.between(20, 300)
  jitter = rng.between(1, 100) * ms
  var bench = slow_logger(batch_ms, ppm: rng.between(-90, 90))
  bench.send(rng.between(1, 200), _ => rng.below(jitter))

  // The crystal may come back at any rate that its data sheet allows.
  bench.period_ns = 10 * ms + 10 * rng.between(-90, 90)
  bench.lose_samples(if rng.chance(0.2) { 0 } else { rng.below(7 * 24 * 3600 * 100) })
  bench.send(1_800_000 / batch_ms, _ => rng.below(jitter))

  // A fit can be a delay out, and then drift by 200 ppm for as long as congestion can last.
  expect bench.play().last_error < jitter + 120 * ms
}
