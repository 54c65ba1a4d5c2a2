// A logger keeps sampling and its link keeps up, so there are only wraps, drift and jitter to
// follow.

import random
import ./support/bench { Bench, opened_with, slow_logger }
import ./support/log { batches_in }
import ./support/loggers { microsecond, ms, narrow, second, wide }
import ./support/networks { queueing }
import ./support/outcome { sum_up }

test "wraps don't start a new run" {
  var bench = Bench(each(narrow, wide), uptime_ms: 4_294_967 - 30_000)
  bench.send_promptly(1200)
  outcome = bench.play()
  expect outcome.is_exact(runs: 1) and outcome.qualities == [:locked]
}

test "locked times are far better than arrivals" (seed: u32, is_wide: Bool) {
  var rng = random.new(seed), bench = Bench(if is_wide { wide } else { narrow })
  bench.send(1500, _ => queueing(edit rng, ms))
  outcome = bench.play()
  expect outcome.runs == 1 and outcome.gaps.is_empty() and outcome.unplaced == 0
  expect outcome.worst_error < 1000 * microsecond
}

test "the fit follows a crystal that cools through the night" (seed: u32) {
  var rng = random.new(seed), bench = Bench(narrow)
  for _ in 0..10 {
    bench.send(469, _ => queueing(edit rng, 200 * microsecond))
    bench.period_ns += 1  // That's 1 ppm a minute.
  }

  outcome = bench.play()
  expect outcome.runs == 1 and outcome.worst_error < 300 * microsecond
}

test "two early anchors that are close together don't tilt the clock" {
  var rng = random.new(4_236_077_675), bench = Bench(narrow)
  bench.send(50, _ => queueing(edit rng, 200 * microsecond))
  expect bench.play().worst_error < 300 * microsecond
}

test "a logger that seldom sends is followed by its drift, and not fitted afresh each time" {
  (batch_s, lost_s) = each((150, 0), (600, 0), (1800, 0), (1, 600))
  var bench = slow_logger(batch_ms: batch_s * 1000, ppm: 80)
  for _ in 0..12 {
    bench.lose_samples(lost_s * 100)
    bench.send_promptly(2)
  }

  outcome = bench.play()
  expect outcome.runs == 1 and outcome.last_error < ms and outcome.last_quality == :locked
}

test "a logger that uploads once a minute is dated by the end of each upload" {
  var bench = Bench(each(narrow, wide))
  for _ in 0..10 { bench.send(470, i => (469 - i) * 128 * ms) }
  outcome = bench.play()
  expect outcome.runs == 1 and outcome.gaps.is_empty() and outcome.unplaced == 0

  // Until the drift is known, its 40 ppm add up over each upload.
  expect outcome.worst_error < 10 * ms and outcome.worst_locked_error < 2 * ms
}

test "bits above the counter's width are ignored, and come out as they were pushed" {
  var bench = opened_with(0)
  for i in 0..1000 {
    bench.high_bits = u64(i << 40)
    bench.send_promptly(1)
  }

  log = bench.record(until: 1120 * second)
  outcome = sum_up(bench, log)
  expect outcome.is_exact(runs: 1) and outcome.qualities == [:locked]
  expect batches_in(log).map(samples => samples.batch.counter)
    == List.filled_by(1000, i => u64((i << 40) + i * 100 % 65_536))
}

test "batches of very different sizes are all locked and right" {
  var bench = opened_with(0)
  for i in 0..300 {
    bench.batch_size = [1, 100, 899][i % 3]
    bench.send_promptly(1)
  }

  log = bench.record(until: 1120 * second)
  outcome = sum_up(bench, log)
  expect outcome.is_exact(runs: 1) and outcome.qualities == [:locked]
  expect batches_in(log).size == 300
}
