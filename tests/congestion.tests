// Whatever the network does here, the logger never restarts.

import random
import ../src/logger { Logger }
import ./support/bench { Bench }
import ./support/loggers { ms, narrow, second, wide }

fn after_prompt_start() -> Bench {
  var bench = Bench(each(narrow, wide))
  bench.send_promptly(100)
  bench
}

test "wraps don't start a new run" {
  var bench = Bench(each(narrow, wide), uptime_ms: 4_294_967 - 30_000)
  bench.send_promptly(1200)
  outcome = bench.play()
  expect outcome.is_exact(runs: 1) and outcome.qualities == [:locked]
}

test "a batch that's overtaken within the hold gets its place" {
  var bench = after_prompt_start()
  bench.send(1, _ => each(100, 300, 900) * ms)
  bench.send_promptly(100)
  expect bench.play().is_exact(runs: 1)
}

test "an overtaken batch gets its place even if it's the last to arrive" {
  var bench = after_prompt_start()
  bench.send(1, _ => 700 * ms)
  bench.send_promptly(1)
  expect bench.play().is_exact(runs: 1)
}

test "a batch that's overtaken for longer is handed back, and leaves a gap" {
  var bench = after_prompt_start()
  bench.send(1, _ => each(3, 30, 50) * second)
  bench.send_promptly(500)
  expect bench.play().is_exact(runs: 1, gaps: [1], unplaced: 1)
}

test "a repeat is handed back, even if nothing follows it" {
  var bench = after_prompt_start()
  bench.resend(1, each(0, 500, 5000) * ms)
  bench.send_promptly(each(0, 100))
  expect bench.play().is_exact(runs: 1, unplaced: 1)
}

test "an outage is a gap of the right size, even if it's a whole number of wraps" {
  lost = each(1, 20, 512, 1024, 5000)
  var bench = after_prompt_start()
  bench.lose(lost)
  bench.send_promptly(100)
  expect bench.play().is_exact(runs: 1, gaps: [lost])
}

// The claims only give a gap's size for a counter of samples.
test "a gap is right to the sample if a sample isn't a whole number of ticks" (seed: u32) {
  var rng = random.new(seed)
  counters: List<(u8, u32)> = [(32, 1_000_000), (20, 32_768), (18, 6401)]
  (counter_bits, ticks_per_second) = counters[rng.below(counters.size)]
  logger = Logger { ..wide, counter_bits, ticks_per_second, samples_per_second: 3200 }
  var bench = Bench(logger, uptime_ms: rng.below(1 << 30), batch_size: rng.between(100, 400))
  bench.period_ns = second / 3200
  bench.send_promptly(200)
  gaps = List.filled_by(4, _ => rng.between(1, if rng.chance(0.5) { 10 } else { 2000 }))
  for lost in gaps {
    bench.lose(lost)
    bench.send_promptly(rng.between(2, 60))
  }

  expect bench.play().is_exact(runs: 1, gaps)
}

test "a loss isn't a restart if samples are slow, and aren't a whole number of ticks" {
  var bench = Bench(Logger { ..wide, samples_per_second: 3 }, uptime_ms: 1001, batch_size: 3)
  bench.period_ns = second / 3
  bench.send_promptly(30)
  bench.lose_samples(each(30, 31, 32))
  bench.send_promptly(30)
  outcome = bench.play()
  expect outcome.runs == 1 and outcome.unplaced == 0 and outcome.worst_error < 10_000
}

test "a few delayed batches between two outages aren't a restart" {
  var bench = after_prompt_start()
  bench.lose(1000)
  bench.send(2, _ => 600 * ms)
  bench.lose(900)
  bench.send_promptly(100)
  expect bench.play().is_exact(runs: 1, gaps: [1000, 900])
}

data Queue { batches: Int, delay: Int }

fn expect_outage_is_exact(before: Queue, lost: Int, after: Queue) {
  var bench = Bench(wide)
  bench.send_promptly(100)
  bench.send(before.batches, _ => before.delay)
  bench.lose_samples(lost * 128)
  bench.send(after.batches, _ => after.delay)
  bench.send_promptly(100)
  expect bench.play().is_exact(runs: 1, gaps: [lost])
}

test "an outage isn't ten minutes of congestion, if the batch before it was late" {
  before = Queue { batches: 1, delay: 3 * ms }
  expect_outage_is_exact(before, lost: 5000, after: Queue { batches: 150, delay: 200 * ms })
}

test "no outage makes brief queues on either side of it move the clock" (seed: u32) {
  var rng = random.new(seed)
  before = Queue { batches: rng.between(0, 20), delay: rng.between(3, 240) * ms }

  // Drift may be believed once it has lasted, which for these delays takes over 30 s.
  after = Queue { batches: rng.between(1, 150), delay: rng.between(50, 240) * ms }
  expect_outage_is_exact(before, lost: rng.between(1, 1 << rng.between(10, 20)), after)
}

test "a backlog keeps its times, even if it's longer than a wrap" {
  var bench = after_prompt_start()
  bench.send_backlog(each(20, 512, 2000))
  bench.send_promptly(100)
  expect bench.play().is_exact(runs: 1)
}

test "a buffer that overflowed in an outage gives a gap, and then its backlog" {
  var bench = after_prompt_start()
  bench.lose(3000)
  bench.send_backlog(each(20, 600))
  bench.send_promptly(100)
  outcome = bench.play()
  expect outcome.is_exact(runs: 1, gaps: [3000])
}

test "a standing queue that drops batches across a wrap is congestion" {
  var bench = Bench(each(narrow, wide), uptime_ms: each(65_536, 4_294_967) - 20_000)
  bench.send_promptly(100)
  bench.send(50, _ => 2 * second)
  bench.lose(12)
  bench.send(200, _ => 2 * second)
  outcome = bench.play()
  expect outcome.is_exact(runs: 1, gaps: [12]) and outcome.qualities == [:locked, :holdover]
}

test "a collector that starts during a backlog waits for it to drain" {
  var bench = Bench(each(narrow, wide))
  bench.send_backlog(200)
  bench.send_promptly(100)
  outcome = bench.play()
  expect outcome.is_exact(runs: 1)
}

test "old samples that a full buffer kept are dated by the live ones after them" {
  var bench = Bench(wide)
  bench.send(50, i => 60 * second - i * 127 * ms)
  bench.lose(420)
  bench.send_promptly(100)
  expect bench.play().is_exact(runs: 1, gaps: [420])
}

test "a logger that reconnects and resends from its last acknowledgment stays in its run" {
  backlog = each(100, 2000, 6000)
  var bench = after_prompt_start()
  bench.resend(20, backlog * 128 * ms)
  bench.send_backlog(backlog)
  bench.send_promptly(100)
  expect bench.play().is_exact(runs: 1, unplaced: 20)
}

test "a logger that uploads once a minute is dated by the end of each upload" {
  var bench = Bench(each(narrow, wide))
  for _ in 0..10 { bench.send(470, i => (469 - i) * 128 * ms) }
  outcome = bench.play()
  expect outcome.runs == 1 and outcome.gaps.is_empty() and outcome.unplaced == 0

  // Until the drift is known, its 40 ppm add up over each upload.
  expect outcome.worst_error < 10 * ms and outcome.worst_locked_error < 2 * ms
}

test "if a first backlog outlasts the longest hold, its wrong times aren't marked as locked" {
  var bench = Bench(each(narrow, wide))
  bench.send_backlog(3000)
  bench.send_promptly(100)
  outcome = bench.play()
  expect outcome.runs == 1 and outcome.unplaced == 0 and outcome.worst_locked_error < 10_000
  expect outcome.qualities == [:settling, :adjusted, :holdover, :locked]
}
