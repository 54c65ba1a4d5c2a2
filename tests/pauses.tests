// A logger that pauses and resumes its counter looks like one with a backlog. Only a later batch
// that's on time shows which it was. If none comes, the clock has to be fitted afresh in the end.

import random
import ../src/events { Quality }
import ../src/logger { Logger }
import ./support/bench { Bench, opened_with, slow_logger }
import ./support/loggers { ms, narrow, off_ms, quick, roomy, second, wide, wrap_ms }

test "a paused logger's early times aren't locked" {
  var bench = opened_with(600)
  bench.pause(30 * second)
  bench.send_promptly(9000)
  outcome = bench.play()
  expect outcome.runs == 1 and outcome.gaps.is_empty() and outcome.unplaced == 0
  expect outcome.worst_locked_error < 10_000

  // The clock has been fitted afresh by 1720 s.
  marks = bench.marks()
  expect marks[..600].all(mark => mark == :locked) and marks[6900..].all(mark => mark == :locked)
}

test "a backlog that catches up within the hold is locked" {
  var bench = opened_with(600)
  bench.drain(300, from: 1063 * second, pace: 0)
  outcome = bench.play()
  expect outcome.is_exact(runs: 1) and outcome.qualities == [:locked]
}

test "the start of a slow backlog keeps its times, but isn't locked" {
  var bench = opened_with(600)
  bench.drain(1000, from: 1090 * second, pace: 50 * ms)
  expect bench.play().is_exact(runs: 1)

  marks = bench.marks()[600..]
  expect marks[..500].all(mark => mark == :holdover) and marks[700..].all(mark => mark == :locked)
}

test "a batch is locked with no later one, unless it's later than the shortest restart" {
  (delay, mark) = each((250 * ms, Quality.locked), (250 * ms + 1, Quality.holdover))
  var bench = opened_with(100)
  bench.send(1, _ => delay)
  expect bench.marks()[100] == mark
}

test "a later batch vouches for a late one unless it's that late too" {
  (delay, mark) = each((250 * ms, Quality.locked), (250 * ms + 1, Quality.holdover))
  var bench = opened_with(100)
  bench.send(1, _ => 300 * ms)
  bench.send(30, _ => delay)
  expect bench.marks()[100] == mark
}

fn expect_pause_is_not_locked_wrong(seed: Int) {
  var rng = random.new(seed)
  logger = [narrow, quick, wide][rng.below(3)]
  var bench = opened_with(rng.between(50, 200), logger, uptime_ms: rng.below(5_000_000))
  pause_ms = rng.between(251, 1000 << rng.below(11))
  bench.pause(pause_ms * ms)

  // A pause of whole wraps gives the very arrivals that losing them would.
  drift_ms = 3 + pause_ms / 5000
  if off_ms(logger, pause_ms) <= drift_ms { return }

  match rng.below(4) {
    0 => bench.send_promptly(rng.between(1, 200))
    1 => bench.send(200, _ => rng.below(50 * ms))
    2 => bench.send_draining(drain_ms: rng.below(7001), pace_ms: rng.between(5, 99))
    else => {
      bench.send_promptly(rng.between(1, 20))

      // If the new counter lands as close as drift could have brought it, its batches are prompt.
      downtime_ms = rng.between(300, 3000)
      counted_ms = bench.sample * 1000 / logger.samples_per_second
      if off_ms(logger, counted_ms + pause_ms + downtime_ms) <= drift_ms + 7 { return }

      bench.restart(downtime_ms * ms)
      bench.send_promptly(100)
    }
  }

  // One of nearly whole wraps moves the clock, which is then only as good as the link.
  may_move = pause_ms > wrap_ms(logger) / 2 and off_ms(logger, pause_ms) <= drift_ms + 300
  expect bench.play().worst_locked_error < if may_move { 50 * ms } else { 10_000 }
}

test "whatever the pause, and whatever follows it, every locked time is right" (seed: u32) {
  expect_pause_is_not_locked_wrong(seed)
}

test "a restart that passes for a loss doesn't vouch for the batches after a pause" {
  expect_pause_is_not_locked_wrong(each(2800, 3129, 5631))
}

test "a pause of a wrap and 12 ms passes for drift, and is locked no further out than the link" {
  expect_pause_is_not_locked_wrong(94_970)
}

test "times are locked within twelve minutes of a pause, in uneven bursts or after a late batch" {
  var bench = opened_with(3000, roomy)
  bench.pause(5 * second)
  bench.send_promptly(12_000)
  match each(0..3) {
    0 => bench.gather(pace: 1000, burst => [80, 100, 120][burst % 3])
    1 => bench.gather(pace: 1000, burst => [10, 20, 30][burst % 3])
    else => bench.hold_up(2999, 3 * ms)
  }

  outcome = bench.play()
  expect outcome.runs == 1 and outcome.gaps.is_empty() and outcome.unplaced == 0
  expect outcome.worst_locked_error < ms and bench.marks()[10_200..].all(mark => mark == :locked)
}

// The logger sends at least every 15 s, and the end of each burst is on time.
fn expect_lock_after_pause(seed: Int) {
  var rng = random.new(seed)
  batch_ms = [250, 1000, 5000, 15_000][rng.below(4)]
  logger = Logger { ..if rng.chance(0.5) { narrow } else { wide }, samples_per_second: 100 }
  var bench = Bench(logger, batch_size: batch_ms / 10)
  bench.period_ns = 10 * ms + 10 * rng.between(-95, 95)
  bench.send_promptly(200_000 / batch_ms)

  // What came before mustn't matter, even a queue or another pause.
  if rng.chance(0.3) { bench.pause(rng.between(300, 3000) * ms) }
  queue = [0, 3 * ms, 500 * ms][rng.below(3)]
  bench.send(rng.below(500_000 / batch_ms), _ => queue)

  // The pause is longer than the queue was, or it would only take that one's place.
  bench.pause(rng.between(800, 15_000) * ms)
  due = bench.sent() + 720_000 / batch_ms
  bench.send_promptly(780_000 / batch_ms)
  most = max([0, 3000, 15_000][rng.below(3)] / batch_ms, 1)
  least = if rng.chance(0.5) { 1 } else { most }
  bench.gather(pace: 0, _ => rng.between(least, most))

  outcome = bench.play()
  expect outcome.runs == 1 and outcome.gaps.is_empty() and outcome.unplaced == 0
  expect outcome.last_error < ms and bench.marks()[due..].all(mark => mark == :locked)
}

test "times are locked within twelve minutes of any pause, whatever the bursts and crystal" (
  seed: u32,
) {
  expect_lock_after_pause(seed)
}

test "a backlog that gains 0.05% or more is never taken for a pause" (seed: u32) {
  var rng = random.new(seed), bench = slow_logger(batch_ms: 1000, ppm: 0)
  bench.send_promptly(100)
  gain = rng.between(500_000, 500_000 << rng.below(8))
  bench.send(1500, i => 5 * second + (1500 - i) * gain)
  burst = rng.between(1, 15)
  bench.gather(pace: 0, _ => burst)
  expect bench.play().is_exact(runs: 1)
}
