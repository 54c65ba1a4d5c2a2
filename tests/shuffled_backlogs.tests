// Batches overtake each other inside a backlog, by less than the hold. The logger never restarts.

import random
import ./support/bench { Bench, opened_with }
import ./support/loggers { draw_logger, ms, roomy, second, wrap_ms }

test "a batch that's overtaken by milliseconds inside a backlog gets its place" {
  var bench = opened_with(3000, roomy)
  bench.stall(1060 * second, until: 1120 * second)
  bench.hold_up(700, 3_500_000)
  expect bench.play().is_exact(runs: 1)
}

test "every batch gets its place in a backlog that's reversed, ten at a time or as a whole" {
  var bench = opened_with(3000, roomy)
  bench.stall(1060 * second, until: 1120 * second)
  bench.reverse_each(group: each(10, 600), from: 600, to: 1200)
  expect bench.play().is_exact(runs: 1)
}

test "every batch gets its place in a run's first backlog that's reversed ten at a time" {
  var bench = opened_with(3000, roomy)
  bench.stall(0, until: 1060 * second)
  bench.reverse_each(group: 10, from: 0, to: 600)
  outcome = bench.play()
  expect outcome.is_exact(runs: 1) and outcome.beginnings == [1000 * second]
}

// Shuffles batches that came one each `pace`, so that none is overtaken by a second.
fn shuffle(edit bench: Bench, from: Int, to: Int, pace: Int, edit rng: random.Rng) {
  most = min(990 * ms / pace, to - from)
  group = if rng.chance(0.5) { most } else { rng.between(1, most) }
  match rng.below(4) {
    0 => bench.reverse_each(group, from, to)
    1 => {
      for first in from..to by group {
        var order = List.filled_by(min(group, to - first), i => i)
        rng.shuffle(edit order)
        bench.reorder(first, order)
      }
    }
    kind => {
      jitter = [10, 50, 300, 990][rng.below(4)] * ms
      for sent in from..to {
        if kind == 2 or rng.chance(0.02) { bench.hold_up(sent, rng.below(jitter)) }
      }
    }
  }
}

// The backlog is shorter than half a wrap, and comes after `prompt` batches. It drains within 5 s,
// unless it's slow.
fn draw_shuffled(seed: Int, prompt: Int, is_slow: Bool) -> Bench {
  var rng = random.new(seed)
  logger = draw_logger(edit rng)
  var bench = opened_with(prompt, logger, if rng.chance(0.5) { 0 } else { rng.below(5_000_000) })
  backlog = rng.between(1000, min(wrap_ms(logger) / 2 - 1100, 40_000)) * ms
  pace = if is_slow { rng.between(30, 80) * ms } else { [5000, ms, 10 * ms][rng.below(3)] }
  from = bench.now
  bench.send_promptly(backlog / (100 * ms - pace) + 150)
  kept = bench.stall(from, until: from + backlog, pace)
  shuffle(edit bench, prompt, prompt + kept, pace, edit rng)
  bench
}

test "however a backlog is shuffled, every batch gets its place" (seed: u32, is_slow: Bool) {
  expect draw_shuffled(seed, prompt: 100, is_slow).play().is_exact(runs: 1)
}

// With no earlier clock, a batch that's 2 ms late may be the first of the fit, and tilt it.
test "however a run's first backlog is shuffled, every batch gets its place" (seed: u32) {
  expect draw_shuffled(seed, prompt: 0, is_slow: false).play().is_exact(runs: 1, tolerance: 3 * ms)
}

test "a shuffled first backlog that outlasts the longest hold is placed, if not right" (seed: u32) {
  outcome = draw_shuffled(seed, prompt: 0, is_slow: true).play()
  expect outcome.runs == 1 and outcome.gaps.is_empty() and outcome.unplaced == 0
  expect outcome.worst_locked_error < 3 * ms
}

test "an hour's first backlog gets its places, though its counter leaps by most of that" {
  var rng = random.new(1), bench = opened_with(36_200, roomy)
  bench.stall(0, until: 4600 * second, pace: 5000)
  var order = List.filled_by(36_000, i => i)
  rng.shuffle(edit order)
  bench.reorder(0, order)
  expect bench.play().is_exact(runs: 1)
}

test "batches that overtake a few others and a loss get their places in a run's first backlog" {
  var bench = opened_with(50)
  bench.lose(30)
  bench.send_promptly(300)
  bench.stall(0, until: 1020 * second)
  bench.reorder(48, [2, 3, 0, 1])
  expect bench.play().is_exact(runs: 1, gaps: [30])
}

test "a few repeats cost the rest of a shuffled backlog nothing" {
  (prompt, pace) = each((0, ms), (100, 60 * ms))
  var rng = random.new(each(0..10)), bench = opened_with(prompt + 900, roomy, uptime_ms: 2000)
  from = (1000_000 + prompt * 100) * ms
  kept = bench.stall(from, until: from + 30 * second, pace)
  for sent in prompt..prompt + kept { bench.hold_up(sent, rng.below(500 * ms)) }
  for i in 0..10 { bench.repeat(prompt + i * kept / 10, rng.below(500 * ms)) }
  expect bench.play().is_exact(runs: 1, unplaced: 10, tolerance: 3 * ms)
}
