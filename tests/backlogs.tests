// A logger reconnects, and sends what it kept while its link was down. It never restarts.

import random
import ./support/bench { Bench, after_prompt_start, opened_with }
import ./support/loggers { microsecond, ms, narrow, quick, second, wide }
import ./support/restarts { draw_uptime_ms }

test "a backlog keeps its times, even if it's longer than a wrap" {
  var bench = after_prompt_start()
  bench.send_backlog(each(20, 512, 2000))
  bench.send_promptly(100)
  expect bench.play().is_exact(runs: 1)
}

test "a buffer that overflowed in an outage gives a gap, and then its backlog" {
  var bench = after_prompt_start()
  bench.lose(3000)
  bench.send_backlog(each(20, 600))
  bench.send_promptly(100)
  outcome = bench.play()
  expect outcome.is_exact(runs: 1, gaps: [3000])
}

test "a logger that reconnects and resends from its last acknowledgment stays in its run" {
  backlog = each(100, 2000, 6000)
  var bench = after_prompt_start()
  bench.resend(20, backlog * 128 * ms)
  bench.send_backlog(backlog)
  bench.send_promptly(100)
  expect bench.play().is_exact(runs: 1, unplaced: 20)
}

test "a loss across a wrap, and then a backlog, is a gap" {
  var bench = opened_with(650)
  bench.lose(6)
  bench.drain(4000, from: 1080 * second, pace: 30 * ms)
  outcome = bench.play()
  expect outcome.is_exact(runs: 1, gaps: [6]) and outcome.qualities == [:locked]
}

test "a resend just after a wrap, and then a long backlog, stays in the run" {
  var bench = opened_with(680)
  bench.drain(4000, from: 1368 * second, pace: 10 * ms, resent: 20)
  expect bench.play().is_exact(runs: 1, unplaced: 20)
}

test "times are locked again once prompt batches bear a guess out" {
  var bench = opened_with(680)
  bench.drain(4000, from: 1368 * second, pace: 10 * ms, resent: 20)
  outcome = bench.play()
  expect outcome.is_exact(runs: 1, unplaced: 20) and outcome.last_quality == :locked
}

// The backlog is shorter than a wrap.
fn expect_reconnection_keeps_its_run(seed: Int) {
  var rng = random.new(seed)
  logger = if rng.chance(0.5) { wide } else { narrow }
  var bench = opened_with(100, logger, draw_uptime_ms(logger, edit rng) - 10_000)
  missed = rng.between(1, 90)
  (lost, resent) = if rng.chance(0.5) { (missed, 0) } else { (0, missed) }
  bench.lose(lost)

  from = bench.now + rng.between(20_000, 45_000) * ms
  pace = rng.between(5, 30) * ms
  early = rng.between(170, 300)
  bench.drain(early, from, pace, resent)
  resumed = max(from + early * pace, bench.now) + rng.below(5 * second)
  bench.drain(rng.between(0, 1000), resumed, if rng.chance(0.5) { pace } else { 90 * ms })
  expect bench.play().is_exact(runs: 1, gaps: if lost > 0 { [lost] } else { [] }, unplaced: resent)
}

test "a logger that only reconnects keeps its run, even if its link stalls or slows" (seed: u32) {
  expect_reconnection_keeps_its_run(seed)
}

test "a backlog that stalls, recovers slowly and is cut off hasn't drained" {
  expect_reconnection_keeps_its_run(228_202_162)
}

test "a backlog of long batches hasn't drained if the next one is overdue" {
  var bench = Bench.exact(narrow, batch_size: 1000)
  bench.send_promptly(65)
  bench.lose(1)
  bench.drain(27, from: 1100 * second, pace: 300 * ms)
  bench.drain(100, from: 1111 * second, pace: 300 * ms)
  expect bench.play().is_exact(runs: 1, gaps: [1])
}

test "a small loss at a wrap isn't a restart, in a slow backlog or a run's first" {
  (prompt, pace) = each((600, 80 * ms), (0, ms))
  var bench = opened_with(prompt, uptime_ms: 60_000 - prompt * 100)
  bench.send_promptly(55)
  bench.lose(2)
  bench.send_promptly(1500)
  bench.stall(bench.now - 155_700 * ms, until: bench.now - 135 * second, pace)
  expect bench.play().is_exact(runs: 1, gaps: [2])
}

test "a backlog that gains only 1% doesn't pull the clock" {
  var bench = opened_with(600)
  bench.drain(20_300, from: bench.now + 20_099 * ms, pace: 99 * ms)
  outcome = bench.play()
  expect outcome.is_exact(runs: 1) and outcome.last_quality == :locked
}

test "no backlog that gains from 0.3 to 3% amid jitter pulls the clock" (seed: u32) {
  var rng = random.new(seed)
  batch_ms = rng.between(20, 500)
  var bench = Bench(if rng.chance(0.5) { wide } else { narrow }, batch_size: batch_ms)

  // These have no jitter, so the fit is exact, and any error comes from the backlog.
  bench.send_promptly(60_000 / batch_ms)

  jitter = if rng.chance(0.5) { 1 } else { rng.between(1, 2 * ms) }
  gain = batch_ms * rng.between(3, 30) * microsecond
  batches = rng.between(100, 4000)
  bench.send(batches + 20_000 / batch_ms, i => max(batches - i, 0) * gain + rng.below(jitter))
  outcome = bench.play()
  expect outcome.runs == 1 and outcome.gaps.is_empty() and outcome.unplaced == 0
  expect outcome.worst_locked_error < 5 * ms and outcome.last_quality == :locked
}

test "a backlog that's longer than a wrap keeps its times, with a loss inside it" {
  // The first part ends 45 s behind, which is over two wraps.
  var bench = opened_with(100, quick)
  (lost, resent) = each((30, 0), (0, 30))
  bench.lose(lost)
  bench.drain(200, from: 1075 * second, pace: 5 * ms, resent)
  bench.lose(40)
  bench.drain(800, from: 1076 * second, pace: 5 * ms)
  expect bench.play().is_exact(runs: 1, gaps: [lost, 40].filter(n => n > 0), unplaced: resent)
}

test "part of a backlog isn't locked if a wrap could have been lost on either side of it" {
  // The long loss is taken to be the first, as when a buffer overflows. Here it's the second.
  var bench = opened_with(100, quick)
  bench.lose(30)
  bench.drain(50, from: 1060 * second, pace: 5 * ms)
  bench.lose(230)
  bench.drain(500, from: 1061 * second, pace: 5 * ms)
  outcome = bench.play()
  expect outcome.runs == 1 and outcome.worst_error > 20 * second
  expect outcome.worst_locked_error < 10_000 and outcome.last_quality == :locked
}

// `gaps` are the losses, in batches. `follows_on` says that the last part of the backlog begins
// with the very reading at which the first part ended.
data Reconnection { bench: Bench, gaps: List<Int>, resent: Int, follows_on: Bool }

// The backlog may be many wraps long. It follows on, or begins with a loss or a resend. It has up
// to two losses inside it, drains within `drain_ms`, and is followed by 15 s of prompt batches.
fn draw_reconnection(seed: Int, drain_ms: Int, longest_loss: Int) -> Reconnection {
  var rng = random.new(seed)
  logger = [wide, narrow, quick, quick][rng.below(4)]
  var bench = opened_with(100, logger, uptime_ms: rng.below(5_000_000))
  opening = rng.below(3)
  lost = if opening == 0 {
    rng.between(1, if rng.chance(0.7) { 90 } else { 1000 })
  } else {
    0
  }

  resent = if opening == 1 { rng.between(1, 90) } else { 0 }
  losses = List.filled_by(rng.between(0, 2), _ => rng.between(1, longest_loss))

  // The link may be silent for a while at each loss.
  pause_ms = if rng.chance(0.5) { 0 } else { rng.below(1500) }
  pace_ms = rng.between(2, 30)
  sending_ms = rng.between(1000, drain_ms - losses.size * pause_ms)
  parts = List.filled_by(losses.size, _ => rng.between(1, sending_ms / pace_ms / 3))
  batches = sending_ms / pace_ms + losses.sum() - resent
  bench.lose(lost)
  var from = bench.now + max(99 + batches * 100 - sending_ms - losses.size * pause_ms, 99) * ms

  var repeats = resent
  for i, part in parts {
    size = max(part, repeats + 1)
    bench.drain(size, from, pace_ms * ms, repeats)
    bench.lose(losses[i])
    (from, repeats) = (from + (size * pace_ms + pause_ms) * ms, 0)
  }

  bench.drain(sending_ms / pace_ms + 150, from, pace_ms * ms, repeats)
  between = if parts is [_, middle] {
    (losses.sum() + middle) * logger.ticks_per_second / 10
  } else {
    1
  }

  follows_on = between % (1 << logger.counter_bits) == 0
  Reconnection { bench, gaps: ([lost] + losses).filter(n => n > 0), resent, follows_on }
}

test "a backlog that drains within 7 s keeps its run and times, whatever its length" (seed: u32) {
  Reconnection { bench, gaps, resent, follows_on } =
    draw_reconnection(seed, drain_ms: 7000, longest_loss: 90)
  if follows_on { return }  // That's believed, as README.md says.

  expect bench.play().is_exact(runs: 1, gaps, unplaced: resent)
}

test "whatever is made of a reconnection, every locked time is right" (seed: u32) {
  reconnection = draw_reconnection(seed, drain_ms: 20_000, longest_loss: 500)
  if reconnection.follows_on { return }

  // Once in 40,000 draws, a batch that's whole wraps out looks prompt, and moves the clock by 2 ms.
  expect reconnection.bench.play().worst_locked_error < 5 * ms
}

test "a loss of over a wrap inside a backlog looks short, and nothing wrong is locked" {
  reconnection = draw_reconnection(each(1076, 1615, 40_100), drain_ms: 20_000, longest_loss: 500)
  expect reconnection.bench.play().worst_locked_error < 10_000
}

test "the last part of a backlog isn't joined to the first, a wrap too early" {
  Reconnection { bench, gaps, resent, .. } =
    draw_reconnection(1418, drain_ms: 7000, longest_loss: 90)
  expect bench.play().is_exact(runs: 1, gaps, unplaced: resent)
}
