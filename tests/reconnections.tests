// A logger that only reconnects, with backlogs that are awkward to follow.

import random
import ./support/bench { Bench, opened_with }
import ./support/loggers { microsecond, ms, narrow, quick, second, wide, wrap_ms }

test "a backlog that gains only 1% doesn't pull the clock" {
  var bench = opened_with(600)
  bench.drain(20_300, from: bench.now + 20_099 * ms, pace: 99 * ms)
  outcome = bench.play()
  expect outcome.is_exact(runs: 1) and outcome.last_quality == :locked
}

test "nor does any that gains from 0.3 to 3%, amid jitter" (seed: u32) {
  var rng = random.new(seed)
  batch_ms = rng.between(20, 500)
  var bench = Bench(if rng.chance(0.5) { wide } else { narrow }, batch_size: batch_ms)

  // These have no jitter, so the fit is exact, and any error comes from the backlog.
  bench.send_promptly(60_000 / batch_ms)

  jitter = if rng.chance(0.5) { 1 } else { rng.between(1, 2 * ms) }
  gain = batch_ms * rng.between(3, 30) * microsecond
  batches = rng.between(100, 4000)
  bench.send(batches + 20_000 / batch_ms, i => max(batches - i, 0) * gain + rng.below(jitter))
  outcome = bench.play()
  expect outcome.runs == 1 and outcome.gaps.is_empty() and outcome.unplaced == 0
  expect outcome.worst_locked_error < 5 * ms and outcome.last_quality == :locked
}

test "a backlog that's longer than a wrap keeps its times, with a loss inside it" {
  // The first part ends 45 s behind, which is over two wraps.
  var bench = opened_with(100, quick)
  (lost, resent) = each((30, 0), (0, 30))
  bench.lose(lost)
  bench.drain(200, from: 1075 * second, pace: 5 * ms, resent)
  bench.lose(40)
  bench.drain(800, from: 1076 * second, pace: 5 * ms)
  expect bench.play().is_exact(runs: 1, gaps: [lost, 40].filter(n => n > 0), unplaced: resent)
}

test "part of a backlog isn't locked if a wrap could have been lost on either side of it" {
  // The long loss is taken to be the first, as when a buffer overflows. Here it's the second.
  var bench = opened_with(100, quick)
  bench.lose(30)
  bench.drain(50, from: 1060 * second, pace: 5 * ms)
  bench.lose(230)
  bench.drain(500, from: 1061 * second, pace: 5 * ms)
  outcome = bench.play()
  expect outcome.runs == 1 and outcome.worst_error > 20 * second
  expect outcome.worst_locked_error < 10_000 and outcome.last_quality == :locked
}

// `gaps` are the losses, in batches. `follows_on` says that the last part of the backlog begins
// with the very reading at which the first part ended.
data Reconnection { bench: Bench, gaps: List<Int>, resent: Int, follows_on: Bool }

// The backlog may be many wraps long. It follows on, or begins with a loss or a resend. It has up
// to two losses inside it, drains within `drain_ms`, and is followed by 15 s of prompt batches.
fn draw_reconnection(seed: Int, drain_ms: Int, longest_loss: Int) -> Reconnection {
  var rng = random.new(seed)
  logger = [wide, narrow, quick, quick][rng.below(4)]
  var bench = opened_with(100, logger, uptime_ms: rng.below(5_000_000))
  opening = rng.below(3)
  lost = if opening == 0 {
    rng.between(1, if rng.chance(0.7) { 90 } else { 1000 })
  } else {
    0
  }

  resent = if opening == 1 { rng.between(1, 90) } else { 0 }
  losses = List.filled_by(rng.between(0, 2), _ => rng.between(1, longest_loss))

  // The link may be silent for a while at each loss.
  pause_ms = if rng.chance(0.5) { 0 } else { rng.below(1500) }
  pace_ms = rng.between(2, 30)
  sending_ms = rng.between(1000, drain_ms - losses.size * pause_ms)
  parts = List.filled_by(losses.size, _ => rng.between(1, sending_ms / pace_ms / 3))
  batches = sending_ms / pace_ms + losses.sum() - resent
  bench.lose(lost)
  var from = bench.now + max(99 + batches * 100 - sending_ms - losses.size * pause_ms, 99) * ms

  var repeats = resent
  for i, part in parts {
    size = max(part, repeats + 1)
    bench.drain(size, from, pace_ms * ms, repeats)
    bench.lose(losses[i])
    (from, repeats) = (from + (size * pace_ms + pause_ms) * ms, 0)
  }

  bench.drain(sending_ms / pace_ms + 150, from, pace_ms * ms, repeats)
  between = if parts is [_, middle] {
    (losses.sum() + middle) * logger.ticks_per_second / 10
  } else {
    1
  }

  follows_on = between % (1 << logger.counter_bits) == 0
  Reconnection { bench, gaps: ([lost] + losses).filter(n => n > 0), resent, follows_on }
}

test "a backlog that drains within 7 s keeps its run and times, whatever its length" (seed: u32) {
  Reconnection { bench, gaps, resent, follows_on } =
    draw_reconnection(seed, drain_ms: 7000, longest_loss: 90)
  if follows_on { return }  // That's believed, as README.md says.

  expect bench.play().is_exact(runs: 1, gaps, unplaced: resent)
}

test "whatever is made of a reconnection, every locked time is right" (seed: u32) {
  reconnection = draw_reconnection(seed, drain_ms: 20_000, longest_loss: 500)
  if reconnection.follows_on { return }

  // Once in 40,000 draws, a batch that's whole wraps out looks prompt, and moves the clock by 2 ms.
  expect reconnection.bench.play().worst_locked_error < 5 * ms
}

test "a loss of over a wrap inside a backlog looks short, and nothing wrong is locked" {
  reconnection = draw_reconnection(each(1076, 1615, 40_100), drain_ms: 20_000, longest_loss: 500)
  expect reconnection.bench.play().worst_locked_error < 10_000
}

test "the last part of a backlog isn't joined to the first, a wrap too early" {
  Reconnection { bench, gaps, resent, .. } =
    draw_reconnection(1418, drain_ms: 7000, longest_loss: 90)
  expect bench.play().is_exact(runs: 1, gaps, unplaced: resent)
}

test "a restart inside a backlog that followed on gets its own run" {
  // The counter would have wrapped 536 ms after the last sample of the first boot.
  var bench = opened_with(600)
  bench.drain(50, from: 1120 * second, pace: 5 * ms)
  bench.restart(10 * second)
  bench.drain(900, from: 1120_250 * ms, pace: 5 * ms)
  expect bench.play().is_exact(runs: 2)
}

// The link comes up at `from` and carries a batch each `pace`, behind a queue of `delay`. From
// `until`, the queue clears at a batch each `clearing_pace`.
data Queue { from: Int, pace: Int = 0, delay: Int, until: Int, clearing_pace: Int = 0 }

fn send_behind(edit bench: Bench, batches: Int, queue: Queue) {
  first_end = bench.now + 100 * ms - bench.period_ns
  var cleared = 0
  for i in 0..batches {
    end = first_end + i * 100 * ms
    var arrival = max(queue.from + i * queue.pace, end + queue.delay)
    if arrival >= queue.until {
      arrival = max(queue.until + cleared * queue.clearing_pace, end)
      cleared += 1
    }

    bench.send(1, _ => arrival - end)
  }
}

test "a loss across a wrap keeps its run if its backlog ends in a queue that clears" {
  var bench = opened_with(650)
  bench.lose(6)
  send_behind(edit bench, 600, Queue {
    from: 1080 * second,
    delay: 2 * second,
    until: 1084 * second,
  })

  outcome = bench.play()
  expect outcome.is_exact(runs: 1, gaps: [6]) and outcome.qualities == [:locked]
}

test "any reconnection keeps its run if its backlog and its queue clear within 7 s" (seed: u32) {
  var rng = random.new(seed)
  logger = [wide, narrow, quick][rng.below(3)]

  // The loss is often across a wrap, where a restart could explain it.
  wrap = wrap_ms(logger)
  stopped_ms = 2 * wrap - rng.below(if rng.chance(0.5) { 5000 } else { wrap })
  var bench = opened_with(100, logger, uptime_ms: stopped_ms - 10_000)
  lost = rng.between(1, 50)
  bench.lose(lost)

  // The backlog has drained by `drained_ms`, and the queue stands until `until_ms`.
  delay_ms = rng.between(1000, 3000)
  clearing_ms = if rng.chance(0.5) { 0 } else { rng.below(60) }
  latest_ms = 6900 - delay_ms * clearing_ms / (100 - clearing_ms)
  until_ms = max(rng.below(latest_ms), rng.below(latest_ms))
  backlog_ms = rng.between(1000, 100_000)
  drained_ms = if rng.chance(0.3) { 0 } else { rng.below(until_ms + 1) }

  from = bench.now + (backlog_ms + delay_ms) * ms
  queue = Queue {
    from,
    pace: 100 * ms * drained_ms / (backlog_ms + drained_ms),
    delay: delay_ms * ms,
    until: from + until_ms * ms,
    clearing_pace: clearing_ms * ms,
  }

  send_behind(edit bench, backlog_ms / 100 + 250, queue)
  expect bench.play().is_exact(runs: 1, gaps: [lost])
}

test "a queue that stands passes for a restart across a wrap, and is locked that late" {
  var bench = opened_with(650)
  bench.lose(6)
  send_behind(edit bench, 600, Queue {
    from: 1080 * second,
    delay: 2 * second,
    until: 1100 * second,
  })

  outcome = bench.play()
  expect outcome.runs == 2 and outcome.worst_locked_error == 2 * second
}
