// A queue in the network delays every batch about equally, for a while. The logger never restarts.

import random
import ./support/bench { Bench, opened_with }
import ./support/loggers { ms, narrow, quick, second, wide, wrap_ms }

test "a standing queue that drops batches across a wrap is congestion" {
  var bench = Bench(each(narrow, wide), uptime_ms: each(65_536, 4_294_967) - 20_000)
  bench.send_promptly(100)
  bench.send(50, _ => 2 * second)
  bench.lose(12)
  bench.send(200, _ => 2 * second)
  outcome = bench.play()
  expect outcome.is_exact(runs: 1, gaps: [12]) and outcome.qualities == [:locked, :holdover]
}

// The link comes up at `from` and carries a batch each `pace`, behind a queue of `delay`. From
// `until`, the queue clears at a batch each `clearing_pace`.
data Queue { from: Int, pace: Int = 0, delay: Int, until: Int, clearing_pace: Int = 0 }

fn send_behind(edit bench: Bench, batches: Int, queue: Queue) {
  first_end = bench.now + 100 * ms - bench.period_ns
  var cleared = 0
  for i in 0..batches {
    end = first_end + i * 100 * ms
    var arrival = max(queue.from + i * queue.pace, end + queue.delay)
    if arrival >= queue.until {
      arrival = max(queue.until + cleared * queue.clearing_pace, end)
      cleared += 1
    }

    bench.send(1, _ => arrival - end)
  }
}

test "a loss across a wrap keeps its run if its backlog ends in a queue that clears" {
  var bench = opened_with(650)
  bench.lose(6)
  send_behind(edit bench, 600, Queue {
    from: 1080 * second,
    delay: 2 * second,
    until: 1084 * second,
  })

  outcome = bench.play()
  expect outcome.is_exact(runs: 1, gaps: [6]) and outcome.qualities == [:locked]
}

test "any reconnection keeps its run if its backlog and its queue clear within 7 s" (seed: u32) {
  var rng = random.new(seed)
  logger = [wide, narrow, quick][rng.below(3)]

  // The loss is often across a wrap, where a restart could explain it.
  wrap = wrap_ms(logger)
  stopped_ms = 2 * wrap - rng.below(if rng.chance(0.5) { 5000 } else { wrap })
  var bench = opened_with(100, logger, uptime_ms: stopped_ms - 10_000)
  lost = rng.between(1, 50)
  bench.lose(lost)

  // The backlog has drained by `drained_ms`, and the queue stands until `until_ms`.
  delay_ms = rng.between(1000, 3000)
  clearing_ms = if rng.chance(0.5) { 0 } else { rng.below(60) }
  latest_ms = 6900 - delay_ms * clearing_ms / (100 - clearing_ms)
  until_ms = max(rng.below(latest_ms), rng.below(latest_ms))
  backlog_ms = rng.between(1000, 100_000)
  drained_ms = if rng.chance(0.3) { 0 } else { rng.below(until_ms + 1) }

  from = bench.now + (backlog_ms + delay_ms) * ms
  queue = Queue {
    from,
    pace: 100 * ms * drained_ms / (backlog_ms + drained_ms),
    delay: delay_ms * ms,
    until: from + until_ms * ms,
    clearing_pace: clearing_ms * ms,
  }

  send_behind(edit bench, backlog_ms / 100 + 250, queue)
  expect bench.play().is_exact(runs: 1, gaps: [lost])
}

test "a queue that stands passes for a restart across a wrap, and is locked that late" {
  var bench = opened_with(650)
  bench.lose(6)
  send_behind(edit bench, 600, Queue {
    from: 1080 * second,
    delay: 2 * second,
    until: 1100 * second,
  })

  outcome = bench.play()
  expect outcome.runs == 2 and outcome.worst_locked_error == 2 * second
}

test "a repeat and an overtaken batch in a standing queue aren't a restart" {
  // The counter wraps 5 s into the queue.
  var bench = Bench.exact(narrow, batch_size: 100, sample: 65_536 - 25_000)
  bench.send_promptly_for(20 * second)
  queued = bench.sent()
  bench.send(300, _ => 2 * second)
  bench.repeat(queued + 51, 2500 * ms)
  bench.hold_up(queued + 75, 500 * ms)
  expect bench.play().is_exact(runs: 1, unplaced: 1)
}

// Holds up or repeats about one batch in thirty, from the one that was sent at `from`. Returns how
// many.
fn disturb(edit bench: Bench, from: Int, edit rng: random.Rng) -> Int {
  var disturbed = 0
  for sent in from..bench.sent() {
    if not rng.chance(0.03) { continue }
    disturbed += 1
    if rng.chance(0.5) {
      bench.hold_up(sent, rng.below(800 * ms))
    } else {
      bench.repeat(sent, rng.below(3 * second))
    }
  }

  disturbed
}

fn expect_queue_is_exact(seed: Int) {
  var rng = random.new(seed)
  logger = [narrow, quick, wide][rng.below(3)]
  batch_size = if rng.chance(0.5) { 128 } else { rng.between(100, 500) }

  // The clock may not have settled when the queue begins.
  prompt_s = if rng.chance(0.5) { 2 } else { 20 }
  var bench = Bench.exact(logger, batch_size, sample: rng.below(5_000_000))
  bench.send_promptly_for(prompt_s * second)
  queued = bench.sent()
  delay = rng.between(300, 2000) * ms
  batch = batch_size * bench.period_ns
  bench.send(40 * second / batch, i => min(i * batch / 4, delay))
  disturbed = disturb(edit bench, queued, edit rng)
  bench.send(20 * second / batch, i => max(delay - i * batch / 2, 0))
  outcome = bench.play()
  expect outcome.runs == 1 and outcome.unplaced <= disturbed and outcome.worst_error < 10_000
}

test "overtaken and repeated batches in a queue cost no other its run or times" (seed: u32) {
  expect_queue_is_exact(seed)
}

test "two repeats in a queue that happen to be equally late aren't a restart" {
  expect_queue_is_exact(2_845_066_924)
}

test "a repeat isn't taken for later samples once the run has left it half a wrap behind" {
  // The clock hasn't settled when the queue begins.
  var bench = Bench.exact(quick, batch_size: 320)
  bench.send_promptly_for(2 * second)
  queued = bench.sent()
  bench.send(300, _ => 300 * ms)
  bench.repeat(queued + 5, 2 * second)
  expect bench.play().is_exact(runs: 1, unplaced: 1)
}
