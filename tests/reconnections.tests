// A logger that only reconnects, with backlogs that are awkward to follow.

import random
import ./backlogs { opened_with }
import ./bench { Bench, ms, narrow, wide }

const microsecond = 1000

test "a backlog that gains only 1% doesn't pull the clock" {
  var bench = opened_with(600)
  bench.drain(20_300, from: bench.now + 20_099 * ms, pace: 99 * ms)
  outcome = bench.play()
  expect outcome.is_exact(runs: 1) and outcome.last_quality == :locked
}

test "nor does any that gains from 0.3 to 3%, amid jitter" (seed: u32) {
  var rng = random.new(seed)
  batch_ms = rng.between(20, 500)
  var bench = Bench(if rng.chance(0.5) { wide } else { narrow }, batch_size: batch_ms)

  // These have no jitter, so the fit is exact, and any error comes from the backlog.
  bench.send_promptly(60_000 / batch_ms)

  jitter = if rng.chance(0.5) { 1 } else { rng.between(1, 2 * ms) }
  gain = batch_ms * rng.between(3, 30) * microsecond
  batches = rng.between(100, 4000)
  bench.send(batches + 20_000 / batch_ms, i => max(batches - i, 0) * gain + rng.below(jitter))
  outcome = bench.play()
  expect outcome.runs == 1 and outcome.gaps.is_empty() and outcome.unplaced == 0
  expect outcome.worst_locked_error < 5 * ms and outcome.last_quality == :locked
}
