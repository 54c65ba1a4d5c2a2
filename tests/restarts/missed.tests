// When arrivals can't tell a restart from a reconnection, the restorer has to guess. It may guess
// wrong, but mustn't call those times locked.

import random
import ../support/bench { opened_with }
import ../support/loggers { ms, second }
import ../support/restarts { draw_restart, restarted_at_1080, silence_drift_ms }

test "a restart whose backlog drains too slowly is missed, and its wrong times aren't locked" {
  var bench = restarted_at_1080(600)
  bench.drain(4000, from: 1140 * second, pace: 20 * ms)
  outcome = bench.play()
  expect outcome.runs == 1 and outcome.worst_locked_error < 10_000
}

test "whatever is made of a restart, every locked time is right" (seed: u32) {
  var rng = random.new(seed)
  (restarted, restart) = draw_restart(edit rng)
  if restart.follows_on() { return }

  var bench = restarted
  pace_ms = rng.between(5, if rng.chance(0.7) { 40 } else { 99 })
  bench.send_draining(drain_ms: if rng.chance(0.2) { 0 } else { rng.below(20_000) }, pace_ms)

  // If the counter lands as close as drift could have brought it, its batches really are prompt.
  landing = restart.landing_ms() * ms
  expect bench.play().worst_locked_error
    <= if landing <= silence_drift_ms * ms { landing + ms } else { ms }
}

test "a backlog that crosses the old clock on its way doesn't bear a guess out" {
  // The new counter is 4.536 s ahead of the old one. That much is still queued after 10 s, when the
  // link stalls.
  var bench = opened_with(600)
  bench.restart(second)
  bench.drain(501, from: 1105_635 * ms, pace: 20 * ms)
  bench.drain(300, from: 1118 * second, pace: 20 * ms)
  expect bench.play().worst_locked_error < 10_000
}

test "a restart that passes for a short loss isn't locked, on either side of it" {
  // The counter would have wrapped 836 ms after the last sample.
  batches = each(20, 100)
  var bench = opened_with(batches, uptime_ms: 64_700 - batches * 100)
  bench.restart(each(300, 700, 1000) * ms)
  bench.send_promptly(200)
  expect bench.play().worst_locked_error < 10_000
}

test "after a wrong guess, times are locked again once the clock has been fitted afresh" {
  var bench = restarted_at_1080(600)
  bench.drain(13_000, from: 1140 * second, pace: 20 * ms)
  outcome = bench.play()
  expect outcome.worst_locked_error < 10_000 and outcome.last_quality == :locked
}
