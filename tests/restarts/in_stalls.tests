// A logger restarts while its link is stalled, so that the backlog has batches from both boots.

import random
import ../support/bench { Bench, opened_with }
import ../support/loggers { draw_logger, ms, narrow, off_ms, roomy, second, wrap_ms }
import ../support/restarts { Restart }

test "a restart inside a backlog that followed on gets its own run" {
  // The counter would have wrapped 536 ms after the last sample of the first boot.
  var bench = opened_with(600)
  bench.drain(50, from: 1120 * second, pace: 5 * ms)
  bench.restart(10 * second)
  bench.drain(900, from: 1120_250 * ms, pace: 5 * ms)
  expect bench.play().is_exact(runs: 2)
}

test "a restart in a stall is found, though its counter passes where the last one stopped" {
  var bench = Bench.exact(narrow, batch_size: 128)
  bench.send_promptly(1050)
  bench.restart(3 * second)
  bench.send_promptly(1200)
  bench.stall(1130 * second, until: 1160 * second)
  outcome = bench.play()
  expect outcome.is_exact(runs: 2) and outcome.beginnings == [1000 * second, 1137_400 * ms]
}

test "a restart in a stall is found on a wide counter, however fast the stall drains" {
  var bench = opened_with(300, roomy)
  bench.restart(3 * second)
  bench.send_promptly(1200)
  bench.stall(1025 * second, until: 1080 * second, pace: each(0, 1, 2) * ms)
  outcome = bench.play()
  expect outcome.is_exact(runs: 2) and outcome.beginnings == [1000 * second, 1033 * second]
}

// The old boot often began from zero too, or stops near a wrap, so that the two counters meet.
fn expect_restart_in_stall_is_found(seed: Int) {
  var rng = random.new(seed)
  logger = draw_logger(edit rng)
  batches = rng.between(80, 700)
  stopped_ms = match rng.below(3) {
    0 => batches * 100
    1 => 4 * wrap_ms(logger) + rng.between(-1500, 1500)
    else => batches * 100 + rng.below(5_000_000)
  }

  downtime_ms = rng.between(300, if rng.chance(0.5) { 3000 } else { 40_000 })
  if not Restart { logger, stopped_ms, downtime_ms }.can_be_found() { return }

  // The stall begins after the clock has settled, and may end before the new boot begins.
  var bench = opened_with(batches, logger, uptime_ms: stopped_ms - batches * 100)
  from = bench.now - rng.below(if rng.chance(0.5) { 10 } else { batches - 60 }) * 100 * ms
  stalled_ms = rng.below(downtime_ms + if rng.chance(0.5) { 2000 } else { 80_000 })
  until = bench.now + stalled_ms * ms

  // If the old boot's last batch is delayed by whole wraps, it looks prompt, as README.md says.
  if stalled_ms > wrap_ms(logger) / 2 and off_ms(logger, stalled_ms) <= 700 { return }

  bench.restart(downtime_ms * ms)
  bench.send_promptly(stalled_ms / 100 + 220)
  pace = [0, 1000, ms, 5 * ms, 20 * ms, 50 * ms][rng.below(6)]
  if bench.stall(from, until, pace) * pace > 7 * second { return }

  expect bench.play().is_exact(runs: 2)
}

test "any restart in a stall that drains within 7 s gets its own run and clock" (seed: u32) {
  expect_restart_in_stall_is_found(seed)
}

test "a restart in a stall is found if the old boot wraps in the stall's first batch" {
  expect_restart_in_stall_is_found(each(124_774, 127_881))
}

test "a restart is found if it leaves its batches as late as the old boot's last one was" {
  var bench = opened_with(300, roomy)
  bench.restart(3 * second)
  bench.send_promptly(600)
  bench.stall(1025 * second, until: 1063 * second)
  expect bench.play().is_exact(runs: 2)
}
