// A logger that has restarted sends a backlog when its link comes up, just as one does that has
// only reconnected.

import random
import ../support/bench { Bench, opened_with }
import ../support/loggers { ms, narrow, second, wide }
import ../support/restarts { draw_restart, restarted_at_1080 }

test "a restart with a backlog isn't a loss, if the counter was about to wrap" {
  var bench = each(restarted_at_1080(600), restarted_at_1080(600, wide, uptime_ms: 4_230_000))
  bench.drain(4000, from: 1095 * second, pace: 30 * ms)
  expect bench.play().is_exact(runs: 2)
}

test "a restart with a backlog isn't a resend, if the counter had just wrapped" {
  var bench = restarted_at_1080(700)
  bench.drain(4000, from: 1095 * second, pace: 30 * ms)
  expect bench.play().is_exact(runs: 2)
}

test "any restart whose backlog drains within 7 s gets its own run and clock" (seed: u32) {
  var rng = random.new(seed)
  (bench, restart) = draw_restart(edit rng)
  if not restart.can_be_found() { return }

  var restarted = bench
  pace_ms = rng.between(5, if rng.chance(0.7) { 40 } else { 99 })
  restarted.send_draining(drain_ms: max(rng.below(7001), rng.below(7001)), pace_ms)
  expect restarted.play().is_exact(runs: 2)
}

test "a restart is found if its backlog stalls just where the old clock would be" {
  // The new counter is 5.536 s ahead of the old one, and that much is still queued after 2.4 s.
  var bench = opened_with(500)
  bench.restart(10 * second)
  bench.drain(120, from: 1075_155 * ms, pace: 20 * ms)
  bench.drain(300, from: 1079 * second, pace: 20 * ms)
  expect bench.play().is_exact(runs: 2)
}

test "a restart is found if some of its backlog is lost" {
  var bench = restarted_at_1080(600)
  bench.drain(170, from: 1095 * second, pace: 30 * ms)
  bench.lose(20)
  bench.drain(300, from: 1100_100 * ms, pace: 30 * ms)
  expect bench.play().is_exact(runs: 2, gaps: [20])
}

test "a restart is found after a backlog of long batches" {
  size = each(500, 1000, 2000)
  var bench = Bench.exact(narrow, batch_size: size)
  bench.send_promptly(60_000 / size)
  bench.restart(20 * second)
  bench.drain(100, from: (1094_000 + size) * ms, pace: size * ms * 3 / 10)

  // The backlog's last batch is 1 ms late, which counts as prompt. It tilts a fit of two batches.
  expect bench.play().is_exact(runs: 2, tolerance: if size == 2000 { 3 * ms } else { 10_000 })
}

test "a restart is found if the batches after its backlog are jittery, or come in bursts" {
  var bench = restarted_at_1080(600)
  bench.drain(213, from: 1095 * second, pace: 30 * ms)
  is_bursty = each(false, true)
  bench.send(300, i => if is_bursty { (4 - i % 5) * 100 * ms } else { (300 - i) * 7 % 40 * ms })
  expect bench.play().is_exact(runs: 2, tolerance: if is_bursty { 10_000 } else { 2 * ms })
}

test "a counter that restarts at a value other than zero is found after a backlog" {
  var bench = opened_with(600, wide)
  bench.restart(5 * second, sample: 45_000)
  bench.send_draining(drain_ms: 6500, pace_ms: each(30, 60))
  expect bench.play().is_exact(runs: 2)
}

test "a restart is found if part of its shuffled backlog is on time by the old clock" {
  // The new counter is 10.536 s ahead of the old one, so that part of the backlog passes for live.
  var bench = opened_with(500)
  bench.restart(5 * second)
  bench.send_promptly(300)
  kept = bench.stall(1055 * second, until: 1066 * second, pace: 5000)
  bench.reverse_each(group: each(5, 10, 20), from: 500, to: 500 + kept)
  expect bench.play().is_exact(runs: 2)
}
