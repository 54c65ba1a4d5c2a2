// A batch from before a restart is delayed or repeated, and comes near the new boot's.

import random
import ../support/bench { Bench, opened_with }
import ../support/loggers { ms, narrow, off_ms, roomy, second, wide, wrap_ms }
import ../support/restarts { draw_boot }

test "a batch from before a restart that arrives after it stays in the old run" {
  var bench = Bench(each(narrow, wide))
  bench.send_promptly(100)
  bench.send(1, _ => 3 * second)
  bench.restart(second)
  bench.send_promptly(200)
  expect bench.play().is_exact(runs: 2)
}

test "a batch that's delayed past a restart doesn't open the next run" {
  var bench = opened_with(600)
  bench.restart(3 * second)
  bench.send_promptly(600)
  bench.hold_up(595, 5 * second)
  outcome = bench.play()
  expect outcome.is_exact(runs: 2, gaps: [1], unplaced: 1) and outcome.qualities == [:locked]
  expect outcome.beginnings == [1000 * second, 1063 * second]
}

test "a repeat that comes before a restart is handed back" {
  var bench = opened_with(660)
  bench.repeat(659, 3 * second)
  bench.restart(20 * second)
  bench.send_promptly(600)
  outcome = bench.play()
  expect outcome.is_exact(runs: 2, unplaced: 1)
  expect outcome.beginnings == [1000 * second, 1086 * second]
}

fn expect_old_batch_does_no_harm(seed: Int, is_repeat: Bool) {
  var rng = random.new(seed)
  boot = draw_boot(edit rng)
  downtime_ms = rng.between(300, 6000)
  behind = rng.between(1, 10)
  delay_ms = rng.below(min(15_000, wrap_ms(boot.logger) / 2))
  if not boot.restart_after(downtime_ms).can_be_found() { return }

  // A batch that comes just when the new boot's counter has got to it could be from either.
  if off_ms(boot.logger, boot.stopped_ms + downtime_ms - delay_ms) <= 400 { return }

  var bench = boot.bench
  bench.restart(downtime_ms * ms)
  bench.send_promptly(250)
  if is_repeat {
    bench.repeat(boot.batches - behind, delay_ms * ms)
    expect bench.play().is_exact(runs: 2, unplaced: 1)
    return
  }

  // If it's handed back it leaves a gap, unless it was its run's last.
  bench.hold_up(boot.batches - behind, delay_ms * ms)
  outcome = bench.play()
  expect outcome.is_exact(runs: 2)
    or outcome.is_exact(runs: 2, gaps: if behind > 1 { [1] } else { [] }, unplaced: 1)
}

test "a batch from before a restart gets its true times or none, and costs no other its own" (
  seed: u32,
  is_repeat: Bool,
) {
  expect_old_batch_does_no_harm(seed, is_repeat)
}

test "an old boot's batch does no harm if it ends just at zero, or the new run catches up with it" {
  expect_old_batch_does_no_harm(each(116_875, 147_431, 101_542, 143_719), is_repeat: false)
}

test "a repeat that ends just at zero doesn't lead the next boot into the old run" {
  expect_old_batch_does_no_harm(155_519, is_repeat: true)
}

test "a late batch that lands just ahead of the new boot's doesn't move its clock" {
  // Batch 20 comes when the new counter is 200 ms or 600 ms short of it.
  var bench = opened_with(60, roomy)
  bench.hold_up(20, each(6400, 6800) * ms)
  bench.restart(second)
  bench.send_promptly(200)
  outcome = bench.play()
  expect outcome.is_exact(runs: 2, gaps: [1], unplaced: 1) and outcome.qualities == [:locked]
}
