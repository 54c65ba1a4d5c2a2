// A batch is delayed or repeated, and comes when its logger has restarted or fallen silent.

import random
import ../src/logger { Logger }
import ./support/bench { Bench, opened_with }
import ./support/loggers { draw_logger, ms, off_ms, roomy, second, wrap_ms }
import ./support/restarts { Restart }

test "a batch that's delayed past a restart doesn't open the next run" {
  var bench = opened_with(600)
  bench.restart(3 * second)
  bench.send_promptly(600)
  bench.hold_up(595, 5 * second)
  outcome = bench.play()
  expect outcome.is_exact(runs: 2, gaps: [1], unplaced: 1) and outcome.qualities == [:locked]
  expect outcome.beginnings == [1000 * second, 1063 * second]
}

test "a repeat that comes before a restart is handed back" {
  var bench = opened_with(660)
  bench.repeat(659, 3 * second)
  bench.restart(20 * second)
  bench.send_promptly(600)
  outcome = bench.play()
  expect outcome.is_exact(runs: 2, unplaced: 1)
  expect outcome.beginnings == [1000 * second, 1086 * second]
}

test "so is one that comes before a loss" {
  var bench = opened_with(660)
  bench.repeat(659, 3 * second)
  bench.lose(200)
  bench.send_promptly(600)
  expect bench.play().is_exact(runs: 1, gaps: [200], unplaced: 1)
}

test "a restart just after a wrap isn't taken for a repeat" {
  var bench = opened_with(660)
  bench.restart(3 * second)
  bench.send_promptly(each(1, 600))
  outcome = bench.play()
  expect outcome.is_exact(runs: 2) and outcome.beginnings == [1000 * second, 1069 * second]
}

// `stopped_ms` is how long the counter had run at the last batch. That's often near a wrap, where
// the last batches look like a new boot's.
data Boot { bench: Bench, logger: Logger, batches: Int, stopped_ms: Int }

fn draw_boot(edit rng: random.Rng) -> Boot {
  logger = draw_logger(edit rng)
  batches = rng.between(100, 700)
  stopped_ms = match rng.below(4) {
    0 => batches * 100
    1 => batches * 100 + rng.below(5_000_000)
    else => 4 * wrap_ms(logger) + rng.between(-8000, 4000)
  }

  Boot {
    bench: opened_with(batches, logger, stopped_ms - batches * 100),
    logger,
    batches,
    stopped_ms,
  }
}

fn Boot.restart_after(self, downtime_ms: Int) -> Restart {
  Restart { logger: @logger, stopped_ms: @stopped_ms, downtime_ms }
}

fn expect_latecomer_does_no_harm(seed: Int, is_repeat: Bool) {
  var rng = random.new(seed)
  boot = draw_boot(edit rng)
  downtime_ms = rng.between(300, 6000)
  behind = rng.between(1, 10)
  delay_ms = rng.below(min(15_000, wrap_ms(boot.logger) / 2))
  if not boot.restart_after(downtime_ms).can_be_found() { return }

  // A batch that comes just when the new boot's counter has got to it could be from either.
  if off_ms(boot.logger, boot.stopped_ms + downtime_ms - delay_ms) <= 400 { return }

  var bench = boot.bench
  bench.restart(downtime_ms * ms)
  bench.send_promptly(250)
  if is_repeat {
    bench.repeat(boot.batches - behind, delay_ms * ms)
    expect bench.play().is_exact(runs: 2, unplaced: 1)
    return
  }

  // If it's handed back it leaves a gap, unless it was its run's last.
  bench.hold_up(boot.batches - behind, delay_ms * ms)
  outcome = bench.play()
  expect outcome.is_exact(runs: 2)
    or outcome.is_exact(runs: 2, gaps: if behind > 1 { [1] } else { [] }, unplaced: 1)
}

test "a batch from before a restart gets its true times or none, and costs no other its own" (
  seed: u32,
  is_repeat: Bool,
) {
  expect_latecomer_does_no_harm(seed, is_repeat)
}

test "nor does one that ends just at zero, or that the new run catches up with" {
  expect_latecomer_does_no_harm(each(116_875, 147_431, 101_542, 143_719), is_repeat: false)
}

// The repeat is of any batch from the last wrap, and comes within ten minutes of the last.
fn expect_repeat_is_handed_back(seed: Int) {
  var rng = random.new(seed)
  boot = draw_boot(edit rng)
  span_ms = wrap_ms(boot.logger) - 1500
  behind = rng.between(1, if rng.chance(0.5) { 10 } else { min(boot.batches, span_ms / 200) })
  wait_ms = rng.below(min(if rng.chance(0.5) { 5000 } else { 600_000 }, span_ms - behind * 100))
  var bench = copy boot.bench
  bench.repeat(boot.batches - behind, ((behind - 1) * 100 + wait_ms) * ms)

  lost = wait_ms / 100 + rng.between(3, 200)
  match rng.below(3) {
    0 => expect bench.play().is_exact(runs: 1, unplaced: 1)
    1 => {
      bench.lose(lost)
      bench.send_promptly(150)
      expect bench.play().is_exact(runs: 1, gaps: [lost], unplaced: 1)
    }
    else => {
      if not boot.restart_after(lost * 100).can_be_found() { return }
      bench.restart(lost * 100 * ms)
      bench.send_promptly(150)
      expect bench.play().is_exact(runs: 2, unplaced: 1)
    }
  }
}

test "a lone repeat never begins a run, whatever follows it" (seed: u32) {
  expect_repeat_is_handed_back(seed)
}

test "nor if the next boot's batches come up to it, or agree with its clock, by chance" {
  expect_repeat_is_handed_back(each(102_032, 108_723, 105_168))
}

test "a repeat that ends just at zero doesn't lead the next boot into the old run" {
  expect_latecomer_does_no_harm(155_519, is_repeat: true)
}

test "a repeat of the last batch doesn't carry off a backlog that comes seconds after it" {
  var bench = opened_with(660)
  bench.repeat(659, 3 * second)
  bench.drain(600, from: each(1072, 1077) * second, pace: each(30, 80) * ms)
  expect bench.play().is_exact(runs: 1, unplaced: 1)
}

test "a late batch that lands just ahead of the new boot's doesn't move its clock" {
  // Batch 20 comes when the new counter is 200 ms or 600 ms short of it.
  var bench = opened_with(60, roomy)
  bench.hold_up(20, each(6400, 6800) * ms)
  bench.restart(second)
  bench.send_promptly(200)
  outcome = bench.play()
  expect outcome.is_exact(runs: 2, gaps: [1], unplaced: 1) and outcome.qualities == [:locked]
}

// These are what a hasty cure would break.
test "a boot's first batch begins its run if the logger seldom sends" {
  (size, skipped) = each((30_000, 0), (100, 60_000))
  var bench = Bench.exact(roomy, batch_size: size)
  for _ in 0..2 {
    for _ in 0..5 {
      bench.send_promptly(1)
      bench.lose_samples(skipped)
    }

    bench.restart(5 * second)
  }

  outcome = bench.play()
  expect outcome.runs == 2 and outcome.unplaced == 0 and outcome.worst_error < 10_000
}

test "and so it does if a loss follows it" {
  var bench = opened_with(600, roomy)
  bench.restart(3 * second)
  bench.send_promptly(1)
  bench.lose(30)
  bench.send_promptly(200)
  expect bench.play().is_exact(runs: 2, gaps: [30])
}
