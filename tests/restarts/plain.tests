// A logger restarts, on a link that's mostly keeping up.

import ../support/bench { Bench, opened_with }
import ../support/log { batches_in, handed_back_in, openers_in }
import ../support/loggers { microsecond, ms, narrow, roomy, second, wide }
import ../support/outcome { sum_up }

test "a restart begins a new run with a clock of its own" {
  var bench = Bench(each(narrow, wide))
  bench.send_promptly(100)
  bench.restart(each(1, 8, 40, 3600) * second)
  bench.send_promptly(200)
  expect bench.play().is_exact(runs: 2)
}

test "a restart is found if the first batches after it are lost or kept back" {
  var bench = Bench(each(narrow, wide))
  bench.send_promptly(100)
  bench.restart(5 * second)
  bench.lose(each(0, 30))
  bench.send_backlog(each(0, 100))
  bench.send_promptly(200)
  expect bench.play().is_exact(runs: 2)
}

test "a counter that restarts at a value other than zero begins a new run" {
  var bench = Bench(wide)
  bench.send_promptly(100)
  bench.restart(5 * second, sample: each(15_000, 3_000_000))
  bench.send_promptly(200)
  expect bench.play().is_exact(runs: 2)
}

test "each boot of a boot loop is a run, though it passes where the last one stopped" {
  var bench = Bench(each(narrow, wide), uptime_ms: 0)
  for batches in [30, 32, 36, 100] {
    bench.send_promptly(batches)
    bench.restart(second)
  }

  expect bench.play().is_exact(runs: 4)
}

test "a restart after a single batch still gives two runs" {
  var bench = Bench(each(narrow, wide))
  bench.send_promptly(1)
  bench.restart(2 * second)
  bench.send_promptly(1)
  outcome = bench.play()
  expect outcome.runs == 2 and outcome.qualities == [:settling]
}

test "a restart just after a wrap isn't taken for a repeat" {
  var bench = opened_with(660)
  bench.restart(3 * second)
  bench.send_promptly(each(1, 600))
  outcome = bench.play()
  expect outcome.is_exact(runs: 2) and outcome.beginnings == [1000 * second, 1069 * second]
}

// A lone batch may be handed back as a repeat, but the next two tests' first batches mustn't be.
test "a boot's first batch begins its run if the logger seldom sends" {
  (size, skipped) = each((30_000, 0), (100, 60_000))
  var bench = Bench.exact(roomy, batch_size: size)
  for _ in 0..2 {
    for _ in 0..5 {
      bench.send_promptly(1)
      bench.lose_samples(skipped)
    }

    bench.restart(5 * second)
  }

  outcome = bench.play()
  expect outcome.runs == 2 and outcome.unplaced == 0 and outcome.worst_error < 10_000
}

test "a boot's first batch begins its run if a loss follows it" {
  var bench = opened_with(600, roomy)
  bench.restart(3 * second)
  bench.send_promptly(1)
  bench.lose(30)
  bench.send_promptly(200)
  expect bench.play().is_exact(runs: 2, gaps: [30])
}

test "a boot's first batch is handed back if nothing follows it for 20 s" {
  var bench = opened_with(600, roomy)
  bench.restart(3 * second)
  bench.send_promptly(1)
  bench.lose_samples(20_000)
  bench.send_promptly(600)
  log = bench.record(until: 1160 * second)
  expect handed_back_in(log) == [(600, :stray)] and batches_in(log).size == 1200
  outcome = sum_up(bench, log)
  expect outcome.is_exact(runs: 2, unplaced: 1) and outcome.qualities == [:locked]
  expect outcome.beginnings == [1000 * second, 1083_100 * ms]
}

test "a longer hold finds the restart of a logger with long batches, whose counter goes back" {
  var bench = Bench.exact(roomy, batch_size: 5000)
  bench.settings.max_hold_ns = 30 * second
  bench.send_promptly(120)
  bench.restart(5 * second, sample: 300_000)
  bench.send_promptly(240)
  log = bench.record(until: 2850 * second)
  expect openers_in(log) == [0, 120] and batches_in(log).size == 360
  outcome = sum_up(bench, log)
  expect outcome.is_exact(runs: 2) and outcome.qualities == [:locked]
}

test "a longer hold finds a restart between bursts" {
  var bench = opened_with(4500)
  bench.settings.max_hold_ns = 30 * second
  bench.restart(20 * second)
  bench.send_promptly(3000)
  bench.gather(pace: microsecond, _ => 300)
  log = bench.record(until: 1810 * second)
  expect openers_in(log) == [0, 4500] and batches_in(log).size == 7500
  expect sum_up(bench, log).is_exact(runs: 2, tolerance: ms)
}
