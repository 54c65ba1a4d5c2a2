import ./support/bench { Bench }
import ./support/loggers { narrow, second, wide }

test "a restart begins a new run with a clock of its own" {
  var bench = Bench(each(narrow, wide))
  bench.send_promptly(100)
  bench.restart(each(1, 8, 40, 3600) * second)
  bench.send_promptly(200)
  expect bench.play().is_exact(runs: 2)
}

test "a restart is found if the first batches after it are lost or kept back" {
  var bench = Bench(each(narrow, wide))
  bench.send_promptly(100)
  bench.restart(5 * second)
  bench.lose(each(0, 30))
  bench.send_backlog(each(0, 100))
  bench.send_promptly(200)
  expect bench.play().is_exact(runs: 2)
}

test "a counter that restarts at some other value is a restart too" {
  var bench = Bench(wide)
  bench.send_promptly(100)
  bench.restart(5 * second, sample: each(15_000, 3_000_000))
  bench.send_promptly(200)
  expect bench.play().is_exact(runs: 2)
}

test "each boot of a boot loop is a run, though it passes where the last one stopped" {
  var bench = Bench(each(narrow, wide), uptime_ms: 0)
  for batches in [30, 32, 36, 100] {
    bench.send_promptly(batches)
    bench.restart(second)
  }

  expect bench.play().is_exact(runs: 4)
}

test "a batch from before a restart that arrives after it stays in the old run" {
  var bench = Bench(each(narrow, wide))
  bench.send_promptly(100)
  bench.send(1, _ => 3 * second)
  bench.restart(second)
  bench.send_promptly(200)
  expect bench.play().is_exact(runs: 2)
}

test "a restart after a single batch still gives two runs" {
  var bench = Bench(each(narrow, wide))
  bench.send_promptly(1)
  bench.restart(2 * second)
  bench.send_promptly(1)
  outcome = bench.play()
  expect outcome.runs == 2 and outcome.qualities == [:settling]
}
