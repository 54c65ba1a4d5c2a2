// Long runs through one kind of trouble after another. The logger never restarts.

import random
import ./support/bench { Bench }
import ./support/loggers { microsecond, ms, narrow, wide }
import ./support/networks { Spell, queueing, suffer }

type Spells = List<Spell> where it.size <= 6

fn expect_one_run(seed: Int, is_wide: Bool, spells: [Spell]) {
  var rng = random.new(seed)
  var bench = Bench(if is_wide { wide } else { narrow }, uptime_ms: 4_294_967 - rng.below(200_000))
  bench.send(300, _ => queueing(edit rng, 200 * microsecond))
  for spell in spells { suffer(edit bench, spell, edit rng) }
  bench.send(50, _ => queueing(edit rng, 200 * microsecond))
  outcome = bench.play()
  expect outcome.runs == 1 and outcome.unplaced == 0

  // If every batch after an outage is a few milliseconds late, nothing can tell that from drift. So
  // the bound is a lossy spell's mean delay. Under one run in 1000 passes 5 ms.
  expect outcome.worst_locked_error < 20 * ms
  expect outcome.worst_error < 100 * ms
}

test "no run of bad weather is taken for a restart" (seed: u32, is_wide: Bool, spells: Spells) {
  expect_one_run(seed, is_wide, spells)
}

test "shuffled batches between an outage and a backlog all get their places" {
  expect_one_run(7, false, [Spell.overflow, :outage, :shuffled, :backlog])
}
