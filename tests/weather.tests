// Long runs on a network with random delays.

import random
import ../src/logger { Logger }
import ./support/bench { Bench }
import ./support/loggers { microsecond, ms, narrow, second, wide, wrap_ms }
import ./support/outcome { Outcome }
import ./support/restarts { Restart, silence_drift_ms }

// Delays on a quiet network have a floor, which is left out here, and a long tail.
fn queueing(edit rng: random.Rng, mean: Int) -> Int {
  (-(1.0 - rng.float()).ln() * F64(mean)).to_int() else panic("a delay is finite")
}

test "locked times are far better than arrivals" (seed: u32, is_wide: Bool) {
  var rng = random.new(seed), bench = Bench(if is_wide { wide } else { narrow })
  bench.send(1500, _ => queueing(edit rng, ms))
  outcome = bench.play()
  expect outcome.runs == 1 and outcome.gaps.is_empty() and outcome.unplaced == 0
  expect outcome.worst_error < 1000 * microsecond
}

test "the fit follows a crystal that cools through the night" (seed: u32) {
  var rng = random.new(seed), bench = Bench(narrow)
  for _ in 0..10 {
    bench.send(469, _ => queueing(edit rng, 200 * microsecond))
    bench.period_ns += 1  // That's 1 ppm a minute.
  }

  outcome = bench.play()
  expect outcome.runs == 1 and outcome.worst_error < 300 * microsecond
}

test "two early anchors that are close together don't tilt the clock" {
  var rng = random.new(4_236_077_675), bench = Bench(narrow)
  bench.send(50, _ => queueing(edit rng, 200 * microsecond))
  expect bench.play().worst_error < 300 * microsecond
}

type Spell = calm | lossy | shuffled | outage | backlog | overflow | queue

fn suffer(edit bench: Bench, spell: Spell, edit rng: random.Rng) {
  length = rng.between(1, 200)
  match spell {
    :calm => bench.send(length, _ => queueing(edit rng, ms))
    :lossy =>
      bench.send(length, _ => if rng.chance(0.4) { none } else { queueing(edit rng, 20 * ms) })
    :shuffled => bench.send(length, _ => rng.below(800 * ms))
    :outage => bench.lose(length * 5)
    :backlog => bench.send_backlog(length)
    :overflow => {
      bench.lose(length * 5)
      bench.send_backlog(length)
    }
    :queue => {
      bench.send(length, i => if rng.chance(0.1) { none } else { min(i * 50 * ms, 2 * second) })
      bench.send(20, i => (19 - i) * 100 * ms)
    }
  }
}

type Spells = List<Spell> where it.size <= 6

fn expect_one_run(seed: Int, is_wide: Bool, spells: [Spell]) {
  var rng = random.new(seed)
  var bench = Bench(if is_wide { wide } else { narrow }, uptime_ms: 4_294_967 - rng.below(200_000))
  bench.send(300, _ => queueing(edit rng, 200 * microsecond))
  for spell in spells { suffer(edit bench, spell, edit rng) }
  bench.send(50, _ => queueing(edit rng, 200 * microsecond))
  outcome = bench.play()
  expect outcome.runs == 1 and outcome.unplaced == 0

  // If every batch after an outage is a few milliseconds late, nothing can tell that from drift. So
  // the bound is a lossy spell's mean delay. Under one run in 1000 passes 5 ms.
  expect outcome.worst_locked_error < 20 * ms
  expect outcome.worst_error < 100 * ms
}

test "no run of bad weather is taken for a restart" (seed: u32, is_wide: Bool, spells: Spells) {
  expect_one_run(seed, is_wide, spells)
}

test "shuffled batches between an outage and a backlog all get their places" {
  expect_one_run(7, false, [Spell.overflow, :outage, :shuffled, :backlog])
}

// Batches may be lost just after the restart, so any of the new boot's may follow on from the old
// one's last. NOTES.md says that a queue across a wrap can't be told from a restart.
data Trial { outcome: Outcome, restart: Restart, may_follow_on: Bool, queues_across_a_wrap: Bool }

fn restart_in_weather(logger: Logger, seed: Int) -> Trial {
  var rng = random.new(seed)
  before = Spell.all[rng.below(Spell.all.size)]
  after = Spell.all[rng.below(Spell.all.size)]
  var bench = Bench(logger, uptime_ms: rng.below(3_000_000))
  bench.send(300, _ => queueing(edit rng, ms))
  began = copy bench.sample
  suffer(edit bench, before, edit rng)
  ended = copy bench.sample
  downtime_ms = rng.between(1000, 100_000)
  bench.restart(downtime_ms * ms)
  suffer(edit bench, after, edit rng)
  bench.send(100, _ => queueing(edit rng, ms))

  wrap = wrap_ms(logger)
  Trial {
    outcome: bench.play(),
    restart: Restart { logger, stopped_ms: ended, downtime_ms },
    may_follow_on: ended % wrap % 128 == 0,
    queues_across_a_wrap: before == :queue and began / wrap != ended / wrap,
  }
}

fn expect_restart_is_found(logger: Logger, seed: Int) {
  outcome = restart_in_weather(logger, seed).outcome
  expect outcome.runs == 2 and not outcome.mixes_boots
}

test "a restart is found whatever the weather on either side" (seed: u32) {
  expect_restart_is_found(wide, seed)
}

fn expect_narrow_restart_is_found(seed: Int) {
  Trial { outcome, restart, may_follow_on, queues_across_a_wrap } = restart_in_weather(narrow, seed)
  if may_follow_on { return }

  // If the counter lands as close as drift could have brought it, its batches really are prompt.
  looks_prompt = restart.landing_ms() <= silence_drift_ms
  expect outcome.worst_locked_error < (if looks_prompt { silence_drift_ms + 20 } else { 20 }) * ms
  if restart.looks_like_a_gap() { return }

  expect not outcome.mixes_boots
  expect outcome.runs == 2 or (outcome.runs == 3 and queues_across_a_wrap)
}

test "and so it is on the narrow counter, unless that lands where it would have been" (seed: u32) {
  expect_narrow_restart_is_found(seed)
}

test "a clock that settled on shuffled batches isn't locked once one has come too early for it" {
  expect_narrow_restart_is_found(1_596_672_123)
}

test "a restarted counter that lands in the gap before a backlog doesn't fill it" {
  expect_restart_is_found(narrow, each(72_025, 127_758, 229_134, 2_711_423_876))
}

test "shuffled batches just after a restart aren't a second one" {
  expect_restart_is_found(wide, each(141, 4079, 376_334_086, 2_945_019_536))
}

test "a queue that drains just after a restart isn't taken for the old run's backlog" {
  expect_restart_is_found(narrow, 2964)
}
