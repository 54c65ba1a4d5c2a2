// A logger restarts between two spells of trouble on its link.

import random
import ../../src/logger { Logger }
import ../support/bench { Bench }
import ../support/loggers { ms, narrow, wide, wrap_ms }
import ../support/networks { Spell, queueing, suffer }
import ../support/outcome { Outcome }
import ../support/restarts { Restart, silence_drift_ms }

// Batches may be lost just after the restart, so any of the new boot's may follow on from the old
// one's last. NOTES.md says that a queue across a wrap can't be told from a restart.
data Trial { outcome: Outcome, restart: Restart, may_follow_on: Bool, queues_across_a_wrap: Bool }

fn restart_in_weather(logger: Logger, seed: Int) -> Trial {
  var rng = random.new(seed)
  before = Spell.all[rng.below(Spell.all.size)]
  after = Spell.all[rng.below(Spell.all.size)]
  var bench = Bench(logger, uptime_ms: rng.below(3_000_000))
  bench.send(300, _ => queueing(edit rng, ms))
  began = copy bench.sample
  suffer(edit bench, before, edit rng)
  ended = copy bench.sample
  downtime_ms = rng.between(1000, 100_000)
  bench.restart(downtime_ms * ms)
  suffer(edit bench, after, edit rng)
  bench.send(100, _ => queueing(edit rng, ms))

  wrap = wrap_ms(logger)
  Trial {
    outcome: bench.play(),
    restart: Restart { logger, stopped_ms: ended, downtime_ms },
    may_follow_on: ended % wrap % 128 == 0,
    queues_across_a_wrap: before == :queue and began / wrap != ended / wrap,
  }
}

fn expect_restart_is_found(logger: Logger, seed: Int) {
  outcome = restart_in_weather(logger, seed).outcome
  expect outcome.runs == 2 and not outcome.mixes_boots
}

test "a restart is found on 32 bits whatever the weather on either side" (seed: u32) {
  expect_restart_is_found(wide, seed)
}

fn expect_narrow_restart_is_found(seed: Int) {
  Trial { outcome, restart, may_follow_on, queues_across_a_wrap } = restart_in_weather(narrow, seed)
  if may_follow_on { return }

  // If the counter lands as close as drift could have brought it, its batches really are prompt.
  looks_prompt = restart.landing_ms() <= silence_drift_ms
  expect outcome.worst_locked_error < (if looks_prompt { silence_drift_ms + 20 } else { 20 }) * ms
  if restart.looks_like_a_gap() { return }

  expect not outcome.mixes_boots
  expect outcome.runs == 2 or (outcome.runs == 3 and queues_across_a_wrap)
}

test "a restart in any weather is found on 16 bits, unless it lands where it would have been" (
  seed: u32,
) {
  expect_narrow_restart_is_found(seed)
}

test "a clock that settled on shuffled batches isn't locked once one has come too early for it" {
  expect_narrow_restart_is_found(1_596_672_123)
}

test "a restarted counter that lands in the gap before a backlog doesn't fill it" {
  expect_restart_is_found(narrow, each(72_025, 127_758, 229_134, 2_711_423_876))
}

test "shuffled batches just after a restart aren't a second one" {
  expect_restart_is_found(wide, each(141, 4079, 376_334_086, 2_945_019_536))
}

test "a queue that drains just after a restart isn't taken for the old run's backlog" {
  expect_restart_is_found(narrow, 2964)
}
