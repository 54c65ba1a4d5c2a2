// Loggers that restart.

import random
import ../../src/logger { Logger }
import ./bench { Bench, opened_with }
import ./loggers { ms, narrow, second, wide, wrap_ms }

pub fn restarted_at_1080(batches: Int, logger: Logger = narrow, uptime_ms: Int = 0) -> Bench {
  var bench = opened_with(batches, logger, uptime_ms)
  bench.restart(1080 * second - bench.now)
  bench
}

// How long the counter has run when the link goes down. That's mostly near a wrap, since a counter
// that begins from zero then looks like the old one.
pub fn draw_uptime_ms(logger: Logger, edit rng: random.Rng) -> Int {
  wrap = wrap_ms(logger)
  wrap + if rng.chance(0.8) { rng.between(-12_000, 12_000) } else { rng.below(wrap) }
}

// `landing_ms` is how far the new counter is behind where the old one would have been.
pub data Restart { bench: Bench, follows_on: Bool, landing_ms: Int }

pub fn draw_restart(edit rng: random.Rng) -> Restart {
  logger = if rng.chance(0.5) { wide } else { narrow }
  uptime_ms = draw_uptime_ms(logger, edit rng)
  downtime_ms = rng.between(300, if rng.chance(0.3) { 3000 } else { 200_000 })
  batches = rng.between(1, 200)
  var bench = opened_with(batches, logger, uptime_ms - batches * 100)
  bench.restart(downtime_ms * ms)

  wrap = wrap_ms(logger)
  Restart {
    bench,
    follows_on: uptime_ms == wrap,
    landing_ms: (uptime_ms + downtime_ms + wrap / 2) % wrap - wrap / 2,
  }
}
