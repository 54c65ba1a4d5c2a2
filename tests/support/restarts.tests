// Loggers that restart, and the restarts that arrivals can't show.

import random
import ../../src/logger { Logger }
import ./bench { Bench, opened_with }
import ./loggers { draw_logger, is_same_reading, ms, narrow, off_ms, second, wide, wrap_ms }

// A logger stops when its counter has run for `stopped_ms`, and begins from zero `downtime_ms`
// later.
pub data Restart { logger: Logger, stopped_ms: Int, downtime_ms: Int }

// Whether the old counter stopped just at zero. Nothing then tells the new boot from a backlog.
pub fn Restart.follows_on(self) -> Bool {
  is_same_reading(@logger, @stopped_ms * @logger.samples_per_second / 1000, 0)
}

// How far the new counter is from where the old one would have been.
pub fn Restart.landing_ms(self) -> Int { off_ms(@logger, @stopped_ms + @downtime_ms) }

// About how far a clock may drift in the longest silence that's drawn around a restart.
pub const silence_drift_ms = 70

// README.md's "about a second" is the hold, the shortest restart and that drift.
pub fn Restart.looks_like_a_gap(self) -> Bool { @landing_ms() <= 1000 + 250 + silence_drift_ms }

// Whether it's neither of README.md's two exceptions.
pub fn Restart.can_be_found(self) -> Bool { not @follows_on() and not @looks_like_a_gap() }

pub fn restarted_at_1080(batches: Int, logger: Logger = narrow, uptime_ms: Int = 0) -> Bench {
  var bench = opened_with(batches, logger, uptime_ms)
  bench.restart(1080 * second - bench.now)
  bench
}

// How long the counter has run when the link goes down. That's mostly near a wrap, since a counter
// that begins from zero then looks like the old one.
pub fn draw_uptime_ms(logger: Logger, edit rng: random.Rng) -> Int {
  wrap = wrap_ms(logger)
  wrap + if rng.chance(0.8) { rng.between(-12_000, 12_000) } else { rng.below(wrap) }
}

// The bench has sent the old boot's batches promptly, and has restarted.
pub fn draw_restart(edit rng: random.Rng) -> (Bench, Restart) {
  logger = if rng.chance(0.5) { wide } else { narrow }
  stopped_ms = draw_uptime_ms(logger, edit rng)
  downtime_ms = rng.between(300, if rng.chance(0.3) { 3000 } else { 200_000 })
  batches = rng.between(1, 200)
  var bench = opened_with(batches, logger, stopped_ms - batches * 100)
  bench.restart(downtime_ms * ms)
  (bench, Restart { logger, stopped_ms, downtime_ms })
}

// `stopped_ms` is how long the counter had run at the last batch. That's often near a wrap, where
// the last batches look like a new boot's.
pub data Boot { bench: Bench, logger: Logger, batches: Int, stopped_ms: Int }

pub fn draw_boot(edit rng: random.Rng) -> Boot {
  logger = draw_logger(edit rng)
  batches = rng.between(100, 700)
  stopped_ms = match rng.below(4) {
    0 => batches * 100
    1 => batches * 100 + rng.below(5_000_000)
    else => 4 * wrap_ms(logger) + rng.between(-8000, 4000)
  }

  Boot {
    bench: opened_with(batches, logger, stopped_ms - batches * 100),
    logger,
    batches,
    stopped_ms,
  }
}

pub fn Boot.restart_after(self, downtime_ms: Int) -> Restart {
  Restart { logger: @logger, stopped_ms: @stopped_ms, downtime_ms }
}
