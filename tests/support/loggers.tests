// The kinds of logger that the tests use, and how their counters wrap.

import random
import ../../src/logger { Logger }

pub const microsecond = 1000
pub const ms = 1_000_000
pub const second = 1000 * ms

// Both take a sample each millisecond. The first wraps in 66 s, and the second in 72 minutes.
pub const narrow = Logger {
  counter_bits: 16,
  ticks_per_second: 1000,
  samples_per_second: 1000,
  channels: 1,
  max_drift_ppm: 100,
}

pub const wide = Logger { ..narrow, counter_bits: 32, ticks_per_second: 1_000_000 }

// This one wraps in 20 s, which an ordinary backlog outlasts.
pub const quick = Logger { ..narrow, ticks_per_second: 3200, samples_per_second: 3200 }

// It counts its samples in 32 bits, so it takes 49 days to wrap.
pub const roomy = Logger { ..narrow, counter_bits: 32 }

pub fn draw_logger(edit rng: random.Rng) -> Logger { [narrow, quick, wide, roomy][rng.below(4)] }

pub fn wrap_ms(logger: Logger) -> Int {
  (1 << logger.counter_bits) * 1000 / logger.ticks_per_second
}

// How far a time is from a whole number of wraps.
pub fn off_ms(logger: Logger, time_ms: Int) -> Int {
  wrap = wrap_ms(logger)
  ((time_ms + wrap / 2) % wrap - wrap / 2).abs()
}

// Whether two samples have the same counter, to the nearest sample.
pub fn is_same_reading(logger: Logger, sample: Int, other: Int) -> Bool {
  tick = logger.ticks_per_second / logger.samples_per_second
  off = ((sample - other) * tick).floor_mod(1 << logger.counter_bits)
  2 * min(off, (1 << logger.counter_bits) - off) <= tick
}
