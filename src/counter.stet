// Turns readings of a counter that wraps into distances in samples.

part proofs/counter

pub const second = 1_000_000_000

pub type Rate = Int where 1 <= it <= u32.max_value()

// Each sample needs a nanosecond of its own, even on a clock that runs fast.
pub type SampleRate = Rate where it <= 500_000_000
pub type Ticks = i128 where 0 <= it <= 1 << 64
pub type Modulus = Ticks where it >= 1

// A number of samples, or of nanoseconds by a device's own clock. A 64-bit counter can jump by more
// of either than an Int holds.
pub type Wide = i128

// No device takes this many samples in all the time that the collector's clock can show, so only
// garbage takes a run this far from its first sample. The other ranges follow from this one.
pub const max_index: Wide = 1 << 62

// The number of a sample in its run.
pub type Index = Wide where -max_index <= it <= max_index

// A number of samples that may be a few wraps beyond any index, and how long they may take.
pub type Distance = Wide where -(1 << 66) <= it <= 1 << 66
pub type Span = Wide where -(1 << 96) <= it <= 1 << 96

// A sample needn't be a whole number of ticks, as with 3200 samples a second and a counter of
// microseconds. So a distance is rounded to the nearest sample.
pub data Counter { modulus: Modulus, ticks_per_second: Rate, samples_per_second: SampleRate }
  where samples_per_second <= ticks_per_second

// How long that many samples take, by the device's own clock.
pub fn Counter.duration(self, samples: Distance) -> Span {
  claim result.abs() <= samples.abs() * second

  (samples * second).floor_div(@samples_per_second)
}

// The whole samples in a time, which is the inverse of `duration`.
pub fn Counter.samples_in(self, duration: Span) -> Wide {
  (duration * @samples_per_second).floor_div(second)
}

// How long the counter takes to get from zero to a reading.
pub fn Counter.time_to_reach(self, reading: Ticks) -> Span {
  claim 0 <= result <= reading * second

  reading * second / @ticks_per_second
}

// How long the counter has run since it last read zero. Any bits above its width are ignored.
pub fn Counter.uptime(self, reading: u64) -> Span { @time_to_reach(reading % @modulus) }

pub fn Counter.wrap_time(self) -> Span { @time_to_reach(@modulus) }

// Whether a wrap is long enough that rounding to a sample can't be mistaken for one.
pub fn Counter.wraps_slowly(self) -> Bool {
  @modulus >= 8 and @modulus * @samples_per_second >= 4 * @ticks_per_second
}

// Whether a counter of samples goes from one reading to the other in that many samples, give or
// take whole wraps. This says nothing of a counter that has several ticks to a sample.
pub spec fn Counter.leads(self, from: Int, samples: Int, to: Int) -> Bool {
  opaque
  @ticks_per_second != @samples_per_second or (from + samples - to) % @modulus == 0
}

// The samples from one reading to another, with as many wraps as bring that nearest to `expected`.
pub fn Counter.nearest_distance(self, from: u64, to: u64, expected: Size) -> Distance {
  claim (result - expected).abs() <= @modulus + 1 and @leads(from, result, to)

  @distance_within(from, to, expected, @modulus / 2)
}

// The samples from one reading to another, with as many wraps as fit in `limit` samples.
pub fn Counter.longest_distance(self, from: u64, to: u64, limit: Distance) -> Wide {
  require @wraps_slowly()
  claim (result - limit).abs() <= @modulus + 1 and @leads(from, result, to)

  @distance_within(from, to, limit, @rounding_slack(limit))
}

// How many ticks a reading can be past the whole ticks in that many samples, and still round to it.
fn Counter.rounding_slack(self, samples: Distance) -> Ticks {
  claim result * @samples_per_second <= @ticks_per_second + @samples_per_second

  spare = (samples * @ticks_per_second).floor_mod(@samples_per_second)
  (2 * spare + @ticks_per_second - 1) / (2 * @samples_per_second)
}

// Counts as many wraps as fit in `samples` and `slack` ticks more.
fn Counter.distance_within(self, from: u64, to: u64, samples: Distance, slack: Ticks) -> Wide {
  require slack <= @modulus
  claim (result - samples).abs() <= @modulus + 1 and @leads(from, result, to)

  max_ticks = (samples * @ticks_per_second).floor_div(@samples_per_second) + slack
  ticks = max_ticks - (max_ticks - (i128(to) - from)).floor_mod(@modulus)
  proof stays_near(self, samples, max_ticks - slack, ticks)
  proof counts_samples(self, from, to, max_ticks)
  (2 * ticks * @samples_per_second + @ticks_per_second).floor_div(2 * @ticks_per_second)
}

// Whether a counter has gone from one reading to another in `ticks`, which is `samples` to the
// nearest sample. It may have wrapped on the way, any number of times.
pub spec fn Counter.has_advanced(self, from: u64, to: u64, ticks: u64, samples: Size) -> Bool {
  to == (from + ticks) % @modulus
    and 2 * (ticks * @samples_per_second - samples * @ticks_per_second).abs() < @ticks_per_second
}

// Whenever a counter has really advanced by what was expected, that's the distance that's found.
pub proof fn wraps_are_invisible(counter: Counter, from: u64, to: u64, ticks: u64, samples: Size) {
  require counter.wraps_slowly()
  require counter.has_advanced(from, to, ticks, samples)

  claim counter.nearest_distance(from, to, samples) == samples

  spec modulus = counter.modulus
  spec expected = (samples * counter.ticks_per_second).floor_div(counter.samples_per_second)
  unwraps(from, ticks, expected + modulus / 2, modulus)
  rounds(ticks, samples, counter.ticks_per_second, counter.samples_per_second)
}

// Whenever a counter has really advanced by a number of samples, that's the longest distance for
// any limit from there up to the next wrap.
pub proof fn no_wrap_is_dropped(
  counter: Counter,
  from: u64,
  to: u64,
  ticks: u64,
  samples: Size,
  limit: Size,
) {
  require counter.wraps_slowly()
  require counter.has_advanced(from, to, ticks, samples)
  require samples <= limit
  require (limit + 1 - samples) * counter.ticks_per_second
    <= counter.modulus * counter.samples_per_second

  claim counter.longest_distance(from, to, limit) == samples

  spec whole = (limit * counter.ticks_per_second).floor_div(counter.samples_per_second)
  unwraps(from, ticks, whole + counter.rounding_slack(limit), counter.modulus)
  rounds(ticks, samples, counter.ticks_per_second, counter.samples_per_second)
}
