import ./counter { Counter, Rate, SampleRate, Wide, second }
import ./events { DeviceId }
import ./line { MaxDrift, billion }
import ./problem { Problem }
import ./settings { ValidSettings }

// What a device's data sheet says.
pub data Logger {
  // The counter wraps to 0 after 2^counter_bits ticks.
  counter_bits: u8,
  // This is the same as `samples_per_second` for a counter of samples.
  ticks_per_second: u32,
  samples_per_second: u32,
  // The number of values in each sample, such as 3 for a triaxial sensor.
  channels: u16,
  // How far the device's clock may be from its nominal rate. 100 suits an ordinary crystal.
  max_drift_ppm: u32,
}

pub type Channels = u16 where it >= 1

// What's known about a device before it sends anything. Its counter is one whose wraps are proved
// to be invisible.
pub data Profile {
  device: DeviceId,
  channels: Channels,
  counter: Counter,
  max_drift_ppb: MaxDrift,
  settings: ValidSettings,
} where counter.wraps_slowly()

pub spec fn Profile.describes(self, logger: Logger) -> Bool {
  @channels == logger.channels
    and @counter.modulus == 1 << logger.counter_bits
    and @counter.ticks_per_second == logger.ticks_per_second
    and @counter.samples_per_second == logger.samples_per_second
    and @max_drift_ppb == logger.max_drift_ppm * 1000
}

// A longer jump in the counter is never taken on trust.
pub fn Profile.max_jump_ns(self) -> Wide { 4 * i128(@settings.shortest_restart_ns) }

// Whether a run can have a gap of that many samples, whatever its counter does.
pub fn Profile.allows_gap(self, samples: Wide) -> Bool {
  claim result == not @is_long_loss(samples)

  if samples <= @counter.samples_in(@settings.longest_congestion_ns) { return true }
  if @max_drift_ppb == 0 { return true }

  hundredth = @counter.modulus * @counter.samples_per_second * (billion / 100)
  samples <= hundredth / (i128(@max_drift_ppb) * @counter.ticks_per_second)
}

// Whether that many samples take longer than congestion can last, and the drift over that time
// comes to more than a hundredth of a wrap.
pub spec fn Profile.is_long_loss(self, samples: Int) -> Bool {
  opaque
  rate = @counter.samples_per_second
  samples * second > @settings.longest_congestion_ns * rate
    and 100 * samples * @max_drift_ppb * @counter.ticks_per_second
      > @counter.modulus * rate * billion
}

// Whether a run may go on to the reading `to`, with samples missing after the `count` that began at
// `from`. It mayn't across a long loss, unless the counter follows on exactly.
pub spec fn Profile.may_skip(self, from: u64, count: Size, missing: Int, to: u64) -> Bool {
  opaque
  not @is_long_loss(missing) or @counter.nearest_distance(from, to, count) == count
}

pub fn Logger.profile(self, device: DeviceId, settings: ValidSettings) -> Profile fails Problem {
  claim if succeeds {
    result.describes(self) and result.device == device and result.settings == settings
  }

  if not 3 <= @counter_bits <= 64 { fail :bad_counter_bits }
  channels = Channels.of(@channels) else fail :bad_channels
  max_drift_ppb = MaxDrift.of(Int(@max_drift_ppm) * 1000) else fail :bad_drift

  ticks_per_second = Rate.of(@ticks_per_second) else fail :bad_rates
  samples_per_second = SampleRate.of(@samples_per_second) else fail :bad_rates

  // With fewer than two ticks to a sample, a reading could round to the wrong sample.
  if ticks_per_second != samples_per_second and ticks_per_second < 2 * samples_per_second {
    fail :bad_rates
  }

  // If ordinary delays came near a wrap's length, no counter could be told from a wrapped one.
  counter = Counter { modulus: i128(1) << @counter_bits, ticks_per_second, samples_per_second }
  if not counter.wraps_slowly() or counter.wrap_time() / 4 < settings.shortest_restart_ns {
    fail :wraps_too_fast
  }

  Profile { device, channels, counter, max_drift_ppb, settings }
}
