// What the collector pushes, and what it gets back. Every time is in nanoseconds on the collector's
// clock.

// The collector's own number for a device.
pub type DeviceId = u32

// Batches are numbered from 0 in the order that they're pushed, across all devices.
pub type BatchId = Size

// The latest arrival that can be pushed, which is in 2116 if the collector counts from 1970.
export const max_time = 1 << 62

pub type Arrival = Int where 0 <= it <= max_time

// The least time that a device's batches take to reach the collector, which may be up to a minute.
pub type LinkDelay = Int where 0 <= it <= 60_000_000_000

// Samples that a device sent together.
pub data Batch {
  device: DeviceId,
  // The device's counter at the first sample.
  counter: u64,
  arrival_ns: Arrival,
  // One value for each channel of the first sample, then of the second, and so on.
  values: List<i32>,
}

// How far a batch's times can be trusted.
pub type Quality =
  // The clock has settled, and a batch from about the same time arrived promptly.
  | locked
  // The clock had too little to go on, so the times may be late by the network's delay.
  | settling
  // No batch from about this time arrived promptly, so the clock was carried over from others. That
  // may have been across a restart that looked like a reconnection, or an unknown number of wraps.
  // Or other batches from about this time contradicted the clock. Or the batch was late, and no
  // later one has shown that the device didn't pause.
  | holdover
  // The times were stretched or squeezed to get from an earlier fit to a better one, or from one
  // link delay to another.
  | adjusted

// A batch with a time for each of its samples.
pub data Samples { id: BatchId, batch: Batch, run: Size, quality: Quality, times_ns: List<Int> }

// Comes before the first samples of a run. Each device's runs are numbered from 1.
pub data NewRun { device: DeviceId, run: Size }

// Samples that the device took, and that aren't on the timeline.
pub data Gap {
  device: DeviceId,
  run: Size,
  missing_samples: Size,
  // The time of the last sample before the gap.
  after_ns: Int,
  // The time of the first sample after it.
  before_ns: Int,
}

pub type Reason =
  // It repeats samples, or it came after later ones were released.
  | overlaps
  // Its counter belongs to no run.
  | stray
  // Its samples don't fit between the last released time and its own arrival.
  | no_room

// A batch that's handed back without times.
pub data Unplaced { id: BatchId, batch: Batch, reason: Reason }

// What became of a batch that was given times, and wasn't locked. Its stretch is all of its run's
// batches between two locked ones, or before the first, or after the last.
pub type Outcome =
  // The stretch is spaced evenly between the locked samples on each side of it.
  | bridged
  // The stretch opens its run, and is dated back from the first locked sample at the clock's rate.
  | extended
  // It's dated in one of those ways, but a gap cuts it off from each locked side, so a wrap may be
  // miscounted.
  | guessed
  // The stretch's two sides disagree, as after a pause.
  | stepped
  // The run ended with no locked batch after it.
  | run_ended
  // It waited for `revise_within_ns`, with no locked batch after it.
  | expired

// The times of a batch's first and last samples. The rest lie evenly between.
pub data Times { first_ns: Int, last_ns: Int }

// Follows each batch that was given times and wasn't locked, if `revise_within_ns` is positive.
pub data Revision {
  device: DeviceId,
  run: Size,
  id: BatchId,
  outcome: Outcome,
  // There are new times if it's bridged, extended or guessed.
  times: Times?,
}

pub type Event =
  | new_run(NewRun)
  | samples(Samples)
  | gap(Gap)
  | unplaced(Unplaced)
  | revision(Revision)
