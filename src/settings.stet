import ./counter { second }

const millisecond = 1_000_000

// How a restorer trades delay for certainty. Every setting but the last has to be positive.
pub data Settings {
  // How long a batch is held when its clock has settled. One that's overtaken by less than this
  // still gets its place.
  hold_ns: Int = second,
  // How long a batch is held at most, while its clock settles or a restart is in doubt. It can't be
  // less than `hold_ns`, and should cover several batches.
  max_hold_ns: Int = 10 * second,
  // How much later than the least delay a batch can be, and still count as prompt.
  jitter_ns: Int = 2 * millisecond,
  // No device restarts faster than this, so a smaller change in delay is always the network's. A
  // batch that's later than this may follow a pause.
  shortest_restart_ns: Int = 250 * millisecond,
  // How long arrivals have to agree with a new fit before it has settled.
  settle_ns: Int = 4 * second,
  // How far back a fit looks. Make it shorter if the devices' temperature changes quickly.
  window_ns: Int = 120 * second,
  // A steady extra delay that lasts this long is no longer taken for congestion, and the clock is
  // fitted afresh. A loss has to last longer than this to end a run.
  longest_congestion_ns: Int = 600 * second,
  // How long a batch that isn't locked may wait for its revision, after it's released. It can't be
  // negative, and 0 turns revisions off.
  revise_within_ns: Int = 0,
}

pub type ValidSettings = Settings where it.is_valid()

pub fn Settings.is_valid(self) -> Bool {
  0 < @hold_ns <= @max_hold_ns
    and @jitter_ns > 0
    and @shortest_restart_ns > 0
    and @settle_ns > 0
    and @window_ns > 0
    and @longest_congestion_ns > 0
    and @revise_within_ns >= 0
}

pub fn Settings.gives_revisions(self) -> Bool { @revise_within_ns > 0 }
