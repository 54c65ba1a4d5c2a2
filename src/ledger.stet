// Keeps the batches of one run that are owed a revision, and says when each is due.

import ./counter { Index }
import ./events { BatchId, Outcome, Revision, Samples }
import ./line { Drift }
import ./logger { Profile }
import ./settings { Settings }
import ./stretch { Owed, Side, Stretch }

// The locked batches from the end of one stretch to the start of the next. `released_at` is when
// the first of them came out.
data Lock { first: Side, last: Side, released_at: Int }

pub type Ledger {
  run: Size,
  // The first batch since the run's last gap.
  segment: BatchId,
  // The last locked sample before all that's owed.
  before: Side? = none,
  owed: Deque<Owed> = Deque(),
  // One for each stretch that has ended. Any batches after the last are still waiting for one.
  locks: Deque<Lock> = Deque(),
}

pub fn Ledger.new(first: Samples) -> Ledger { Ledger { run: first.run, segment: first.id } }

// Notes a batch that's being released. `index` is the number of its first sample.
pub fn Ledger.add(edit self, samples: Samples, index: Index, follows_gap: Bool, now: Int) {
  if follows_gap { @segment = samples.id }

  count = samples.times_ns.size
  first = Side { index, time: samples.times_ns[0], segment: @segment }
  last = Side { index: index + count - 1, time: samples.times_ns[count - 1], segment: @segment }
  if samples.quality == :locked { return @add_lock(Lock { first, last, released_at: now }) }

  // If the collector's time has gone back, the batches before this one mustn't hold it up.
  for i in reverse 0..@owed.size {
    if @owed[i].released_at <= now { break }
    @owed[i].released_at = now
  }

  @owed.push_back(Owed {
    index,
    id: samples.id,
    count,
    arrival: samples.batch.arrival_ns,
    segment: @segment,
    ends_at: last.time,
    released_at: now,
  })
}

fn Ledger.add_lock(edit self, lock: Lock) {
  ends_a_stretch = @owed.last() is some(owed)
    and (@locks.last() is not some(latest) or latest.last.time < owed.ends_at)
  if ends_a_stretch {
    @locks.push_back(lock)
  } else if edit @locks.last() is some(latest) {
    latest.last = lock.last
  } else {
    @before = lock.last
  }
}

pub fn Ledger.is_empty(self) -> Bool { @owed.is_empty() }

pub fn Ledger.is_due(self, now: Int, settings: Settings) -> Bool {
  oldest = @owed.first() else return false
  i128(now) - oldest.released_at >= settings.revise_within_ns
    or (@locks.first() is some(lock) and i128(now) - lock.released_at >= settings.window_ns)
}

// Revises the oldest stretch. If no locked batch has ended that, just its oldest batch is revised,
// with the outcome `otherwise`.
pub fn Ledger.revise_next(
  edit self,
  otherwise: Outcome,
  profile: Profile,
  drift_ppb: Drift,
) -> List<Revision> {
  require not @is_empty()

  device = profile.device
  lock = @locks.pop_front() else {
    id = @owed.remove(0).id
    return [Revision { device, run: @run, id, outcome: otherwise, times: none }]
  }

  var batches = List<Owed>()
  while @owed.first() is some(owed) and owed.ends_at < lock.first.time {
    batches.push(@owed.remove(0))
  }

  stretch = Stretch { before: @before, after: lock.first }
  @before = lock.last
  if @owed.is_empty() { @owed.shrink_to_fit() }
  stretch.revise(batches, profile, @run, drift_ppb)
}
