// Keeps the batches of one run that are owed a revision, and says when each is due.

part proofs/ledger

import ./counter { Index }
import ./events { BatchId, DeviceId, Event, LinkDelay, Outcome, Revision, Samples, Times }
import ./line { Drift }
import ./logger { Profile }
import ./promises
import ./promises { locked_times, owes_nothing, revised_times, times_of, unrevised }
import ./settings { Settings }
import ./stretch { Owed, Side, Stretch, are_in_order, were_released_after }

// The locked batches from the end of one stretch to the start of the next. `released_at` is when
// the first of them came out.
data Lock { first: Side, last: Side, released_at: Int }

pub type Ledger {
  pub readonly run: Size,
  // The first batch since the run's last gap.
  segment: BatchId,
  // The last locked sample before all that's owed.
  before: Side? = none,
  owed: Deque<Owed> = Deque(),
  // One for each stretch that has ended. Any batches after the last are still waiting for one.
  locks: Deque<Lock> = Deque(),
}
  claim were_released_after(@owed.items(), @floor())
  claim every at, lock in @locks.items() {
    @floor() < lock.first.time <= lock.last.time
      and every earlier in 0..at { @locks[earlier].last.time < lock.first.time }
  }
  claim every owed in @owed {
    every lock in @locks {
      owed.ends_at < lock.first.time or lock.last.time + owed.count <= owed.ends_at
    }
  }
  claim are_oldest_first(@owed.items())

pub fn Ledger.new(first: Samples) -> Ledger { Ledger { run: first.run, segment: first.id } }

// Notes a batch that's being released. `index` is the number of its first sample, and `delay` has
// been taken out of its times.
pub fn Ledger.add(
  edit self,
  samples: Samples,
  index: Index,
  follows_gap: Bool,
  delay: LinkDelay,
  now: Int,
) {
  spec released = times_of(samples)
  proved require not samples.times_ns.is_empty()
    and released.first_ns <= released.last_ns <= samples.batch.arrival_ns
  proved require @ends_by(released.first_ns - 1)
    and @ends_by(released.last_ns - samples.times_ns.size)
  claim @has_added(samples, old self) and @ends_by(released.last_ns)

  // **A batch's wait counts from no later than its release.**
  claim every at, owed in @owed.items() {
    owed.released_at <= ((old @owed).get(at)?.released_at else now)
  }

  if follows_gap { @segment = samples.id }

  count = samples.times_ns.size
  first = Side { index, time: samples.times_ns[0], segment: @segment, delay }
  last = Side { ..first, index: index + count - 1, time: samples.times_ns[count - 1] }
  if samples.quality == :locked { return @add_lock(Lock { first, last, released_at: now }) }

  backdate(edit @owed, now)
  @owed.push_back(Owed {
    index,
    id: samples.id,
    count,
    arrival: samples.batch.arrival_ns,
    segment: @segment,
    ends_at: last.time,
    released_at: now,
  })
}

// If the collector's time has gone back, the earlier batches mustn't hold up one that's released
// now.
fn backdate(edit batches: Deque<Owed>, now: Int) {
  proved require are_oldest_first(batches.items())
  claim batches.size == old batches.size and every at, was in old batches.items() {
    batches[at] == Owed { ..was, released_at: min(was.released_at, now) }
  }

  for i in reverse 0..batches.size {
    invariant batches.size == old batches.size and every at, was in old batches.items() {
      batches[at]
        == if at < i { was } else { Owed { ..was, released_at: min(was.released_at, now) } }
    }

    if batches[i].released_at <= now { break }
    batches[i].released_at = now
  }
}

fn Ledger.add_lock(edit self, lock: Lock) {
  proved require @ends_by(lock.first.time - 1) and lock.first.time <= lock.last.time
  claim @ends_by(lock.last.time) and @floor() >= (old self).floor()
  claim @is_clear_of(Times { first_ns: lock.first.time, last_ns: lock.last.time })
  claim every times: Times { @is_clear_of(times) or not (old self).is_clear_of(times) }

  ends_a_stretch = @owed.last() is some(owed)
    and (@locks.last() is not some(latest) or latest.last.time < owed.ends_at)
  if ends_a_stretch {
    @locks.push_back(lock)
  } else if edit @locks.last() is some(latest) {
    latest.last = lock.last
  } else {
    @before = lock.last
  }
}

pub fn Ledger.is_empty(self) -> Bool { @owed.is_empty() }

pub fn Ledger.is_due(self, now: Int, settings: Settings) -> Bool {
  // **Something is due while any batch has waited its time.**
  claim result or every owed in @owed { now - owed.released_at < settings.revise_within_ns }

  oldest = @owed.first() else return false
  i128(now) - oldest.released_at >= settings.revise_within_ns
    or (@locks.first() is some(lock) and i128(now) - lock.released_at >= settings.window_ns)
}

// Revises the oldest stretch. If no locked batch has ended that, just its oldest batch is revised,
// with the outcome `otherwise`.
pub fn Ledger.revise_next(
  edit self,
  otherwise: Outcome,
  profile: Profile,
  drift_ppb: Drift,
) -> List<Revision> {
  require not @is_empty() and otherwise is :expired | :run_ended
  claim @has_given(result, profile.device, old self) and @steps_left() < (old self).steps_left()
  claim every time: Int { @ends_by(time) or not (old self).ends_by(time) }

  device = profile.device
  lock = @locks.pop_front() else {
    id = @owed.remove(0).id
    return [Revision { device, run: @run, id, outcome: otherwise, times: none }]
  }

  var batches = List<Owed>()
  while @owed.first() is some(owed) and owed.ends_at < lock.first.time {
    decreases @owed.size
    invariant batches + @owed.items() == old @owed.items()

    batches.push(@owed.remove(0))
  }

  stretch = Stretch { before: @before, after: lock.first }
  @before = lock.last
  if @owed.is_empty() { @owed.shrink_to_fit() }
  stretch.revise(batches, profile, @run, drift_ppb)
}

// The rest of this file defines the terms that claims use.

spec fn are_oldest_first(batches: [Owed]) -> Bool {
  every at, owed in batches {
    every earlier in 0..at { batches[earlier].released_at <= owed.released_at }
  }
}

// All that's owed comes after this time, and all that has been revised comes by it.
spec fn Ledger.floor(self) -> Int { @before?.time else Int.min_value() }

// This falls with each call of `revise_next`.
pub spec fn Ledger.steps_left(self) -> Int { @owed.size + @locks.size }

// Whether the ledger knows of no time after this one.
pub spec fn Ledger.ends_by(self, time: Int) -> Bool {
  @floor() <= time
    and (every owed in @owed { owed.ends_at <= time })
    and every lock in @locks { lock.last.time <= time }
}

// Whether these times are outside every stretch that's still to be revised.
spec fn Ledger.is_clear_of(self, times: Times) -> Bool {
  times.last_ns <= @floor() or any lock in @locks {
    lock.first.time <= times.first_ns <= times.last_ns <= lock.last.time
  }
}

// Whether the events keep the promises about revisions, and the ledgers hold just what's owed.
pub spec fn account_for(ledgers: Map<DeviceId, Ledger>, events: [Event], is_on: Bool) -> Bool {
  opaque
  promises.revises_in_turn(events, is_on) and every device: DeviceId {
    match ledgers.get(device) {
      some(ledger) => ledger.accounts_for(events, device)
      none => owes_nothing(events, device, is_on)
    }
  }
}

spec fn Ledger.accounts_for(self, events: [Event], device: DeviceId) -> Bool {
  opaque
  waiting = unrevised(events, device)
  @owed.size == waiting.size
    and (every at, samples in waiting { samples.run == @run and stands_for(@owed[at], samples) })
    and every event in events {
      (locked_times(event, device, @run) is not some(locked) or @is_clear_of(locked))
        and (revised_times(event, device, @run) is not some(revised) or revised.last_ns <= @floor())
    }
}

spec fn stands_for(owed: Owed, samples: Samples) -> Bool {
  owed.id == samples.id
    and owed.count == samples.times_ns.size
    and owed.arrival == samples.batch.arrival_ns
    and owed.ends_at == times_of(samples).last_ns
}

// Whether the only change since `was` is that this batch was added.
pub spec fn Ledger.has_added(self, samples: Samples, was: Ledger) -> Bool {
  @run == was.run
    and @floor() >= was.floor()
    and (every times: Times { @is_clear_of(times) or not was.is_clear_of(times) })
    and (if samples.quality == :locked {
      @owed.size == was.owed.size and @is_clear_of(times_of(samples))
    } else {
      @owed.size == was.owed.size + 1 and stands_for(@owed[was.owed.size], samples)
    })
    and every at, owed in was.owed.items() {
      Owed { ..@owed[at], released_at: owed.released_at } == owed
    }
}

// Whether the only change since `was` is that its oldest batches got these revisions.
pub spec fn Ledger.has_given(self, revisions: [Revision], device: DeviceId, was: Ledger) -> Bool {
  @run == was.run
    and @floor() >= was.floor()
    and are_in_order(revisions)
    and revisions.size <= was.owed.size
    and @owed.items() == was.owed.items()[revisions.size..]
    and (every times: Times { @is_clear_of(times) or not was.is_clear_of(times) })
    and every at, revision in revisions {
      revision.device == device
        and revision.run == @run
        and was.may_give(revision, was.owed[at])
        and (revision.times is not some(times) or times.last_ns <= @floor())
    }
}

spec fn Ledger.may_give(self, revision: Revision, owed: Owed) -> Bool {
  if revision.times is none {
    return revision.id == owed.id and promises.has_times_if_dated(revision)
  }

  lock = @locks.items().first() else return false
  owed.ends_at < lock.first.time
    and Stretch { before: @before, after: lock.first }.may_give(revision, owed)
}
