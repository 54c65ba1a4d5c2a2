// Dates a stretch of batches that weren't locked, from the locked samples beside it.

import ./counter { Index, Wide, max_index, second }
import ./events { Arrival, BatchId, LinkDelay, Outcome, Revision, Times, max_time }
import ./line { Drift, Estimate, billion }
import ./logger { Profile }
import ./promises
import ./timeline { Count }

pub type ReleasedTime = Int where it <= max_time

// A batch that's owed a revision. `segment` is the first batch since its run's last gap, and
// `ends_at` is the time that its last sample was given.
pub data Owed {
  index: Index,
  id: BatchId,
  count: Count,
  arrival: Arrival,
  segment: BatchId,
  ends_at: ReleasedTime,
  released_at: Int,
}

// The number of any sample in a batch that has an index.
type SampleIndex = Wide where -max_index <= it <= max_index + (1 << 56)

// The nearest locked sample on one side of a stretch, and the delay that was taken out of its time.
pub data Side { index: SampleIndex, time: ReleasedTime, segment: BatchId, delay: LinkDelay }

// `before` is none if the stretch opens its run.
pub data Stretch { before: Side?, after: Side }

// Returns a revision for each of the stretch's batches. `drift_ppb` is the clock's, and only dates
// a stretch that opens its run.
pub fn Stretch.revise(
  self,
  batches: [Owed],
  profile: Profile,
  run: Size,
  drift_ppb: Drift,
) -> List<Revision> {
  proved require @has_room_for(batches)
  claim result.size == batches.size and every at, revision in result {
    revision.device == profile.device and revision.run == run and @may_give(revision, batches[at])
  }

  claim are_in_order(result)

  dated = @date(batches, profile, drift_ppb)
  var revisions = List<Revision>()
  for at, owed in batches {
    invariant revisions.size == at and every i, revision in revisions {
      revision.device == profile.device
        and revision.run == run
        and @may_give(revision, batches[i])
        and revision.times == dated.map(all => all[i])
    }

    times = dated.map(all => all[at])
    outcome = if times is none { Outcome.stepped } else { @outcome_of(owed) }
    revisions.push(Revision { device: profile.device, run, id: owed.id, outcome, times })
  }

  revisions
}

// Returns a batch's outcome, if its stretch has been given times.
fn Stretch.outcome_of(self, owed: Owed) -> Outcome {
  is_joined = owed.segment == @after.segment or owed.segment == @before?.segment
  if not is_joined { return :guessed }
  if @before is none { :extended } else { :bridged }
}

// Returns new times for each of the stretch's batches, or none if its sides disagree.
fn Stretch.date(self, batches: [Owed], profile: Profile, drift_ppb: Drift) -> List<Times>? {
  proved require @has_room_for(batches)
  claim if result is some(dated) { @may_date(batches, dated) }

  pace = match @before {
    some(before) => try pace_between(before, @after, profile)
    none => Pace { ns: billion + drift_ppb, samples: profile.counter.samples_per_second }
  }

  @fit(batches, pace)
}

// That many samples take that many nanoseconds.
data Pace { ns: Wide, samples: Wide }
  where 1 <= samples <= 1 << 64 and 0 <= ns <= 3 << 62 and ns <= 2 * second * samples

// Returns none if jitter and drift can't explain the time between two locked samples.
fn pace_between(before: Side, after: Side, profile: Profile) -> Pace? {
  proved require before.time < after.time

  samples = after.index - before.index
  ns = i128(after.time) - before.time
  nominal = profile.counter.duration(samples)

  // These are in billionths of a nanosecond, so that nothing is rounded.
  drift = nominal * profile.max_drift_ppb
  jitter = min(2 * i128(profile.settings.jitter_ns) * billion, nominal * (billion / 100))
  if (ns - nominal).abs() * billion > drift + jitter { return none }

  Pace { ns, samples }
}

fn Stretch.time_of(self, index: SampleIndex, pace: Pace) -> Estimate {
  @after.time + ((index - @after.index) * pace.ns).floor_div(pace.samples)
}

// Every time in the stretch has to be after this.
pub fn Stretch.floor(self) -> Int { @before?.time else Int.min_value() }

// The least that a batch of the stretch is taken to have been delayed. It comes from the sides, so
// that a delay which was set earlier or later can't pull the batches away from them.
fn Stretch.delay(self) -> LinkDelay { min(@before?.delay else @after.delay, @after.delay) }

// Dates batches at that pace, and moves each back as far as the next batch and its own arrival,
// less the delay, need.
fn Stretch.fit(self, batches: [Owed], pace: Pace) -> List<Times> {
  proved require @has_room_for(batches)
  claim @may_date(batches, result)

  // The batches that are left end here if each sample gets just a nanosecond.
  var squeezed_end = @floor()
  for at, owed in batches {
    invariant at == 0 or squeezed_end <= batches[at - 1].ends_at
    invariant every i in 0..at {
      @floor() + samples_in(batches[..i + 1]) <= batches[i].ends_at
    }

    squeezed_end += owed.count
  }

  var fitted = List<Times>(), next_ns: Int = @after.time
  for at, owed in reverse batches {
    invariant fitted.size == batches.size - at
    invariant squeezed_end == @floor() + samples_in(batches[..at])
    invariant squeezed_end < next_ns <= @after.time
    invariant every i, times in fitted {
      next_ns <= times.first_ns
        and @may_time(batches[batches.size - 1 - i], times)
        and every earlier in 0..i { times.last_ns < fitted[earlier].first_ns }
    }

    wanted = @time_of(owed.index + owed.count - 1, pace)
    length = max(wanted - @time_of(owed.index, pace), owed.count - 1)
    last_ns = Int(max(min(wanted, min(owed.arrival - @delay(), next_ns - 1)), squeezed_end))
    squeezed_end -= owed.count
    next_ns = Int(max(last_ns - length, squeezed_end + 1))
    fitted.push(Times { first_ns: next_ns, last_ns })
  }

  fitted.reverse()
  fitted
}

// The rest of this file defines the terms that claims use.

spec fn samples_in(batches: [Owed]) -> Int {
  claim result >= 0

  batches.sum(owed => owed.count)
}

// Whether the batches were released in order after `floor`, with a nanosecond for each sample, and
// none after its arrival.
pub spec fn were_released_after(batches: [Owed], floor: Int) -> Bool {
  every at, owed in batches {
    floor + owed.count <= owed.ends_at <= owed.arrival
      and every earlier in 0..at { batches[earlier].ends_at + owed.count <= owed.ends_at }
  }
}

// The times that the batches were released with show that they fit between the sides.
pub spec fn Stretch.has_room_for(self, batches: [Owed]) -> Bool {
  @floor() < @after.time
    and were_released_after(batches, @floor())
    and every owed in batches { owed.ends_at < @after.time }
}

spec fn Stretch.may_time(self, owed: Owed, times: Times) -> Bool {
  @floor() < times.first_ns
    and times.last_ns < @after.time
    and promises.suits(times, owed.count, owed.arrival)
}

spec fn Stretch.may_date(self, batches: [Owed], dated: [Times]) -> Bool {
  dated.size == batches.size and every at, times in dated {
    @may_time(batches[at], times)
      and every earlier in 0..at { dated[earlier].last_ns < times.first_ns }
  }
}

pub spec fn Stretch.may_give(self, revision: Revision, owed: Owed) -> Bool {
  revision.id == owed.id
    and promises.has_times_if_dated(revision)
    and if revision.times is some(times) { @may_time(owed, times) }
}

pub spec fn are_in_order(revisions: [Revision]) -> Bool {
  every later in 0..revisions.size {
    every earlier in 0..later {
      if revisions[earlier].times is some(one) and revisions[later].times is some(other) {
        one.last_ns < other.first_ns
      }
    }
  }
}
