// Dates a stretch of batches that weren't locked, from the locked samples beside it.

import ./counter { Distance, Index, Wide, second }
import ./events { Arrival, BatchId, Outcome, Revision, Times, max_time }
import ./line { Drift, Estimate, billion }
import ./logger { Profile }
import ./timeline { Count }

pub type ReleasedTime = Int where it <= max_time

// A batch that's owed a revision. `segment` is the first batch since its run's last gap, and
// `ends_at` is the time that its last sample was given.
pub data Owed {
  index: Index,
  id: BatchId,
  count: Count,
  arrival: Arrival,
  segment: BatchId,
  ends_at: ReleasedTime,
  released_at: Int,
}

// The number of any sample in a batch that has an index.
type SampleIndex = Wide where -(1 << 62) <= it <= (1 << 62) + (1 << 56)

// The nearest locked sample on one side of a stretch.
pub data Side { index: SampleIndex, time: ReleasedTime, segment: BatchId }

// `before` is none if the stretch opens its run.
pub data Stretch { before: Side?, after: Side }

// Returns a revision for each of the stretch's batches. `drift_ppb` is the clock's, and only dates
// a stretch that opens its run.
pub fn Stretch.revise(
  self,
  batches: [Owed],
  profile: Profile,
  run: Size,
  drift_ppb: Drift,
) -> List<Revision> {
  dated = @date(batches, profile, drift_ppb)
  var revisions = List<Revision>()
  for at, owed in batches {
    times = dated.map(all => all[at])
    outcome = if times is none { Outcome.stepped } else { @outcome_of(owed) }
    revisions.push(Revision { device: profile.device, run, id: owed.id, outcome, times })
  }

  revisions
}

// Returns a batch's outcome, if its stretch has been given times.
fn Stretch.outcome_of(self, owed: Owed) -> Outcome {
  is_joined = owed.segment == @after.segment or owed.segment == @before?.segment
  if not is_joined { return :guessed }
  if @before is none { :extended } else { :bridged }
}

// Returns new times for each of the stretch's batches, or none if its sides disagree.
fn Stretch.date(self, batches: [Owed], profile: Profile, drift_ppb: Drift) -> List<Times>? {
  pace = match @before {
    some(before) => try pace_between(before, @after, profile)
    none => Pace { ns: billion + drift_ppb, samples: profile.counter.samples_per_second }
  }

  @fit(batches, pace)
}

// That many samples take that many nanoseconds.
data Pace { ns: Wide, samples: Wide }
  where 1 <= samples <= 1 << 64 and 0 <= ns <= 3 << 62 and ns <= 2 * second * samples

// Returns none if jitter and drift can't explain the time between two locked samples.
fn pace_between(before: Side, after: Side, profile: Profile) -> Pace? {
  proved require before.time < after.time

  samples = after.index - before.index
  ns = i128(after.time) - before.time
  nominal = profile.counter.duration(samples)

  // These are in billionths of a nanosecond, so that nothing is rounded.
  drift = nominal * profile.max_drift_ppb
  jitter = min(2 * i128(profile.settings.jitter_ns) * billion, nominal * (billion / 100))
  if (ns - nominal).abs() * billion > drift + jitter { return none }

  Pace { ns, samples }
}

fn Stretch.time_of(self, index: SampleIndex, pace: Pace) -> Estimate {
  @after.time + ((index - @after.index) * pace.ns).floor_div(pace.samples)
}

// Every time in the stretch has to be after this.
pub fn Stretch.floor(self) -> Int { @before?.time else Int.min_value() }

// Dates batches at that pace, and moves each back as far as its arrival and the next batch need.
fn Stretch.fit(self, batches: [Owed], pace: Pace) -> List<Times> {
  // The batches that are left end here if each sample gets just a nanosecond.
  var squeezed_end = @floor()
  for owed in batches { squeezed_end += owed.count }

  var fitted = List<Times>(), next_ns: Int = @after.time
  for owed in reverse batches {
    wanted = @time_of(owed.index + owed.count - 1, pace)
    length = max(wanted - @time_of(owed.index, pace), owed.count - 1)
    last_ns = Int(max(min(wanted, min(owed.arrival, next_ns - 1)), squeezed_end))
    squeezed_end -= owed.count
    next_ns = Int(max(last_ns - length, squeezed_end + 1))
    fitted.push(Times { first_ns: next_ns, last_ns })
  }

  fitted.reverse()
  fitted
}
