// Compares what a restorer gave with the truth that the bench knows.

import ../../src/events { Quality }
import ./bench { Bench }
import ./collector { Dated }
import ./log { times_of }

pub data Outcome {
  runs: Int = 0,
  // The first time in each run.
  beginnings: List<Int> = [],
  gaps: List<Int> = [],
  // Whether any gap was other than a whole number of batches.
  has_odd_gap: Bool = false,
  unplaced: Int = 0,
  // The marks that were seen, in the order that they first were.
  qualities: List<Quality> = [],
  last_quality: Quality? = none,
  // How far any time was from the truth, and any time that was marked as locked.
  worst_error: Int = 0,
  worst_locked_error: Int = 0,
  last_error: Int = 0,
  // Whether any run had samples from two boots.
  mixes_boots: Bool = false,
}

pub fn sum_up(bench: Bench, log: [Dated]) -> Outcome {
  var outcome = Outcome {}, boots = Map<Int, Int>()
  for dated in log {
    match dated.event {
      :new_run(_) => outcome.runs += 1
      :gap(gap) => {
        outcome.gaps.push(gap.missing_samples / bench.batch_size)
        if gap.missing_samples % bench.batch_size != 0 { outcome.has_odd_gap = true }
      }
      :unplaced(_) => outcome.unplaced += 1
      :revision(_) => {}
      :samples(samples) => {
        batch = samples.batch.values[0]
        times = times_of(samples)
        if outcome.beginnings.size < outcome.runs { outcome.beginnings.push(times.first_ns) }
        error = bench.error_of(batch, times)
        outcome.worst_error = max(outcome.worst_error, error)
        outcome.last_error = error
        if samples.quality == :locked {
          outcome.worst_locked_error = max(outcome.worst_locked_error, error)
        }

        _ = outcome.qualities.push_unique(samples.quality)
        outcome.last_quality = samples.quality
        boot = bench.taken[batch].boot
        if boots.get_or_insert(samples.run, boot) != boot { outcome.mixes_boots = true }
      }
    }
  }

  outcome
}

// Whether there were that many runs, with those gaps in batches, and every time was right.
pub fn Outcome.is_exact(
  self,
  runs: Int,
  gaps: [Int] = [],
  unplaced: Int = 0,
  tolerance: Int = 10_000,
) -> Bool {
  @runs == runs
    and @gaps == gaps
    and not @has_odd_gap
    and @unplaced == unplaced
    and not @mixes_boots
    and @worst_error < tolerance
}
