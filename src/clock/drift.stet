// Finds drift among late batches. Drift makes batches equally late, and congestion scatters them.
// So the batches of a streak vote on its least lateness, and the fit follows it if enough agree.

part of clock

// The least lateness in a streak, with how many batches have agreed with it, and how many have been
// later since one did. `first` is the earliest batch that agreed, and `lateness` is the latest's.
data Floor {
  first: Point,
  lateness: Estimate,
  // By the device's clock, from the earliest batch that agreed to the latest.
  stint: Stint,
  votes: Votes = 1,
  misses: Int = 0,
}

// A floor is given up when this many batches in a row have missed it.
const max_misses = 32

// A floor can stand for the drift of this many times as long as it has lasted.
const max_extrapolation = 8

// It's undecided while batches agree, but are too few. A device that seldom sends takes longer than
// congestion does to cast its votes.
type Poll = drift | undecided | no_drift

// Whether a late batch, with those that have voted before it, shows that the crystal has drifted.
fn Clock.poll_for_drift(self, before: Floor?, point: Point, lateness: Estimate) -> Poll {
  if lateness > @uncertainty(point.device_ns) { return :no_drift }

  floor = @floor_after(before, point)
  if floor.misses != 0 { return :no_drift }
  if floor.votes < min_votes { return :undecided }

  // The batches of a backlog that barely gains agree with their neighbors too, but not for long. So
  // the later a floor is, the longer it has to last.
  explained = @uncertainty_after(floor.stint.length() * max_extrapolation)
  if floor.lateness <= explained { :drift } else { :no_drift }
}

// A streak's floor when the next batch comes, with this lateness. Only the end of a burst says
// anything about the clock, so the last batch's vote is only kept if the next hasn't gained on it.
fn Clock.floor_before(self, streak: Streak, lateness: Estimate) -> Floor? {
  is_draining = lateness < @line.lateness(streak.last) - @settings.jitter_ns
  if is_draining { streak.floor } else { @floor_after(streak.floor, streak.last) }
}

// Counts a batch's vote.
fn Clock.floor_after(self, before: Floor?, point: Point) -> Floor {
  lateness = @line.lateness(point)
  fresh = Floor { first: point, lateness, stint: Stint(point.device_ns) }
  floor = before else return fresh
  if @has_gained_on(floor.first, point) { return fresh }

  rise = lateness - floor.lateness

  // A device that seldom sends can drift by more than the jitter from one batch to the next.
  elapsed = if floor.misses == 0 { (point.device_ns - floor.stint.to).abs() } else { 0 }
  if rise.abs() <= @uncertainty_after(elapsed) {
    stint = floor.stint.extended_to(point.device_ns)
    return Floor { first: floor.first, lateness, stint, votes: min(floor.votes + 1, min_votes) }
  }

  if rise < 0 or floor.misses >= max_misses { return fresh }
  Floor { ..floor, misses: floor.misses + 1 }
}
