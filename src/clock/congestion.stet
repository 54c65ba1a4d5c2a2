// Ends congestion. A delay that has been steady for `longest_congestion_ns` is taken for a pause or
// a slower link, and the clock is fitted afresh.
//
// A delay can be steady in two ways. It may end about as it began. Or batches may keep coming back
// to one level, as the end of each burst does, whatever the first and the last happen to be.

part of clock

// How long batches have been late. `first` is the one that the timing began with, and `lateness`
// is its own. Stints here are by the collector's clock.
data Congestion { first: Point, lateness: Estimate, stint: Stint, level: Level }

// The least delay that batches keep coming back to. `first` is the batch that set it. `left_at` is
// the first arrival since one came back, if any.
data Level { first: Point, stint: Stint, left_at: Arrival? = none }

// A level is given up when no batch has come back to it for this share of the longest congestion.
// By default that's 15 s, which is the longest time between bursts that README.md promises a fresh
// fit for. With much longer, a level from before a pause would hold up the one after it.
const absences_per_congestion = 40

fn Congestion.new(first: Point, lateness: Estimate) -> Congestion {
  Congestion { first, lateness, stint: Stint(first.collector_ns), level: Level(first) }
}

fn Level.new(first: Point) -> Level { Level { first, stint: Stint(first.collector_ns) } }

// The level goes on, since it doesn't depend on which batch the timing begins with.
fn Congestion.timed_afresh(self, point: Point, lateness: Estimate) -> Congestion {
  Congestion { ..Congestion(point, lateness), level: @level }
}

// Counts another late batch.
fn Clock.congestion_after(self, before: Congestion, point: Point) -> Congestion {
  stint = before.stint.extended_to(point.collector_ns)
  Congestion { ..before, stint, level: @level_after(before.level, point) }
}

// A level follows the delay down at once, so that a backlog has none that lasts.
fn Clock.level_after(self, level: Level, point: Point) -> Level {
  rise = @line.lateness(point) - @line.lateness(level.first)
  slack = @uncertainty_after(point.device_ns - level.first.device_ns)
  stint = level.stint.extended_to(point.collector_ns)
  if rise.abs() <= slack { return Level { first: level.first, stint } }

  left_at = level.left_at else point.collector_ns
  is_given_up =
    point.collector_ns - left_at > @settings.longest_congestion_ns / absences_per_congestion
  if rise < 0 or is_given_up { Level(point) } else { Level { first: level.first, stint, left_at } }
}

fn Clock.has_lasted_too_long(self, congestion: Congestion) -> Bool {
  congestion.stint.length() >= @settings.longest_congestion_ns or @has_stood(congestion.level)
}

// Whether the delay is steady in either way, now that this batch has been counted.
fn Clock.is_delay_steady(self, congestion: Congestion, point: Point, lateness: Estimate) -> Bool {
  drift = @uncertainty_after(point.device_ns - congestion.first.device_ns)
  (lateness - congestion.lateness).abs() <= max(drift, @settings.shortest_restart_ns)
    or @has_stood(congestion.level)
}

// Whether the last batch came back to a level that has lasted for as long as congestion can.
fn Clock.has_stood(self, level: Level) -> Bool {
  level.left_at is none and level.stint.length() >= @settings.longest_congestion_ns
}

// Whether congestion would have lasted too long, with this batch counted.
spec fn Clock.has_outlasted_congestion(self, point: Point) -> Bool {
  @streak is some(streak) and @has_lasted_too_long(@congestion_after(streak.congestion, point))
}
