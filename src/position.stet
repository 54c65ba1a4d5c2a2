// Where a rival would lie in the run. Its counter only says that up to whole wraps, and there are
// two ways to count them.

part proofs/position

import ./counter { Distance, Span, Wide, leads_back, leads_on, max_index }
import ./events { max_time }
import ./line { Estimate }
import ./track { Track }

// A sample that's within a wrap of one that has an index.
type NearIndex = Distance where -(1 << 65) <= it <= 1 << 65

// `by_counter` and `by_clock` are both the index in the run of the rival's first batch, and differ
// by whole wraps if at all.
pub data Position {
  // With the fewest wraps, forward or back, from the run's newest batch.
  by_counter: NearIndex,
  // With as many wraps as the run's clock has had time for. The other fields go by this one.
  by_clock: Distance,
  // How late the rival's least delayed batches would be.
  lateness: Estimate,
  is_on_time: Bool,
  // Whether it would have samples from after the run's newest.
  goes_further: Bool,
}

// Counts as many wraps as it can without making the rival arrive before it was sampled.
pub fn position_of(run: Track, rival: Track) -> Position {
  position_by(run, rival, rival.time_of(rival.newest.index))
}

// Counts only the wraps that leave the rival's newest batch beginning by `deadline` too.
pub fn position_by(run: Track, rival: Track, deadline: Wide) -> Position {
  claim result.by_counter == run.nearest_index(rival.first.counter)
  claim if rival.profile == run.profile { run.leads_to(result.by_clock, rival.first.counter) }

  counter = run.profile.counter
  last = run.newest
  time = rival.time_of(rival.newest.index)

  // No sample can be released outside these limits, so wraps aren't counted beyond them.
  on_time_ns = run.clock.line.device_time_at(Int(min(deadline, time).clamp(-max_time, max_time)))
  leeway = min(run.leeway(on_time_ns), counter.wrap_time() / 2)

  // A clock that hasn't settled may be late itself.
  own_delay = if run.clock.is_settled() { 0 } else { run.profile.settings.hold_ns }
  earliness = min(leeway + own_delay, counter.wrap_time() / 2)
  limit = counter.samples_in(on_time_ns + earliness).clamp(-max_index, max_index) - last.index
  distance = counter.longest_distance(last.ticket.counter, rival.newest.ticket.counter, limit)
  proof leads_to_its_first(run, rival, distance)
  index = last.index + distance

  // That's within a wrap of the limit, which keeps the sums below in range.
  prove index.abs() <= 1 << 65
  lateness = time - run.time_of(index)
  Position {
    by_counter: run.nearest_index(rival.first.counter),
    by_clock: index - rival.newest.index,
    lateness,
    is_on_time: lateness <= leeway,
    goes_further: index >= last.end(),
  }
}

// Which of the two is right if the rival is part of a backlog that's shorter than half a wrap, or
// none if it can't be. A clock that hasn't settled may have been fitted to that backlog, and then
// later samples seem early.
pub fn Position.in_a_short_backlog(self, run: Track) -> Distance? {
  if @lateness < run.profile.counter.wrap_time() / 2 { return @by_clock }
  if run.clock.is_settled() { none } else { @by_counter }
}

// Whether the clock counts more wraps than the counter does, or fewer.
pub fn Position.has_extra_wraps(self, run: Track) -> Bool {
  is_a_wrap_apart(run, @by_counter, @by_clock)
}

pub fn Position.is_wraps_short(self, run: Track) -> Bool {
  is_a_wrap_apart(run, @by_clock, @by_counter)
}

// Two ways of counting to one reading can differ by a sample, from rounding alone.
pub fn is_a_wrap_apart(run: Track, earlier: Distance, later: Distance) -> Bool {
  counter = run.profile.counter
  counter.duration(later) - counter.duration(earlier) > counter.wrap_time() / 2
}

// How far the counter jumped to begin the rival, with the fewest wraps.
pub fn Position.jump(self, run: Track) -> Span {
  run.profile.counter.duration(@by_counter - run.newest.end())
}
