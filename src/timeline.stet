// Keeps the batches that are waiting, and is the only code that makes events. The rest of the
// library sees a batch's id and never its values, and only proposes times. So the promises about
// what's released hold whatever a clock's fit gets wrong.

import ./events { Batch, BatchId, DeviceId, Event, Gap, NewRun, Quality, Reason, Samples, Unplaced }
import ./events { Arrival, max_time }
import ./promises

// A sample can be from before the collector's clock began, and so have a negative time.
pub type Time = Int where -max_time < it <= max_time
pub type Count = Size where it >= 1

// How a batch relates to the last one that was released for its device.
pub type Link = begins_run | skips(Size)

// Where a clock would put a batch. Its samples are spread evenly over the span, which begins one
// sample period before the first of them and ends at the last.
pub data Proposal {
  link: Link,
  count: Count,
  from: Time,
  to: Time,
  // The span has to end by this, to leave room for the batches behind it.
  latest: Time,
  quality: Quality,
  // If either end has to move by more than this, the batch is marked as adjusted.
  tolerance: Int,
}

// A device's last released sample.
data End { run: Size, time: Int }

pub type Timeline {
  next_id: BatchId = 0,
  waiting: Map<BatchId, Batch> = Map(),
  ends: Map<DeviceId, End> = Map(),
  ready: List<Event> = [],
  // Every batch that was accepted, by its id.
  pub readonly pushed: ProofOnly<List<Batch>> = proof_only([]),
  // Every event that `deliver` has returned.
  pub readonly delivered: ProofOnly<List<Event>> = proof_only([]),
}
  claim promises.is_in_order(@delivered + @ready)
  claim promises.is_never_after_arrival(@delivered + @ready)
  claim promises.is_faithful(@delivered + @ready, @pushed)
  claim promises.has_no_repeats(@delivered + @ready)

  // These are what keep those true from one batch to the next.
  claim @pushed.size == @next_id
  claim every _, end in @ends { end.run + @waiting.size <= @next_id }
  claim @waiting.size <= @next_id
  claim every id, batch in @waiting { id < @pushed.size and batch == @pushed[id] }
  claim every event in @delivered + @ready {
    if promises.id_in(event) is some(id) { not @waiting.has(id) }
  }
  claim every event in @delivered + @ready {
    if event is :samples(samples) {
      @ends.get(samples.batch.device) is some(end) and end.is_last_after(samples)
    }
  }

spec fn End.is_last_after(self, samples: Samples) -> Bool {
  samples.run < @run or (samples.run == @run and every time in samples.times_ns { time <= @time })
}

pub fn Timeline.new() -> Timeline { Timeline {} }

// Keeps a batch until it's placed or rejected.
pub fn Timeline.accept(edit self, take batch: Batch) -> BatchId {
  claim result == (old @pushed).size and @pushed == old @pushed + [batch]

  @pushed = proof_only(@pushed + [batch])
  id = @next_id
  @next_id += 1
  @waiting[id] = batch
  id
}

// Gives a waiting batch the times nearest to the proposal that keep its run in order and don't pass
// its arrival. If there are none, it rejects the batch and returns false.
pub fn Timeline.place(edit self, id: BatchId, proposal: Proposal) -> Bool {
  batch = @waiting.swap_remove(id) else panic("a batch is only released once")
  device = batch.device
  end = @ends.get(device)
  previous: Int? = if proposal.link is :begins_run { none } else { end?.time }
  (from, to) = span(proposal, previous, batch.arrival_ns) else {
    @ready.push(:unplaced(Unplaced { id, batch, reason: :no_room }))
    return false
  }

  times_ns = spread(from, to, proposal.count)
  run = (end?.run else 0) + if previous is none { 1 } else { 0 }
  if previous is none { @ready.push(:new_run(NewRun { device, run })) }
  if previous is some(after_ns)
      and proposal.link is :skips(missing_samples)
      and missing_samples > 0 {
    @ready.push(:gap(Gap { device, run, missing_samples, after_ns, before_ns: times_ns[0] }))
  }

  moved = max((i128(from) - proposal.from).abs(), (i128(to) - proposal.to).abs())
  quality = if moved > proposal.tolerance { Quality.adjusted } else { proposal.quality }
  @ready.push(:samples(Samples { id, batch, run, quality, times_ns }))
  @ends[device] = End { run, time: to }
  true
}

// Hands a waiting batch back without times.
pub fn Timeline.reject(edit self, id: BatchId, reason: Reason) {
  batch = @waiting.swap_remove(id) else panic("a batch is only released once")
  @ready.push(:unplaced(Unplaced { id, batch, reason }))
}

// Returns the events that were made since the last call.
pub fn Timeline.deliver(edit self) -> List<Event> {
  claim @delivered == old @delivered + result

  @delivered = proof_only(@delivered + @ready)
  replace(edit @ready, [])
}

// Bends a proposed span to lie between `previous` and `arrival`, with a nanosecond for each sample.
fn span(proposal: Proposal, previous: Int?, arrival: Arrival) -> (Int, Int)? {
  claim (result is none) == (previous is some(time) and time + proposal.count > arrival)
  claim if result is some((start, end)) { start + proposal.count <= end <= arrival }
  claim if result is some((start, _)) and previous is some(time) { time <= start }

  count = proposal.count
  wanted = min(min(proposal.to, proposal.latest), arrival)
  unbound = min(proposal.from, wanted - count)
  last = previous else return (unbound, wanted)
  if last > arrival - count { return none }

  // Where nothing is missing, a change of fit is spread over the batch, so the times have no step.
  from = if proposal.link is :skips(0) { last } else { max(last, unbound) }
  (from, max(wanted, from + count))
}

// Returns `count` evenly spaced times that are after `from` and end at `to`.
fn spread(from: Int, to: Int, count: Count) -> List<Int> {
  require count <= to - from
  claim result.size == count and result[count - 1] == to
  claim every time in result { from < time <= to }
  claim promises.increases(result)

  length = i128(to) - from
  step = length / count
  spare = length % count
  var times = List<Int>(), time = i128(from), owed: i128 = 0
  times.reserve(count)
  for i in 0..count {
    invariant times.size == i and 0 <= owed < count
    invariant (time - from) * count + owed == length * i
    invariant from <= time and if i > 0 { times[i - 1] == time }

    time += step
    owed += spare
    if owed >= count { (time, owed) = (time + 1, owed - count) }
    times.push(Int(time))
  }

  times
}
