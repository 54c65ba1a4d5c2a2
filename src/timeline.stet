// Keeps the batches that are waiting, and is the only code that makes events. The rest of the
// library sees a batch's id and never its values, and only proposes times. So the promises about
// what's released hold whatever a clock's fit gets wrong.

part proofs/timeline

import ./counter { Index }
import ./events { Batch, BatchId, DeviceId, Event, Gap, NewRun, Quality, Reason, Samples, Unplaced }
import ./events { Arrival, LinkDelay, Outcome, max_time }
import ./ledger {
  Ledger, account_for, account_for_a_batch, account_for_a_notice, account_for_notices,
  account_for_an_end, account_for_revisions, as_events,
}
import ./line { Drift }
import ./logger { Profile }
import ./promises
import ./promises { Pushed }

// A sample can be from before the collector's clock began, and so have a negative time.
pub type Time = Int where -max_time < it <= max_time
pub type Count = Size where it >= 1

// There are no ids for more. At a million batches a second, these last for 2000 years.
pub const max_batches = 1 << 56

// A batch without its values, which wait in the timeline.
pub data Ticket { id: BatchId, counter: u64, count: Count, arrival: Arrival }

// How a batch relates to the last one that was released for its device.
pub type Link = begins_run | skips(Size)

// Where a clock would put a batch. Its samples are spread evenly over the span, which begins one
// sample period before the first of them and ends at the last.
pub data Proposal {
  link: Link,
  // The number of its first sample in the run.
  index: Index,
  count: Count,
  from: Time,
  to: Time,
  // The span has to end by this, to leave room for the batches behind it.
  latest: Time,
  quality: Quality,
  // If either end has to move by more than this, the batch is marked as adjusted.
  tolerance: Int,
}

// A device's last released sample. `time_with_delay` is the time that it would have had if no
// link delay had ever been taken out.
data End { run: Size, time: Int, time_with_delay: Time }

pub type Timeline {
  next_id: BatchId = 0,
  waiting: Map<BatchId, Batch> = Map(),
  ends: Map<DeviceId, End> = Map(),
  delays: Map<DeviceId, LinkDelay> = Map(),
  ready: List<Event> = [],
  pub readonly gives_revisions: Bool,
  // One for each run that hasn't ended, if it gives them.
  ledgers: Map<DeviceId, Ledger> = Map(),
  // The time of the latest release.
  now: Int = 0,
  // Every batch that was accepted, by its id.
  pub readonly pushed: ProofOnly<List<Pushed>> = proof_only([]),
  // Every event that `deliver` has returned.
  pub readonly delivered: ProofOnly<List<Event>> = proof_only([]),
}
  claim promises.is_in_order(@delivered + @ready)
  claim promises.is_never_after_arrival(@delivered + @ready)
  claim promises.is_faithful(@delivered + @ready, @pushed)
  claim promises.has_a_time_for_each_sample(@delivered + @ready, @pushed)
  claim promises.has_no_repeats(@delivered + @ready)
  claim promises.reports_every_break(@delivered + @ready, @pushed)
  claim every id in 0..@pushed.size {
    @waiting.has(id) or promises.has_come_out(@delivered + @ready, id)
  }
  claim account_for(@ledgers, @delivered + @ready, @gives_revisions)

  // These are what keep those true from one batch to the next.
  claim @pushed.size == @next_id
  claim every _, end in @ends { end.run + @waiting.size <= @next_id }
  claim every _, end in @ends { end.time <= end.time_with_delay }
  claim @waiting.size <= @next_id
  claim every id, batch in @waiting { id < @pushed.size and batch == @pushed[id].batch }
  claim every origin in @pushed {
    origin.batch.device == origin.profile.device
      and origin.count >= 1
      and origin.count * origin.profile.channels == origin.batch.values.size
  }
  claim every event in @delivered + @ready {
    if promises.id_in(event) is some(id) { not @waiting.has(id) }
  }
  claim every event in @delivered + @ready {
    if event is :samples(samples) {
      @ends.get(samples.batch.device) is some(end) and end.is_last_after(samples)
    }
  }
  claim every event in @delivered + @ready {
    if event is :revision(revision) {
      @gives_revisions and @ends.get(revision.device) is some(end) and revision.run <= end.run
    }
  }
  claim every device, ledger in @ledgers {
    @gives_revisions
      and @ends.get(device) is some(end)
      and end.run == ledger.run
      and ledger.ends_by(end.time)
  }
  claim every device: DeviceId {
    match promises.last_placed(@delivered + @ready, device) {
      some(last) =>
        @ends.get(device) is some(end) and end.run == last.run and end.time == last.times_ns.last()
      none => not @ends.has(device)
    }
  }

pub fn Timeline.new(gives_revisions: Bool = false) -> Timeline { Timeline { gives_revisions } }

// Call this first in each release, since a batch's wait for its revision counts from then.
pub fn Timeline.begin_release(edit self, now: Int) { @now = now }

pub fn Timeline.set_delay(edit self, device: DeviceId, delay: LinkDelay) {
  claim @has_only_set_delay(device, delay, old self)

  @delays[device] = delay
}

pub fn Timeline.is_out_of_ids(self) -> Bool { @next_id >= max_batches }

// Keeps a batch until it's placed or rejected.
pub fn Timeline.accept(edit self, profile: Profile, take batch: Batch) -> Ticket {
  require not batch.values.is_empty() and batch.values.size % profile.channels == 0
  proved require batch.device == profile.device and not @is_out_of_ids()
  claim result.id == (old @pushed).size and @ticket_of(result.id) == result
  claim @pushed == old @pushed + [Pushed { batch: old batch, profile, count: result.count }]
  claim every device: DeviceId { @last_placed(device) == (old self).last_placed(device) }
  claim every id: BatchId {
    @is_waiting(id) == ((old self).is_waiting(id) or id == result.id)
  }

  count = batch.values.size / profile.channels
  ticket = Ticket { id: @next_id, counter: batch.counter, count, arrival: batch.arrival_ns }
  @pushed = proof_only(@pushed + [Pushed { batch, profile, count }])
  @next_id += 1
  @waiting[ticket.id] = batch
  ticket
}

// Gives a waiting batch the times nearest to the proposal that keep its run in order and don't pass
// its arrival, and takes its link's delay out of them. If there are none, it rejects the batch and
// returns false. That's decided first, so that no delay can cost a batch its place.
pub fn Timeline.place(edit self, id: BatchId, proposal: Proposal) -> Bool {
  proved require @is_waiting(id) and proposal.count == @pushed[id].count
  proved require @may_link(@pushed[id], proposal.link)
  proved require @has_ledger_if(proposal.link is :skips(_), @pushed[id].batch.device)
  spec origin = (old @pushed)[id]
  spec link_delay = (old self).link_delay_of(origin.batch.device)
  claim @has_released(id, old self)
  claim @has_ledger_if(result or proposal.link is :skips(_), origin.batch.device)
  claim if result {
    @last_placed(origin.batch.device) is some(last)
      and last.batch == origin.batch
      and last.id == id
      and last.times_ns.size == origin.count
      and last.run
        == (old self).last_run(origin.batch.device)
          + (if proposal.link is :begins_run { 1 } else { 0 })
      and (last.quality == :adjusted
        or (last.quality == proposal.quality
          and promises.spans(
            last.times_ns,
            proposal.from - link_delay,
            proposal.to - link_delay,
            proposal.tolerance,
          )))
  } else {
    @last_placed(origin.batch.device) == (old self).last_placed(origin.batch.device)
      and @has_handed_back(id)
  }

  claim every samples: Samples {
    if @has_placed(samples, old self) { result and @last_placed(origin.batch.device) == samples }
  }

  // **No delay costs a batch its place,** or changes the span that it would have had without one.
  spec undelayed = (old self).span_with_delay(origin.batch, proposal)
  claim result == (undelayed is not none)
  claim @ends.get(origin.batch.device)?.time_with_delay
    == if undelayed is some((_, to)) {
      to
    } else {
      (old @ends).get(origin.batch.device)?.time_with_delay
    }

  // **Each time is earlier by exactly the delay,** if the batch begins a run or the last one was.
  claim if undelayed is some((from, to))
      and (proposal.link is :begins_run
        or (old self).has_taken_out(link_delay, origin.batch.device)) {
    @has_taken_out(link_delay, origin.batch.device)
      and @last_placed(origin.batch.device) is some(last)
      and are_spread(last.times_ns, from - link_delay, to - link_delay)
  }

  // **No batch ends after it can have been sent,** unless the times before it leave it no choice.
  claim if result and @last_placed(origin.batch.device)?.times_ns.last() is some(time) {
    time <= origin.batch.arrival_ns - link_delay
      or (old self).last_placed(origin.batch.device)?.times_ns.last() == time - origin.count
  }

  batch = @waiting.swap_remove(id) else panic("a batch is only released once")
  device = batch.device
  end = @ends.get(device)
  previous: End? = if proposal.link is :begins_run { none } else { end }
  (start, time_with_delay) = span(proposal, previous?.time_with_delay, batch.arrival_ns) else {
    proof account_for_a_notice(
      @ledgers,
      @delivered + @ready,
      :unplaced(Unplaced { id, batch, reason: :no_room }),
      @gives_revisions,
    )
    @ready.push(:unplaced(Unplaced { id, batch, reason: :no_room }))
    return false
  }

  delay = @delays.get(device) else 0
  (from, to) = follow(previous?.time, start - delay, time_with_delay - delay, proposal)
  times_ns = spread(from, to, proposal.count)
  run = (end?.run else 0) + if previous is none { 1 } else { 0 }
  if previous is none { @ready.push(:new_run(NewRun { device, run })) }
  if previous?.time is some(after_ns)
      and proposal.link is :skips(missing_samples)
      and missing_samples > 0 {
    @ready.push(:gap(Gap { device, run, missing_samples, after_ns, before_ns: times_ns[0] }))
  }

  moved = max((i128(from) + delay - proposal.from).abs(), (i128(to) + delay - proposal.to).abs())
  quality = if moved > proposal.tolerance { Quality.adjusted } else { proposal.quality }
  samples = Samples { id, batch, run, quality, times_ns }
  spec ledgers = @ledgers
  proof account_for_notices(
    @ledgers,
    old @delivered + old @ready,
    @delivered + @ready,
    @gives_revisions,
  )
  if @gives_revisions {
    edit ledger = @ledgers.get_or_insert(device, Ledger(samples))
    ledger.add(samples, proposal.index, follows_gap: proposal.link is not :skips(0), delay, @now)
  }

  proof account_for_a_batch(ledgers, @ledgers, @delivered + @ready, samples, @gives_revisions)
  @ready.push(:samples(samples))
  @ends[device] = End { run, time: to, time_with_delay }
  true
}

// Hands a waiting batch back without times.
pub fn Timeline.reject(edit self, id: BatchId, reason: Reason) {
  proved require @is_waiting(id)
  claim @has_released(id, old self) and @has_handed_back(id)
  claim every device: DeviceId { @last_placed(device) == (old self).last_placed(device) }
  claim every samples: Samples { not @has_placed(samples, old self) }

  batch = @waiting.swap_remove(id) else panic("a batch is only released once")
  proof account_for_a_notice(
    @ledgers,
    @delivered + @ready,
    :unplaced(Unplaced { id, batch, reason }),
    @gives_revisions,
  )
  @ready.push(:unplaced(Unplaced { id, batch, reason }))
}

// Gives the revisions that are due for a device. `drift_ppb` is its clock's latest settled one.
pub fn Timeline.revise(edit self, profile: Profile, drift_ppb: Drift) {
  claim @has_only_revised(profile.device, old self)
    and @has_ledger(profile.device) == (old self).has_ledger(profile.device)
  claim @ledgers.get(profile.device) is not some(ledger)
    or not ledger.is_due(@now, profile.settings)

  while @ledgers.get(profile.device) is some(ledger) and ledger.is_due(@now, profile.settings) {
    decreases @ledgers.get(profile.device)?.steps_left() else 0

    @revise_next(:expired, profile, drift_ppb)
  }
}

// Gives all the revisions that a device is owed.
pub fn Timeline.end_run(edit self, profile: Profile, drift_ppb: Drift) {
  claim @has_only_revised(profile.device, old self) and not @has_ledger(profile.device)

  while @ledgers.get(profile.device) is some(ledger) and not ledger.is_empty() {
    decreases @ledgers.get(profile.device)?.steps_left() else 0
    invariant @has_only_revised(profile.device, old self)

    @revise_next(:run_ended, profile, drift_ppb)
  }

  spec ledgers = @ledgers
  _ = @ledgers.swap_remove(profile.device)
  proof account_for_an_end(ledgers, @ledgers, @delivered + @ready, profile.device, @gives_revisions)
}

fn Timeline.revise_next(edit self, otherwise: Outcome, profile: Profile, drift_ppb: Drift) {
  proved require otherwise is :expired | :run_ended
  proved require @ledgers.get(profile.device) is some(owing) and not owing.is_empty()
  claim @has_only_revised(profile.device, old self)
  claim @ledgers.get(profile.device) is some(left)
    and (old @ledgers).get(profile.device) is some(was)
    and left.steps_left() < was.steps_left()

  edit ledger = @ledgers.get(profile.device) else panic("a device that's owed one has a ledger")
  revisions = ledger.revise_next(otherwise, profile, drift_ppb)
  proof account_for_revisions(
    old @ledgers,
    @ledgers,
    @delivered + @ready,
    revisions,
    profile.device,
  )
  proof revisions_change_nothing_else(@delivered + @ready, as_events(revisions), @pushed)
  @ready.append(revisions.map(revision => Event.revision(revision)))
  prove @delivered + @ready == (old @delivered + old @ready) + as_events(revisions)
}

// Returns the events that were made since the last call.
pub fn Timeline.deliver(edit self) -> List<Event> {
  claim @delivered == old @delivered + result and @is_delivered()
  claim result == old @ready

  @delivered = proof_only(@delivered + @ready)
  replace(edit @ready, [])
}

// Bends a proposed span to lie between `previous` and `arrival`, with a nanosecond for each sample.
fn span(proposal: Proposal, previous: Int?, arrival: Arrival) -> (Int, Int)? {
  claim (result is none) == (previous is some(time) and time + proposal.count > arrival)
  claim if result is some((start, end)) { start + proposal.count <= end <= arrival }
  claim if result is some((start, _)) and previous is some(time) { time <= start }

  count = proposal.count
  wanted = min(min(proposal.to, proposal.latest), arrival)
  if previous is some(last) and last > arrival - count { return none }
  follow(previous, min(proposal.from, wanted - count), wanted, proposal)
}

// Bends a span to come after `previous`, with a nanosecond for each of the proposal's samples.
fn follow(previous: Int?, from: Int, to: Int, proposal: Proposal) -> (Int, Int) {
  proved require from <= max_time and (previous is not some(time) or time <= max_time)

  last = previous else return (from, to)

  // Where nothing is missing, a change of fit or of delay is spread over the batch, so the times
  // have no step.
  start = if proposal.link is :skips(0) { last } else { max(last, from) }
  (start, max(to, start + proposal.count))
}

// Returns `count` evenly spaced times that are after `from` and end at `to`.
fn spread(from: Int, to: Int, count: Count) -> List<Int> {
  require count <= to - from
  claim result.size == count and result[count - 1] == to
  claim every time in result { from < time <= to }
  claim promises.increases(result) and are_spread(result, from, to)

  length = i128(to) - from
  step = length / count
  spare = length % count
  var times = List<Int>(), time = i128(from), owed: i128 = 0
  times.reserve(count)
  for i in 0..count {
    invariant times.size == i and 0 <= owed < count
    invariant (time - from) * count + owed == length * i
    invariant every j in 0..i { times[j] == from + share_of(length, j + 1, count) }

    time += step
    owed += spare
    if owed >= count { (time, owed) = (time + 1, owed - count) }
    times.push(Int(time))
  }

  times
}

// The rest of this file defines the terms that claims use.

spec fn End.is_last_after(self, samples: Samples) -> Bool {
  samples.run < @run or (samples.run == @run and every time in samples.times_ns { time <= @time })
}

// Whether times divide a span evenly, to the nanosecond. Moving the span moves each by as much.
spec fn are_spread(times: [Int], from: Int, to: Int) -> Bool {
  opaque
  every at, time in times { time == from + share_of(to - from, at + 1, times.size) }
}

spec fn share_of(length: Int, parts: Int, count: Count) -> Int { (length * parts).floor_div(count) }

// The span that a batch would get if no link delay had ever been taken out.
spec fn Timeline.span_with_delay(self, batch: Batch, proposal: Proposal) -> (Int, Int)? {
  previous: End? = if proposal.link is :begins_run { none } else { @ends.get(batch.device) }
  span(proposal, previous?.time_with_delay, batch.arrival_ns)
}

// Whether a device's last released sample is earlier by just this delay.
spec fn Timeline.has_taken_out(self, delay: Int, device: DeviceId) -> Bool {
  @ends.get(device) is some(end) and end.time == end.time_with_delay - delay
}

// Every event that has been made, whether or not it has been delivered.
pub spec fn Timeline.events(self) -> [Event] { @delivered + @ready }

pub spec fn Timeline.is_waiting(self, id: BatchId) -> Bool { @waiting.has(id) }

// Whether these samples have been placed since `before`, and not delivered.
pub spec fn Timeline.has_placed(self, samples: Samples, before: Timeline) -> Bool {
  @ready.has(:samples(samples)) and not before.ready.has(:samples(samples))
}

pub spec fn Timeline.has_handed_back(self, id: BatchId) -> Bool {
  promises.is_handed_back(@delivered + @ready, id)
}

// The number of the run that a device's last released samples are in, or 0 if it has none.
pub spec fn Timeline.last_run(self, device: DeviceId) -> Int { @last_placed(device)?.run else 0 }

pub spec fn Timeline.link_delay_of(self, device: DeviceId) -> LinkDelay {
  @delays.get(device) else 0
}

pub spec fn Timeline.has_ledger(self, device: DeviceId) -> Bool { @ledgers.has(device) }

// Whether a device has a ledger just if it needs one, which is while it's in a run.
pub spec fn Timeline.has_ledger_if(self, is_in_a_run: Bool, device: DeviceId) -> Bool {
  @has_ledger(device) == (is_in_a_run and @gives_revisions)
}

// Whether `deliver` has returned every event.
pub spec fn Timeline.is_delivered(self) -> Bool { @ready.is_empty() }

pub spec fn Timeline.last_placed(self, device: DeviceId) -> Samples? {
  promises.last_placed(@delivered + @ready, device)
}

// Whether a batch's counter is where a link from its device's last released sample leads, and a run
// may go on that far.
pub spec fn Timeline.may_link(self, origin: Pushed, link: Link) -> Bool {
  :skips(missing) = link else return true
  last = @last_placed(origin.batch.device) else return false
  origin.profile.counter.leads(
    last.batch.counter,
    last.times_ns.size + missing,
    origin.batch.counter,
  )
    and origin.profile.may_skip(
      last.batch.counter, last.times_ns.size, missing, origin.batch.counter,
    )
}

// The ticket that a batch was given.
pub spec fn Timeline.ticket_of(self, id: BatchId) -> Ticket? {
  origin = try @pushed.get(id)
  Ticket {
    id,
    counter: origin.batch.counter,
    count: try Count.of(origin.count),
    arrival: origin.batch.arrival_ns,
  }
}

// How many copies of a ticket a device should hold, which is 1 while its batch waits, or else 0.
pub spec fn Timeline.awaits(self, profile: Profile, ticket: Ticket) -> Int {
  id = ticket.id
  if @is_waiting(id) and @ticket_of(id) == ticket and @pushed[id].profile == profile {
    1
  } else {
    0
  }
}

// Whether none of a device's batches that had arrived by `cutoff` is still waiting.
pub spec fn Timeline.has_released_up_to(self, profile: Profile, cutoff: Int) -> Bool {
  every id: BatchId {
    if @is_waiting(id) and @pushed[id].profile == profile { @pushed[id].batch.arrival_ns > cutoff }
  }
}

// Whether the only change since `before` is that some of one device's batches were released.
pub spec fn Timeline.has_only_released(self, device: DeviceId, before: Timeline) -> Bool {
  @has_only_changed(device, before) and every id: BatchId {
    @is_waiting(id) == before.is_waiting(id)
      or (before.is_waiting(id) and @pushed[id].batch.device == device)
  }
}

// Whether the only change since `before` is that this batch was released.
pub spec fn Timeline.has_released(self, id: BatchId, before: Timeline) -> Bool {
  @pushed.get(id) is some(origin)
    and @has_only_changed(origin.batch.device, before)
    and every other: BatchId {
      @is_waiting(other) == (before.is_waiting(other) and other != id)
    }
}

// Whether the only change since `before` is that some of one device's batches were revised.
pub spec fn Timeline.has_only_revised(self, device: DeviceId, before: Timeline) -> Bool {
  @has_only_changed(device, before)
    and @last_placed(device) == before.last_placed(device)
    and (every id: BatchId { @is_waiting(id) == before.is_waiting(id) })
    and every samples: Samples { not @has_placed(samples, before) }
}

// Whether the only change since `before` is that one device has this delay.
pub spec fn Timeline.has_only_set_delay(
  self,
  device: DeviceId,
  delay: Int,
  before: Timeline,
) -> Bool {
  identical(self, Timeline { ..before, delays: @delays })
    and @link_delay_of(device) == delay
    and every other: DeviceId {
      other == device or @link_delay_of(other) == before.link_delay_of(other)
    }
}

pub spec fn Timeline.has_the_delays_of(self, before: Timeline) -> Bool {
  every device: DeviceId { @link_delay_of(device) == before.link_delay_of(device) }
}

spec fn Timeline.has_only_changed(self, device: DeviceId, before: Timeline) -> Bool {
  @pushed == before.pushed
    and identical(@delays, before.delays)
    and @delivered == before.delivered
    and @gives_revisions == before.gives_revisions
    and (every other: DeviceId {
      other == device or @has_ledger(other) == before.has_ledger(other)
    })
    and (every id: BatchId { @has_handed_back(id) or not before.has_handed_back(id) })
    and (every other: DeviceId {
      other == device or @last_placed(other) == before.last_placed(other)
    })
    and every samples: Samples {
      if @has_placed(samples, before) { samples.batch.device == device }
    }
}
