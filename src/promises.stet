// The promises about released events, as terms for claims. Each is about all the events that a
// restorer has ever made, oldest first.

import ./events { Batch, BatchId, DeviceId, Event, Revision, Samples, Times }
import ./logger { Profile }

// A batch that was accepted, with what was known of its device then, and its number of samples.
pub data Pushed { batch: Batch, profile: Profile, count: Size }

// All of the promises that hold after every call.
pub spec fn are_kept(events: [Event], pushed: [Pushed]) -> Bool {
  is_in_order(events)
    and is_never_after_arrival(events)
    and is_faithful(events, pushed)
    and has_a_time_for_each_sample(events, pushed)
    and has_no_repeats(events)
    and reports_every_break(events, pushed)
}

pub spec fn increases(times: [Int]) -> Bool {
  every later in 0..times.size {
    every earlier in 0..later { times[earlier] < times[later] }
  }
}

// Whether times come after `from` and end at `to`, give or take the tolerance.
pub spec fn spans(times: [Int], from: Int, to: Int, tolerance: Int) -> Bool {
  times.last() is some(last)
    and (last - to).abs() <= tolerance
    and every time in times { time > from - tolerance }
}

// Within a device's run, every time is later than all those before it.
pub spec fn is_in_order(events: [Event]) -> Bool {
  every later in 0..events.size {
    if events[later] is :samples(second) {
      increases(second.times_ns) and every earlier in 0..later {
        if events[earlier] is :samples(first) { may_precede(first, second) }
      }
    }
  }
}

spec fn may_precede(first: Samples, second: Samples) -> Bool {
  if first.batch.device == second.batch.device and first.run == second.run {
    every a in first.times_ns {
      every b in second.times_ns { a < b }
    }
  }
}

// No sample has a time after its batch's arrival.
pub spec fn is_never_after_arrival(events: [Event]) -> Bool {
  every event in events {
    if event is :samples(samples) {
      every time in samples.times_ns { time <= samples.batch.arrival_ns }
    }
  }
}

// Every batch that comes out is the one that was pushed under its id: values, device, counter and
// arrival.
pub spec fn is_faithful(events: [Event], pushed: [Pushed]) -> Bool {
  every event in events {
    match event {
      :samples(samples) => pushed.get(samples.id)?.batch == samples.batch
      :unplaced(unplaced) => pushed.get(unplaced.id)?.batch == unplaced.batch
      :new_run(_) | :gap(_) | :revision(_) => true
    }
  }
}

// A batch that's placed has one time for each set of its device's channels.
pub spec fn has_a_time_for_each_sample(events: [Event], pushed: [Pushed]) -> Bool {
  every event in events {
    if event is :samples(samples) {
      pushed.get(samples.id) is some(origin)
        and samples.times_ns.size * origin.profile.channels == samples.batch.values.size
    }
  }
}

// Whether a batch has been placed or handed back.
pub spec fn has_come_out(events: [Event], id: Int) -> Bool {
  events.count(event => id_in(event) is some(found) and found == id) > 0
}

pub spec fn is_handed_back(events: [Event], id: Int) -> Bool {
  events.count(event => event is :unplaced(unplaced) and unplaced.id == id) > 0
}

// No batch comes out twice.
pub spec fn has_no_repeats(events: [Event]) -> Bool {
  every later in 0..events.size {
    if id_in(events[later]) is some(id) {
      every earlier in 0..later { id_in(events[earlier]) != id }
    }
  }
}

// Each batch that's placed either begins its device's next run, or carries on from the device's
// last one, with a gap if any samples are missing. There are no other runs or gaps, and no gap is a
// long loss unless the counter follows on exactly.
pub spec fn reports_every_break(events: [Event], pushed: [Pushed]) -> Bool {
  each_may_follow(events, pushed) and not ends_with_a_break(events)
}

pub spec fn each_may_follow(events: [Event], pushed: [Pushed]) -> Bool {
  every at in 0..events.size { may_follow(events[..at], events[at], pushed) }
}

spec fn ends_with_a_break(events: [Event]) -> Bool { events.last() is some(:new_run(_) | :gap(_)) }

pub spec fn may_follow(before: [Event], event: Event, pushed: [Pushed]) -> Bool {
  :samples(next) = event else return not ends_with_a_break(before)
  device = next.batch.device
  previous = last_placed(before, device)
  if before.last() is some(:new_run(new_run)) {
    return new_run.device == device
      and new_run.run == next.run
      and next.run == (previous?.run else 0) + 1
  }

  last = previous else return false
  origin = pushed.get(next.id) else return false
  missing = if before.last() is some(:gap(gap)) { gap.missing_samples } else { 0 }
  next.run == last.run
    and origin.profile.counter.leads(
      last.batch.counter,
      last.times_ns.size + missing,
      next.batch.counter,
    )
    and if before.last() is some(:gap(gap)) {
      missing > 0
        and origin.profile.may_skip(
          last.batch.counter, last.times_ns.size, missing, next.batch.counter,
        )
        and gap.device == device
        and gap.run == next.run
        and gap.after_ns == last.times_ns.last()
        and gap.before_ns == next.times_ns.first()
    }
}

// The device's latest batch that was given times.
pub spec fn last_placed(events: [Event], device: DeviceId) -> Samples? {
  event = try events.last()
  if event is :samples(samples) and samples.batch.device == device { return samples }
  last_placed(events[..events.size - 1], device)
}

pub spec fn id_in(event: Event) -> BatchId? {
  match event {
    :samples(samples) => samples.id
    :unplaced(unplaced) => unplaced.id
    :new_run(_) | :gap(_) | :revision(_) => none
  }
}

// Each revision is for the oldest of its device's batches that's owed one, and none is owed when a
// new run begins. Locked and revised times increase together. With revisions off there are none.
pub spec fn revises_in_turn(events: [Event], is_on: Bool) -> Bool {
  opaque
  every at in 0..events.size { is_in_turn(events[..at], events[at], is_on) }
}

pub spec fn is_in_turn(before: [Event], event: Event, is_on: Bool) -> Bool {
  match event {
    :new_run(new_run) => owes_nothing(before, new_run.device, is_on)
    :samples(samples) => samples.quality != :locked or every earlier in before {
      if revised_times(earlier, samples.batch.device, samples.run) is some(times) {
        times.last_ns < times_of(samples).first_ns
      }
    }
    :revision(revision) => is_on and may_revise(before, revision)
    :gap(_) | :unplaced(_) => true
  }
}

pub spec fn owes_nothing(events: [Event], device: DeviceId, is_on: Bool) -> Bool {
  not is_on or unrevised(events, device).is_empty()
}

pub spec fn may_revise(before: [Event], revision: Revision) -> Bool {
  samples = unrevised(before, revision.device).first() else return false
  revision.id == samples.id
    and revision.run == samples.run
    and has_times_if_dated(revision)
    and if revision.times is some(times) {
      suits(times, samples.times_ns.size, samples.batch.arrival_ns) and every earlier in before {
        keeps_its_place(revision, times, times_of(samples).last_ns, earlier)
      }
    }
}

// Whether a batch's new times come after those of an earlier revision in its run, and stay on the
// side of a locked batch that it was on when it ended at `ended_at`.
pub spec fn keeps_its_place(
  revision: Revision,
  times: Times,
  ended_at: Int,
  earlier: Event,
) -> Bool {
  (revised_times(earlier, revision.device, revision.run) is not some(other)
      or other.last_ns < times.first_ns)
    and if locked_times(earlier, revision.device, revision.run) is some(locked) {
      if locked.last_ns < ended_at {
        locked.last_ns < times.first_ns
      } else {
        times.last_ns < locked.first_ns
      }
    }
}

pub spec fn has_times_if_dated(revision: Revision) -> Bool {
  (revision.times is not none) == (revision.outcome is :bridged | :extended | :guessed)
}

// Whether times leave at least a nanosecond between samples, and end by their arrival.
pub spec fn suits(times: Times, count: Int, arrival: Int) -> Bool {
  times.first_ns + count - 1 <= times.last_ns <= arrival
    and (count > 1 or times.first_ns == times.last_ns)
}

// The device's batches that were placed and not locked, less one for each of its revisions, oldest
// first.
pub spec fn unrevised(events: [Event], device: DeviceId) -> [Samples] {
  event = events.last() else return []
  earlier = unrevised(events[..events.size - 1], device)
  match event {
    :samples(samples) if samples.batch.device == device and samples.quality != :locked =>
      earlier + [samples]
    :revision(revision) if revision.device == device and not earlier.is_empty() => earlier[1..]
    else => earlier
  }
}

pub spec fn times_of(samples: Samples) -> Times {
  Times { first_ns: samples.times_ns.first() else 0, last_ns: samples.times_ns.last() else 0 }
}

// An event's times, if it's a locked batch of that run.
pub spec fn locked_times(event: Event, device: DeviceId, run: Int) -> Times? {
  :samples(samples) = event else return none
  is_wanted = samples.batch.device == device and samples.run == run and samples.quality == :locked
  if is_wanted { times_of(samples) } else { none }
}

// An event's times, if it's a revision in that run.
pub spec fn revised_times(event: Event, device: DeviceId, run: Int) -> Times? {
  :revision(revision) = event else return none
  if revision.device == device and revision.run == run { revision.times } else { none }
}
