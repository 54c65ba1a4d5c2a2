// The promises about released events, as terms for claims. Each is about all the events that a
// restorer has ever made, oldest first.

import ./events { Batch, BatchId, DeviceId, Event, Samples }
import ./logger { Profile }

// A batch that was accepted, with what was known of its device then, and its number of samples.
pub data Pushed { batch: Batch, profile: Profile, count: Size }

// All of the promises that hold after every call.
pub spec fn are_kept(events: [Event], pushed: [Pushed]) -> Bool {
  is_in_order(events)
    and is_never_after_arrival(events)
    and is_faithful(events, pushed)
    and has_a_time_for_each_sample(events, pushed)
    and has_no_repeats(events)
    and reports_every_break(events, pushed)
}

pub spec fn increases(times: [Int]) -> Bool {
  every later in 0..times.size {
    every earlier in 0..later { times[earlier] < times[later] }
  }
}

// Whether times come after `from` and end at `to`, give or take the tolerance.
pub spec fn spans(times: [Int], from: Int, to: Int, tolerance: Int) -> Bool {
  times.last() is some(last)
    and (last - to).abs() <= tolerance
    and every time in times { time > from - tolerance }
}

// Within a device's run, every time is later than all those before it.
pub spec fn is_in_order(events: [Event]) -> Bool {
  every later in 0..events.size {
    if events[later] is :samples(second) {
      increases(second.times_ns) and every earlier in 0..later {
        if events[earlier] is :samples(first) { may_precede(first, second) }
      }
    }
  }
}

spec fn may_precede(first: Samples, second: Samples) -> Bool {
  if first.batch.device == second.batch.device and first.run == second.run {
    every a in first.times_ns {
      every b in second.times_ns { a < b }
    }
  }
}

// No sample has a time after its batch's arrival.
pub spec fn is_never_after_arrival(events: [Event]) -> Bool {
  every event in events {
    if event is :samples(samples) {
      every time in samples.times_ns { time <= samples.batch.arrival_ns }
    }
  }
}

// Every batch that comes out is the one that was pushed under its id: values, device, counter and
// arrival.
pub spec fn is_faithful(events: [Event], pushed: [Pushed]) -> Bool {
  every event in events {
    match event {
      :samples(samples) => pushed.get(samples.id)?.batch == samples.batch
      :unplaced(unplaced) => pushed.get(unplaced.id)?.batch == unplaced.batch
      :new_run(_) | :gap(_) | :revision(_) => true
    }
  }
}

// A batch that's placed has one time for each set of its device's channels.
pub spec fn has_a_time_for_each_sample(events: [Event], pushed: [Pushed]) -> Bool {
  every event in events {
    if event is :samples(samples) {
      pushed.get(samples.id) is some(origin)
        and samples.times_ns.size * origin.profile.channels == samples.batch.values.size
    }
  }
}

// Whether a batch has been placed or handed back.
pub spec fn has_come_out(events: [Event], id: Int) -> Bool {
  events.count(event => id_in(event) is some(found) and found == id) > 0
}

pub spec fn is_handed_back(events: [Event], id: Int) -> Bool {
  events.count(event => event is :unplaced(unplaced) and unplaced.id == id) > 0
}

// No batch comes out twice.
pub spec fn has_no_repeats(events: [Event]) -> Bool {
  every later in 0..events.size {
    if id_in(events[later]) is some(id) {
      every earlier in 0..later { id_in(events[earlier]) != id }
    }
  }
}

// Each batch that's placed either begins its device's next run, or carries on from the device's
// last one, with a gap if any samples are missing. There are no other runs or gaps, and no gap is a
// long loss unless the counter follows on exactly.
pub spec fn reports_every_break(events: [Event], pushed: [Pushed]) -> Bool {
  each_may_follow(events, pushed) and not ends_with_a_break(events)
}

pub spec fn each_may_follow(events: [Event], pushed: [Pushed]) -> Bool {
  every at in 0..events.size { may_follow(events[..at], events[at], pushed) }
}

spec fn ends_with_a_break(events: [Event]) -> Bool { events.last() is some(:new_run(_) | :gap(_)) }

pub spec fn may_follow(before: [Event], event: Event, pushed: [Pushed]) -> Bool {
  :samples(next) = event else return not ends_with_a_break(before)
  device = next.batch.device
  previous = last_placed(before, device)
  if before.last() is some(:new_run(new_run)) {
    return new_run.device == device
      and new_run.run == next.run
      and next.run == (previous?.run else 0) + 1
  }

  last = previous else return false
  origin = pushed.get(next.id) else return false
  missing = if before.last() is some(:gap(gap)) { gap.missing_samples } else { 0 }
  next.run == last.run
    and origin.profile.counter.leads(
      last.batch.counter,
      last.times_ns.size + missing,
      next.batch.counter,
    )
    and if before.last() is some(:gap(gap)) {
      missing > 0
        and origin.profile.may_skip(
          last.batch.counter, last.times_ns.size, missing, next.batch.counter,
        )
        and gap.device == device
        and gap.run == next.run
        and gap.after_ns == last.times_ns.last()
        and gap.before_ns == next.times_ns.first()
    }
}

// The device's latest batch that was given times.
pub spec fn last_placed(events: [Event], device: DeviceId) -> Samples? {
  event = try events.last()
  if event is :samples(samples) and samples.batch.device == device { return samples }
  last_placed(events[..events.size - 1], device)
}

pub spec fn id_in(event: Event) -> BatchId? {
  match event {
    :samples(samples) => samples.id
    :unplaced(unplaced) => unplaced.id
    :new_run(_) | :gap(_) | :revision(_) => none
  }
}
