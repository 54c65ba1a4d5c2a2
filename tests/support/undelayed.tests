// Checks a device's events against those that it has when no link's delay is ever set.

import ../../src/events { Event, Gap, Revision, Samples, Times }
import ./audit { without_revisions }

// The same event, with every time but an arrival that much earlier.
pub fn earlier_by(delay: Int, event: Event) -> Event {
  match event {
    :samples(samples) =>
      :samples(Samples { ..samples, times_ns: samples.times_ns.map(time => time - delay) })
    :gap(gap) =>
      :gap(Gap { ..gap, after_ns: gap.after_ns - delay, before_ns: gap.before_ns - delay })
    :revision(revision) if revision.times is some(times) => :revision(Revision {
      ..revision,
      times: Times { first_ns: times.first_ns - delay, last_ns: times.last_ns - delay },
    })
    else => event
  }
}

// Whether a revision has been squeezed against the earliest time that there is, or would be.
pub fn is_near_the_start_of_time(event: Event) -> Bool {
  event is :revision(revision)
    and revision.times is some(times)
    and times.first_ns < Int.min_value() + 61_000_000_000
}

// However a delay changes, the runs, gaps and batches are the same, and none of them ends later.
pub fn expect_only_times_to_differ(events: [Event], undelayed: [Event]) {
  given = without_revisions(events)
  others = without_revisions(undelayed)
  expect given.size == others.size
  for i, event in given {
    match (event, others[i]) {
      (:samples(samples), :samples(other)) => {
        expect Samples { ..samples, quality: other.quality, times_ns: other.times_ns } == other
        expect samples.quality == other.quality
          or samples.quality == :adjusted
          or other.quality == :adjusted
        last = samples.times_ns.size - 1
        expect 0 <= other.times_ns[last] - samples.times_ns[last] <= 60_000_000_000
      }
      (:gap(gap), :gap(other)) =>
        expect Gap { ..gap, after_ns: other.after_ns, before_ns: other.before_ns } == other
      else => expect event == others[i]
    }
  }
}
