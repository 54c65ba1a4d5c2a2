// How far a rival's backlog has got. A backlog's batches gain on each other, so its arrivals say
// little about its clock until it has drained.

import ./counter { Wide }
import ./line { Estimate }
import ./track { Track }

// How much a rival has gained on its first batch.
pub fn backlog_of(rival: Track) -> Wide {
  rival.first.arrival - rival.time_of(rival.first.count - 1)
}

// Whether a rival has already gained more than a queue in the network would.
pub fn is_long_backlog(rival: Track) -> Bool {
  backlog_of(rival) > rival.profile.settings.max_hold_ns
}

// Whether a rival has had a backlog, and no batch has agreed with the last one that gained.
pub fn may_have_stalled(rival: Track) -> Bool {
  backlog_of(rival) > rival.profile.settings.hold_ns and not rival.clock.is_confirmed()
}

// A backlog gains on the clock as it drains, and would seem on time at each whole wrap of delay.
pub fn has_drained(rival: Track, now: Estimate) -> Bool { rival.clock.is_steady_at(now) }

// Whether a device has been seen waiting for its samples, level with the rival's clock, over
// `hold_ns`. `has_drained` doesn't show that, since a backlog also stops gaining if its link
// stalls.
pub fn has_caught_up(rival: Track, now: Estimate) -> Bool {
  settings = rival.profile.settings
  slack = settings.shortest_restart_ns
  batches = rival.held()
  if batches.is_empty() { return false }

  pace = (rival.newest.ticket.arrival - rival.first.arrival) / batches.size
  var first_wait: Wide? = none
  for i, held in batches {
    from = i128(held.ticket.arrival)
    to = if batches.get(i + 1) is some(next) { i128(next.ticket.arrival) } else { now }
    length = rival.profile.counter.duration(held.ticket.count)

    // A wait lasts as long as a batch. If that's long, a clear break in the pace has to do.
    is_wait = to - from >= min(length - settings.jitter_ns, max(2 * i128(pace), slack))
    if not is_wait or rival.lateness_of(held) > slack { continue }

    // A longer silence may be the link's. Once it has ended, it counts as a moment between bursts.
    if i == batches.size - 1 and to - from > length { break }
    until = if to - from > length + slack { from } else { to }
    since = first_wait else from
    if until - since >= settings.hold_ns { return true }
    first_wait = since
  }

  false
}
