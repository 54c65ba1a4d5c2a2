// Batches whose counters belong together, with the clock that's fitted to them. A track puts them
// in order, and holds them until they're due.
//
// This file has the type and what can be read from it. Batches come in by track/admit.stet and go
// out by track/release.stet, and track/guesses.stet marks those that rest on a guess.

part proofs/track, track/admit, track/guesses, track/release

import ./boot
import ./clock { Clock }
import ./counter {
  Counter, Distance, Index, Span, Wide, leads_back, leads_on, max_index, takes_longer,
  wraps_are_invisible,
}
import ./events { Arrival, BatchId, Quality, Samples, max_time }
import ./guess { Guess }
import ./line { Estimate, Point, rises }
import ./logger { Profile }
import ./promises
import ./queue { Due, Held, Queue, copies_in }
import ./timeline { Count, Link, Proposal, Ticket, Time, Timeline }

pub type Track {
  pub readonly profile: Profile,
  pub readonly clock: Clock,
  // The batch that began the track, which its indexes count from.
  pub readonly first: Ticket,
  // The batch that reaches furthest, whether or not it has been released.
  pub readonly newest: Held,
  // The arrival of the latest new batch that was within the clock's leeway.
  pub readonly on_time_at: Arrival,
  // Whether the newest batch may have come in a backlog.
  pub readonly is_draining: Bool = true,
  // The fewest samples by which a batch has taken the track further, which shows how often the
  // device sends.
  pub readonly shortest_step: Distance? = none,
  queue: Queue,
  // Of the held batches that weren't late enough for a restart, the one that reaches furthest. It
  // shows that the device didn't pause before it.
  voucher: Held?,
  // The last batch of the run that was given times.
  pub readonly released: Held? = none,
  // The latest jump in the counter that a restart could explain.
  guess: Guess? = none,
  // Old samples may be mixed in with the batches up to this one.
  mixed_up_to: BatchId? = none,
}
  claim @is_in_place(@newest) and every held in @items() { @is_in_place(held) }
  claim if @voucher is some(held) { @items().has(held) }
  claim @clock.settings == @profile.settings
  claim @clock.has_no_anchor_after(@profile.counter.duration(@newest.end() - 1))

pub fn Track.new(profile: Profile, ticket: Ticket) -> Track {
  claim result.profile == profile and result.first == ticket and result.is_rival()
  claim every other: Ticket {
    result.copies(other) == if other == ticket { 1 } else { 0 }
  }

  holding(profile, ticket, Held { ticket, index: 0 })
}

// A track with just one batch, whose index counts from `first`.
fn holding(profile: Profile, first: Ticket, held: Held) -> Track {
  proved require profile.counter.leads(first.counter, held.index, held.ticket.counter)

  clock = Clock(profile.settings, profile.max_drift_ppb, point_of(profile, held))
  var queue = Queue()
  queue.add(held)
  Track {
    profile,
    clock,
    first,
    newest: held,
    on_time_at: held.ticket.arrival,
    queue,
    voucher: held,
  }
}

// A batch can't leave its device before its last sample is taken, so that's the one to compare with
// its arrival.
fn point_of(profile: Profile, held: Held) -> Point {
  Point { device_ns: profile.counter.duration(held.end() - 1), collector_ns: held.ticket.arrival }
}

// When the clock says that a sample was taken.
pub fn Track.time_of(self, index: Distance) -> Estimate {
  @clock.line.time_at(@profile.counter.duration(index))
}

// How long after the clock says that a batch's last sample was taken it arrived.
pub fn Track.lateness_of(self, held: Held) -> Estimate {
  @clock.line.lateness(point_of(@profile, held))
}

// Whether a batch is so late that its device could have restarted or paused before it.
pub fn Track.is_late_enough_for_a_restart(self, held: Held) -> Bool {
  @lateness_of(held) > @profile.settings.shortest_restart_ns
}

// The batches that haven't been released, in the order of their samples.
pub fn Track.held(self) -> List<Held> { @queue.all() }
pub fn Track.earliest(self) -> Held? { @queue.get(0) }
pub fn Track.held_at(self, at: Int) -> Held? { @queue.get(at) }
pub fn Track.size(self) -> Int { @queue.size() }
pub fn Track.is_lone(self) -> Bool { @size() == 1 }

// The last held batch that begins at or before a sample, and the first that begins after it.
pub fn Track.around(self, index: Wide) -> (Held?, Held?) { @queue.around(index) }

// The index that a counter's reading has if it's within half a wrap of the newest batch's end.
pub fn Track.nearest_index(self, reading: u64) -> Distance {
  claim @leads_to(result, reading)

  last = @newest.ticket
  distance = @profile.counter.nearest_distance(last.counter, reading, last.count)
  @newest.index + distance
}

// Whether a reading is the one that the newest batch leads to, give or take whole wraps.
pub fn Track.ends_at_reading(self, reading: u64) -> Bool {
  @nearest_index(reading) == @newest.end()
}

// How far a batch can be from the clock without any suspicion of a restart.
pub fn Track.leeway(self, device_ns: Span) -> Wide {
  @clock.uncertainty(device_ns) + @profile.settings.shortest_restart_ns
}

// The rest of this file defines the terms that claims use.

// Whether a batch's index is where its counter leads.
pub spec fn Track.is_in_place(self, held: Held) -> Bool {
  @leads_to(held.index, held.ticket.counter)
}

pub spec fn Track.leads_to(self, index: Int, reading: u64) -> Bool {
  @profile.counter.leads(@first.counter, index, reading)
}

// The batches that haven't been released, in the order of their samples.
pub spec fn Track.items(self) -> [Held] { @queue.items() }

// How many of those have this ticket.
pub spec fn Track.copies(self, ticket: Ticket) -> Int { copies_in(@items(), ticket) }

// Whether nothing has been released, and no batch arrived before the first.
pub spec fn Track.is_rival(self) -> Bool {
  @released is none and every held in @items() { held.ticket.arrival >= @first.arrival }
}
