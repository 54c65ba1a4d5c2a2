// Chooses the track for a batch that has just arrived. That's its device's run, or a rival that
// waits for a verdict, or else a new rival of its own.

import ./boot
import ./events { Arrival }
import ./queue { Held }
import ./timeline { Ticket }
import ./track { Track }

// A rival is given by its position among them. The batch has its index in the track that it goes
// to.
pub type Route = run(Held) | rival(Size, Held) | new_rival

// Only this many rivals are ever searched, so that a device which sends garbage, and makes a rival
// of each batch, can't slow the collector down.
pub const rivals_searched = 8

// Where a search of the newest rivals begins.
pub fn first_searched(rivals: Deque<Track>) -> Size { max(rivals.size - rivals_searched, 0) }

pub fn route(run: Track, rivals: Deque<Track>, ticket: Ticket) -> Route {
  followed = last_followed(rivals, ticket.counter)
  in_run = place_in_run(run, ticket)
  run_goes_first =
    in_run is some(held) and goes_first(run, held, is_contested: followed is not none)
  if not run_goes_first and place_in_rivals(run, rivals, followed, ticket) is some((at, held)) {
    return :rival(at, held)
  }

  if in_run is some(held) { :run(held) } else { :new_rival }
}

// Of the rivals that a reading follows on from, the one that had a batch last. The others may have
// stopped there a wrap ago.
fn last_followed(rivals: Deque<Track>, reading: u64) -> Size? {
  claim if result is some(i) { i < rivals.size and rivals[i].ends_at_reading(reading) }

  var found: Size? = none, latest: Arrival = 0
  for i in first_searched(rivals)..rivals.size {
    arrival = rivals[i].newest.ticket.arrival
    if arrival >= latest and rivals[i].ends_at_reading(reading) { (found, latest) = (i, arrival) }
  }

  found
}

// Where the run would take a batch on trust, unless that may be a new boot's.
fn place_in_run(run: Track, ticket: Ticket) -> Held? {
  held = try run.place_on_trust(ticket)
  if boot.may_begin_in_run(run, held) { none } else { held }
}

// Whether the run gets a batch even if a rival would take it too. A rival that the batch follows on
// from normally comes first, or a straggler would carry off the batches after it. If it follows on
// from both, a restarted counter may be passing the point where the old one stopped, but only late.
fn goes_first(run: Track, held: Held, is_contested: Bool) -> Bool {
  proved require held.index == run.nearest_index(held.ticket.counter)

  if not run.expects(held) { return false }
  not is_contested
    or (held.index == run.newest.end() and not run.is_late_enough_for_a_restart(held))
}

// The rival that a batch follows on from, or if there's none, the newest that takes it on trust.
fn place_in_rivals(
  run: Track,
  rivals: Deque<Track>,
  followed: Size?,
  ticket: Ticket,
) -> (Size, Held)? {
  claim if result is some((at, held)) {
    at < rivals.size
      and held.ticket == ticket
      and held.index == rivals[at].nearest_index(ticket.counter)
  }

  for at in reverse first_searched(rivals)..rivals.size {
    // A later part of a backlog can land near the end of an earlier one, a whole wrap on.
    rival = rivals[at]
    is_cut_short = at < rivals.size - 1 and not rival.clock.is_confirmed()
    is_candidate = if followed is some(only) { at == only } else { not is_cut_short }
    if not is_candidate { continue }

    held = rival.place_on_trust(ticket) else continue
    are_unrelated = is_batch_left_over(run, rival, held)
      or is_rival_left_over(run, rival, ticket)
      or boot.may_begin_in_rival(run, rival, held)
    if not are_unrelated { return (at, held) }
  }

  none
}

// Whether a rival is a repeat of the run's last batch, and this one is too late to have come with
// it.
fn is_rival_left_over(run: Track, rival: Track, ticket: Ticket) -> Bool {
  profile = run.profile
  rival.is_lone()
    and ticket.arrival - rival.first.arrival
      >= profile.counter.duration(ticket.count) + profile.settings.hold_ns
    and run.ends_at_reading(ticket.counter)
}

// Whether a batch fits the run, and would make a young rival's clock earlier with no backlog to
// explain that. It may then be left over from the run, while the rival is a new boot.
fn is_batch_left_over(run: Track, rival: Track, held: Held) -> Bool {
  (rival.clock.is_confirmed() or rival.is_lone())
    and held.index != rival.newest.end()
    and -rival.lateness_of(held) > rival.profile.settings.jitter_ns
    and run.nearest_index(held.ticket.counter) <= run.newest.end()
}
