// Could this be a new boot? A boot's counter begins from zero, so there are two signs of one. The
// counter may be at zero or have crossed it, and there may have been time for it to count up from
// zero since the run's newest sample. A wrap can give both, so neither is proof.

import ./counter { Counter, Distance, Wide }
import ./line { Estimate }
import ./logger { Profile }
import ./queue { Held }
import ./survey { Reach }
import ./timeline { Ticket }
import ./track { Track }

// The first sign is in the counter.

// Whether a reading is one that a boot's first batches would have.
pub fn is_near_zero(profile: Profile, reading: u64) -> Bool {
  profile.counter.uptime(reading) <= profile.max_jump_ns()
}

// Whether going back that many samples from a reading passes the counter's zero.
pub fn passes_zero(counter: Counter, samples: Distance, reading: u64) -> Bool {
  counter.duration(samples) > counter.uptime(reading)
}

// The same, except that stopping just at zero may count too. That's when the reading's uptime isn't
// a whole number of nanoseconds, and so is rounded down.
pub fn passes_rounded_zero(counter: Counter, samples: Wide, reading: u64) -> Bool {
  samples > counter.samples_in(counter.uptime(reading))
}

// Whether that many samples are missing before a reading, or none are, and they're too few and too
// far from zero for a boot to have begun among them.
pub fn cannot_be_in_gap(profile: Profile, samples: Wide, reading: u64) -> Bool {
  samples <= profile.counter.samples_in(profile.max_jump_ns())
    and not passes_rounded_zero(profile.counter, samples, reading)
}

// Whether the counter jumps across zero in a track's backlog, or back to just after it. A restart
// there needn't add any delay, since the backlog can gain all that it took.
fn jumps_to_zero_in_backlog(track: Track, held: Held) -> Bool {
  claim if held.index == track.newest.end() { not result }

  if not track.is_draining { return false }

  jump = held.index - track.newest.end()
  passes_zero(track.profile.counter, jump, held.ticket.counter)
    or (jump < 0 and is_near_zero(track.profile, held.ticket.counter))
}

// The second sign is that there was time.

// A batch that has just come has only its arrival to go by, which allows for any delay.
pub fn had_time_by_arrival(run: Track, ticket: Ticket) -> Bool {
  had_time_by(run, ticket.counter, ticket.arrival)
}

// A rival has a clock of its own, which leaves out the delay that it has since made up.
pub fn had_time_by_own_clock(run: Track, rival: Track) -> Bool {
  had_time_by(run, rival.first.counter, rival.time_of(0))
}

// Whether a counter that had this reading at `time` could have started from zero after the run's
// newest sample.
fn had_time_by(run: Track, reading: u64, time: Estimate) -> Bool {
  counter = run.profile.counter
  uptime = counter.uptime(reading)
  booted_at = time - uptime
  booted_at + run.leeway(counter.duration(run.newest.end()) + uptime)
    >= run.time_of(run.newest.end())
}

// Each of the rest puts the signs together for one case.

// Whether a batch that the run would take on trust may be a boot's first, which has landed just
// where the run's backlog has got to.
pub fn may_begin_in_run(run: Track, held: Held) -> Bool {
  jumps_to_zero_in_backlog(run, held)
    and had_time_by_arrival(run, held.ticket)
    and run.is_late_enough_for_a_restart(held)
}

// Whether a batch that a rival would take on trust may be a boot's first, while the rival is left
// over from the run. It is if it carries the run on, and may be if it's a lone batch.
pub fn may_begin_in_rival(run: Track, rival: Track, held: Held) -> Bool {
  counter = run.profile.counter
  reading = held.ticket.counter
  goes_to_zero = if run.ends_at_reading(rival.first.counter) {
    jumps_to_zero_in_backlog(rival, held)
  } else {
    rival.is_lone()
      and is_near_zero(run.profile, reading)
      and counter.uptime(reading) <= counter.uptime(rival.first.counter)
  }

  goes_to_zero and had_time_by_arrival(run, held.ticket)
}

// Whether a rival may be an early part of a new boot's shuffled backlog.
pub fn may_begin_shuffled(run: Track, rival: Track, reach: Reach) -> Bool {
  reach.goes_beyond(rival)
    and is_near_zero(run.profile, reach.first.ticket.counter)
    and had_time_by_own_clock(run, rival)
}

// Whether a batch is a boot's first, and no repeat. It's just at zero, where none of the run's
// would have begun. `behind` is how many samples lie between it and the run's newest batch.
pub fn surely_begins_with(counter: Counter, ticket: Ticket, behind: Wide) -> Bool {
  counter.uptime(ticket.counter) == 0 and behind % ticket.count != 0
}
