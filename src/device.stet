// One device's current run, and the batches that may or may not belong to it.

import ./counter { Wide }
import ./doubt
import ./events { Arrival }
import ./line { Estimate }
import ./queue { Ticket }
import ./timeline { Timeline }
import ./track { Profile, Track }

pub type Device {
  profile: Profile,
  run: Track? = none,
  // Tracks that wait for a verdict, oldest first.
  rivals: Deque<Track> = Deque(),
  pub readonly last_arrival: Arrival = 0,
}

// A time at which every batch is overdue.
const end_of_time: Estimate = 1 << 100

// Only this many of the newest rivals are searched, so that a device which sends garbage, and makes
// a rival of each batch, can't slow the collector down.
const rivals_searched = 8

pub fn Device.new(profile: Profile) -> Device { Device { profile } }

pub fn Device.push(edit self, ticket: Ticket) {
  @last_arrival = ticket.arrival
  edit run = @run else {
    @run = Track(@profile, ticket)
    return
  }

  // Rivals come first, since a restarted counter can pass the point where the old one stopped.
  newest = @rivals.size - 1
  for i in reverse first_searched(@rivals)..@rivals.size {
    // A later part of a backlog can land near the end of an earlier one, a whole wrap on.
    edit rival = @rivals[i]
    is_cut_short = i < newest and not rival.clock.is_confirmed()
    if is_cut_short and not rival.is_followed_by(ticket.counter) { continue }
    if rival.offer(ticket) { return }
  }

  if not run.offer(ticket) { @rivals.push_back(Track(@profile, ticket)) }
}

pub fn Device.release(edit self, now: Estimate, edit timeline: Timeline) {
  edit run = @run else return
  settle_doubts(edit run, edit @rivals, now, edit timeline)
  run.review_guess(now)

  // A rival may turn out to fill a gap, so the run waits for it.
  is_sure = run.clock.is_settled() and @rivals.is_empty()
  hold = if is_sure { @profile.settings.hold_ns } else { @profile.settings.max_hold_ns }
  run.release(now - hold, edit timeline)
}

// Releases all that's held, and forgets the run.
pub fn Device.flush(edit self, edit timeline: Timeline) {
  @release(end_of_time, edit timeline)
  self = Device(@profile)
}

// Acts on the verdict for each rival in turn, until one has to wait.
fn settle_doubts(
  edit run: Track,
  edit rivals: Deque<Track>,
  now: Estimate,
  edit timeline: Timeline,
) {
  while not rivals.is_empty() {
    latest = rivals[rivals.size - 1]
    match doubt.judge(run, rivals[0], latest, alive_at(run, rivals, now), sequel_at(rivals), now) {
      :wait => return
      :same_run(index) if rivals[0].fits_at(index) => run.absorb(rivals.remove(0), index)
      :stray => rivals.remove(0).reject(edit timeline)
      // A run that has used up its indexes ends too.
      :restart | :same_run(_) => {
        run.review_guess(now)
        run.release(end_of_time, edit timeline)
        run = rivals.remove(0)
      }
    }
  }
}

// The latest arrival that was on time by the run's clock, whichever track it went to.
fn alive_at(run: Track, rivals: Deque<Track>, now: Estimate) -> Wide {
  for i in reverse first_searched(rivals)..rivals.size {
    if doubt.vouches_at(run, rivals[i], now) is some(time) { return max(time, run.on_time_at) }
  }

  run.on_time_at
}

// When the rivals after the first began at the latest, if they're the rest of its backlog.
fn sequel_at(rivals: Deque<Track>) -> Estimate? {
  var time: Estimate? = none
  for i in reverse 1..min(rivals.size, rivals_searched) {
    // A rival that was still getting batches wasn't cut short by this one.
    is_sequel = rivals[i].first.arrival >= rivals[i - 1].newest.ticket.arrival

    // The sequel may begin with a batch that was overtaken.
    overlap = rivals[i].profile.settings.hold_ns
    time = if is_sequel { rivals[i].began_by(time) + overlap } else { none }
  }

  time
}

fn first_searched(rivals: Deque<Track>) -> Size { max(rivals.size - rivals_searched, 0) }
