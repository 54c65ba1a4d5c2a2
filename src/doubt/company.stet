// What the later rivals show about the oldest.

part of doubt

// The oldest rival's position with only the wraps that leave it before the rest of its backlog.
// This is none if no rivals are the rest of it, or if that's too few wraps.
fn position_before_sequel(run: Track, rivals: Deque<Track>) -> Position? {
  proved require not rivals.is_empty()

  position = position_by(run, rivals[0], try sequel_at(rivals))
  if position.is_wraps_short(run) { none } else { position }
}

// When the rivals after the first began at the latest, if they're the rest of its backlog.
fn sequel_at(rivals: Deque<Track>) -> Estimate? {
  var time: Estimate? = none
  for i in reverse 1..min(rivals.size, rivals_searched) {
    // A rival that was still getting batches wasn't cut short by this one.
    is_sequel = rivals[i].first.arrival >= rivals[i - 1].newest.ticket.arrival

    // The sequel may begin with a batch that was overtaken.
    overlap = rivals[i].profile.settings.hold_ns
    time = if is_sequel { began_by(rivals[i], time) + overlap } else { none }
  }

  time
}

// When a rival's first sample was taken at the latest, if the last was taken by `deadline`. No
// earlier time than `-max_time` can be released.
fn began_by(rival: Track, deadline: Estimate?) -> Estimate {
  own = rival.time_of(0)
  length = rival.profile.counter.duration(rival.newest.end())
  max(min(own, (deadline else return own) - length), -max_time)
}

// The rival that was carried on last. Those that began after it may be stragglers.
fn last_heard(rivals: Deque<Track>) -> read Track {
  proved require not rivals.is_empty()

  var found = rivals.size - 1
  for i in first_searched(rivals)..rivals.size {
    if rivals[i].newest.ticket.id > rivals[found].newest.ticket.id { found = i }
  }

  rivals[found]
}

// The latest arrival that was on time by the run's clock, whichever track it went to.
fn Case.run_alive_at(self) -> Wide {
  for i in reverse first_searched(@rivals)..@rivals.size {
    rival = @rivals[i]
    if @survey.reach_of(rival).goes_beyond(rival) { continue }
    if has_drained(rival, @now) and position_of(@run, rival).is_on_time {
      return max(rival.first.arrival, @run.on_time_at)
    }
  }

  @run.on_time_at
}

// Whether any rival's earliest samples would leave no long loss after the run, as when old data is
// sent beside live data.
fn Case.may_be_filled_in(self) -> Bool {
  for i in 0..min(@rivals.size, rivals_searched) {
    earliest = @rivals[i].earliest() else continue
    from = position_of(@run, @rivals[i]).by_clock + earliest.index
    if not is_long_loss_to(@run, from) { return true }
  }

  false
}

// Whether later rivals carry on from this one, and none has its first batch too. They do if they
// join up with it within the hold, or are on its clock and don't begin from zero.
fn Case.has_company(self) -> Bool {
  profile = @rival.profile
  first = @rival.first
  joins_up = @reach.first.index < 0 or @reach.goes_beyond(@rival)
  var is_found = false
  for i in 1..min(@rivals.size, rivals_searched) {
    later = @rivals[i]
    position = position_of(@rival, later)
    if room.holds_any_of(later, -position.by_counter, first.count) { return false }

    is_soon = later.first.arrival - first.arrival < profile.settings.hold_ns
    agrees = position.is_on_time and not boot.is_near_zero(profile, later.first.counter)
    if (joins_up and is_soon) or agrees { is_found = true }
  }

  is_found
}
