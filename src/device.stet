// One device's current run.

import ./counter { Wide }
import ./events { Arrival }
import ./timeline { Timeline }
import ./track { Profile, Ticket, Track }

pub type Device { profile: Profile, run: Track? = none, pub readonly last_arrival: Arrival = 0 }

// A time at which every batch is overdue.
const end_of_time: Wide = 1 << 100

pub fn Device.new(profile: Profile) -> Device { Device { profile } }

pub fn Device.push(edit self, ticket: Ticket, edit timeline: Timeline) {
  @last_arrival = ticket.arrival
  if edit @run is some(run) {
    if run.offer(ticket) { return }
    run.release(end_of_time, edit timeline)
  }

  @run = Track(@profile, ticket)
}

pub fn Device.release(edit self, now: Wide, edit timeline: Timeline) {
  edit run = @run else return
  settings = @profile.settings
  hold = if run.clock.is_settled() { settings.hold_ns } else { settings.max_hold_ns }
  run.release(now - hold, edit timeline)
}

// Releases all that's held, and forgets the run.
pub fn Device.flush(edit self, edit timeline: Timeline) {
  @release(end_of_time, edit timeline)
  self = Device(@profile)
}
