part of device

proof fn first_and_rest(rivals: [Track]) {
  require not rivals.is_empty()
  claim every ticket: Ticket {
    copies_among(rivals, ticket)
      == rivals[0].copies(ticket) + copies_among(rivals.without(0), ticket)
  }
}

proof fn counts_the_change(before: [Track], after: [Track], at: Size) {
  require at < before.size and after.size == before.size
  require every i in 0..before.size { i == at or identical(after[i], before[i]) }
  claim every ticket: Ticket {
    copies_among(after, ticket) - after[at].copies(ticket)
      == copies_among(before, ticket) - before[at].copies(ticket)
  }
}

proof fn holds_all_that_wait(device: Device, timeline: Timeline, cutoff: Int) {
  require device.is_in_step_with(timeline)
  require every ticket: Ticket {
    if ticket.arrival <= cutoff { device.copies(ticket) == 0 }
  }

  claim timeline.has_released_up_to(device.profile, cutoff)

  prove every id: BatchId {
    if timeline.is_waiting(id) and timeline.pushed[id].profile == device.profile {
      timeline.ticket_of(id) is some(ticket) and device.copies(ticket) == 1
    }
  }
}

pub proof fn others_stay_in_step(id: DeviceId, before: Timeline, after: Timeline) {
  require after.has_only_released(id, before)
  claim every other: Device {
    if other.profile.device != id and other.is_in_step_with(before) { other.is_in_step_with(after) }
  }

  claim every other: DeviceId {
    other == id or after.last_run(other) == before.last_run(other)
  }
}

pub proof fn others_stay_kept(id: DeviceId, start: Timeline, before: Timeline, after: Timeline) {
  require after.has_only_released(id, before)
  claim every other: Device {
    every run: Track {
      if other.profile.device != id and other.has_kept(run, before, start) {
        other.has_kept(run, after, start)
      }
    }
  }
}

pub proof fn was_kept_from_the_start(
  was: Device,
  device: Device,
  start: Timeline,
  before: Timeline,
  after: Timeline,
) {
  require before.last_run(was.profile.device) == start.last_run(was.profile.device)
  require if was.unbroken_run(after) is some(run) { device.has_kept(run, after, before) }
  claim if was.unbroken_run(after) is some(run) { device.has_kept(run, after, start) }
}

pub proof fn stay_kept_on_delivery(start: Timeline, before: Timeline, after: Timeline) {
  require after.events() == before.events()
  claim every was: Device {
    if was.unbroken_run(after) is some(run) { identical(was.unbroken_run(before), run) }
  }

  claim every device: Device {
    every run: Track {
      if device.has_kept(run, before, start) { device.has_kept(run, after, start) }
    }
  }

  losses_stay(before, after)
}
