part of timeline

proof fn revisions_change_nothing_else(events: [Event], added: [Event], pushed: [Pushed]) {
  require promises.reports_every_break(events, pushed)
    and every event in added { event is :revision(_) }
  claim promises.reports_every_break(events + added, pushed)
  claim every device: DeviceId {
    promises.last_placed(events + added, device) == promises.last_placed(events, device)
  }

  if not added.is_empty() {
    revisions_change_nothing_else(events, added[..added.size - 1], pushed)
  }
}

// A device with no ledger is owed nothing.
pub proof fn shows_what_is_owed(timeline: Timeline) {
  claim promises.revises_in_turn(timeline.events(), timeline.gives_revisions)
  claim every device: DeviceId {
    timeline.has_ledger(device)
      or promises.owes_nothing(timeline.events(), device, timeline.gives_revisions)
  }
}
