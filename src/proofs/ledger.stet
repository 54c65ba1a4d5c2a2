part of ledger

proof fn takes_its_turn(events: [Event], event: Event, is_on: Bool) {
  require promises.revises_in_turn(events, is_on) and promises.is_in_turn(events, event, is_on)
  claim promises.revises_in_turn(events + [event], is_on)
}

spec fn concerns(event: Event, device: DeviceId) -> Bool {
  (event is :samples(samples) and samples.batch.device == device)
    or (event is :revision(revision) and revision.device == device)
}

proof fn ignores(events: [Event], added: [Event], device: DeviceId) {
  require every event in added { not concerns(event, device) }
  claim unrevised(events + added, device) == unrevised(events, device)
  claim every ledger: Ledger {
    if ledger.accounts_for(events, device) { ledger.accounts_for(events + added, device) }
  }

  if not added.is_empty() { ignores(events, added[..added.size - 1], device) }
}

// Only one device's ledger has to change for events that concern no other.
proof fn account_for_one(
  was: Map<DeviceId, Ledger>,
  ledgers: Map<DeviceId, Ledger>,
  events: [Event],
  added: [Event],
  device: DeviceId,
  is_on: Bool,
) {
  require account_for(was, events, is_on) and promises.revises_in_turn(events + added, is_on)
  require differ_only_at(device, was, ledgers)
  require every other: DeviceId {
    other == device or every event in added { not concerns(event, other) }
  }

  require match ledgers.get(device) {
    some(ledger) => ledger.accounts_for(events + added, device)
    none => owes_nothing(events + added, device, is_on)
  }

  claim account_for(ledgers, events + added, is_on)

  prove every other: DeviceId {
    if other != device {
      match ledgers.get(other) {
        some(ledger) => ledger.accounts_for(events + added, other)
        none => owes_nothing(events + added, other, is_on)
      }
    }
  } by {
    ignores(events, added, other)
  }
}

pub spec fn differ_only_at(
  device: DeviceId,
  was: Map<DeviceId, Ledger>,
  ledgers: Map<DeviceId, Ledger>,
) -> Bool {
  every other: DeviceId {
    other == device or identical(ledgers.get(other), was.get(other))
  }
}

pub proof fn account_for_a_notice(
  ledgers: Map<DeviceId, Ledger>,
  events: [Event],
  event: Event,
  is_on: Bool,
) {
  require account_for(ledgers, events, is_on)
  require event is :gap(_) | :unplaced(_)
    or (event is :new_run(new_run) and not ledgers.has(new_run.device))
  claim account_for(ledgers, events + [event], is_on)
}

// At most one notice comes before a batch.
pub proof fn account_for_notices(
  ledgers: Map<DeviceId, Ledger>,
  was: [Event],
  events: [Event],
  is_on: Bool,
) {
  require account_for(ledgers, was, is_on)
  require events == was
    or (events.last() is some(event)
      and events == was + [event]
      and (event is :gap(_) or (event is :new_run(new_run) and not ledgers.has(new_run.device))))
  claim account_for(ledgers, events, is_on)
}

pub proof fn account_for_a_batch(
  was: Map<DeviceId, Ledger>,
  ledgers: Map<DeviceId, Ledger>,
  events: [Event],
  samples: Samples,
  is_on: Bool,
) {
  spec device = samples.batch.device
  spec ledger = was.get(device) else Ledger(samples)

  require account_for(was, events, is_on) and differ_only_at(device, was, ledgers)
  require if is_on {
    ledger.run == samples.run
      and ledger.ends_by(times_of(samples).first_ns - 1)
      and ledgers.get(device) is some(next)
      and next.has_added(samples, ledger)
  } else {
    not ledgers.has(device) and every event in events { event is not :revision(_) }
  }

  require not is_on or was.has(device) or every event in events {
    locked_times(event, device, samples.run) is none
      and revised_times(event, device, samples.run) is none
  }

  claim account_for(ledgers, events + [:samples(samples)], is_on)

  if is_on and ledgers.get(device) is some(next) { adds_a_batch(ledger, next, events, samples) }

  takes_its_turn(events, :samples(samples), is_on)
}

proof fn adds_a_batch(was: Ledger, ledger: Ledger, events: [Event], samples: Samples) {
  spec device = samples.batch.device

  require was.accounts_for(events, device) and ledger.has_added(samples, was)
  require was.run == samples.run and was.ends_by(times_of(samples).first_ns - 1)

  claim ledger.accounts_for(events + [:samples(samples)], device)
  claim promises.is_in_turn(events, :samples(samples), true)
}

pub proof fn account_for_an_end(
  was: Map<DeviceId, Ledger>,
  ledgers: Map<DeviceId, Ledger>,
  events: [Event],
  device: DeviceId,
  is_on: Bool,
) {
  require account_for(was, events, is_on) and differ_only_at(device, was, ledgers)
  require not ledgers.has(device) and (was.get(device) is not some(ledger) or ledger.is_empty())
  claim account_for(ledgers, events, is_on)
}

pub spec fn as_events(revisions: [Revision]) -> [Event] {
  revisions.map(revision => Event.revision(revision))
}

pub proof fn account_for_revisions(
  was: Map<DeviceId, Ledger>,
  ledgers: Map<DeviceId, Ledger>,
  events: [Event],
  revisions: [Revision],
  device: DeviceId,
) {
  require account_for(was, events, true) and differ_only_at(device, was, ledgers)
  require was.get(device) is some(ledger)
    and ledgers.get(device) is some(next)
    and next.has_given(revisions, device, ledger)
  claim account_for(ledgers, events + as_events(revisions), true)

  if was.get(device) is some(ledger) and ledgers.get(device) is some(next) {
    gives_in_turn(ledger, next, events, revisions, device, revisions.size)
  }

  account_for_one(was, ledgers, events, as_events(revisions), device, true)
}

proof fn gives_in_turn(
  was: Ledger,
  ledger: Ledger,
  events: [Event],
  revisions: [Revision],
  device: DeviceId,
  count: Int,
) {
  spec all = events + as_events(revisions)[..count]

  require 0 <= count <= revisions.size
  require promises.revises_in_turn(events, true)
    and was.accounts_for(events, device)
    and ledger.has_given(revisions, device, was)

  claim promises.revises_in_turn(all, true)
  claim count <= unrevised(events, device).size
    and unrevised(all, device) == unrevised(events, device)[count..]

  if count > 0 {
    gives_in_turn(was, ledger, events, revisions, device, count - 1)
    may_give_the_next(was, ledger, events, revisions, device, count - 1)
  }
}

proof fn may_give_the_next(
  was: Ledger,
  ledger: Ledger,
  events: [Event],
  revisions: [Revision],
  device: DeviceId,
  at: Int,
) {
  spec before = events + as_events(revisions)[..at]

  require 0 <= at < revisions.size
  require was.accounts_for(events, device) and ledger.has_given(revisions, device, was)
  require at <= unrevised(events, device).size
    and unrevised(before, device) == unrevised(events, device)[at..]

  claim promises.may_revise(before, revisions[at])

  spec revision = revisions[at]
  if revision.times is some(times) {
    prove every event in events {
      promises.keeps_its_place(revision, times, was.owed[at].ends_at, event)
    }

    prove every event in as_events(revisions)[..at] {
      promises.keeps_its_place(revision, times, was.owed[at].ends_at, event)
    }
  }
}
