// Finds things among the events that a bench recorded.

import ../../src/events { DeviceId, Event, Gap, Outcome, Reason, Revision, Samples, Times }
import ./collector { Dated }
import ./loggers { ms }

pub fn device_of(event: Event) -> DeviceId {
  match event {
    :new_run(new_run) => new_run.device
    :samples(samples) => samples.batch.device
    :gap(gap) => gap.device
    :unplaced(unplaced) => unplaced.batch.device
    :revision(revision) => revision.device
  }
}

pub fn times_of(samples: Samples) -> Times {
  Times { first_ns: samples.times_ns[0], last_ns: samples.times_ns[samples.times_ns.size - 1] }
}

pub fn events_of(device: DeviceId, log: [Dated]) -> List<Dated> {
  log.filter(dated => device_of(dated.event) == device)
}

pub fn batches_in(log: [Dated], device: DeviceId = 1) -> List<Samples> {
  log
    .filter_map(dated => if dated.event is :samples(samples) { samples } else { none })
    .filter(samples => samples.batch.device == device)
}

pub fn gaps_in(log: [Dated]) -> List<Gap> {
  log.filter_map(dated => if dated.event is :gap(gap) { gap } else { none })
}

// The id of each batch that was handed back, and why it was.
pub fn handed_back_in(log: [Dated]) -> List<(Int, Reason)> {
  log.filter_map(dated => if dated.event is :unplaced(back) {
    (back.id, back.reason)
  } else {
    none
  })
}

// The id of each run's first batch.
pub fn openers_in(log: [Dated]) -> List<Int> {
  batches_in(log).chunks_by(samples => samples.run).map(run => run[0].id)
}

pub fn released_at(log: [Dated], id: Int) -> Int {
  log.first_where(dated => dated.event is :samples(samples) and samples.id == id)?.at
    else panic("it was released")
}

pub data Given { revision: Revision, at: Int }

pub fn revisions_in(log: [Dated]) -> List<Given> {
  log.filter_map(dated => if dated.event is :revision(revision) {
    Given { revision, at: dated.at }
  } else {
    none
  })
}

// Batches `first` to `last` of a run were revised in turn, with one outcome, and at one time.
pub data Group { run: Int = 1, first: Int, last: Int, outcome: Outcome, at_ms: Int }

pub fn groups_in(log: [Dated]) -> List<Group> {
  var groups = List<Group>()
  for given in revisions_in(log) {
    Revision { run, id, outcome, .. } = given.revision
    next = Group { run, first: id, last: id, outcome, at_ms: given.at / ms }
    if edit groups.last() is some(group)
        and Group { ..next, first: group.first, last: id - 1 } == group {
      group.last = id
    } else {
      groups.push(next)
    }
  }

  groups
}
