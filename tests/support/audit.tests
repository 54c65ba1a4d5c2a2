// Checks the rules that revisions must always keep, from a restorer's events alone.

import ../../src/events { DeviceId, Event, Revision, Samples, Times }
import ./collector { Dated }

// `times` are the ones to trust, which are a locked batch's own or a revision's.
data Placed { id: Int, run: Int, count: Int, arrival: Int, released_at: Int, times: Times? }

// The batches of a device's latest run, and the positions of those that are owed a revision.
type Run { placed: List<Placed> = [], owed: Deque<Int> = Deque() }

pub type Audit { within: Int, runs: Map<DeviceId, Run> = Map() }

pub fn Audit.new(revise_within_ns: Int) -> Audit { Audit { within: revise_within_ns } }

// Checks what a call gave at the time `now`.
pub fn Audit.check(edit self, events: [Event], now: Int) {
  for event in events {
    match event {
      :new_run(new_run) => {
        @runs.get_or_insert(new_run.device, Run {}).expect_ended()
        @runs[new_run.device] = Run {}
      }
      :samples(samples) =>
        @run_of(samples.batch.device).place(samples, now, is_revising: @within > 0)
      :revision(revision) => @run_of(revision.device).revise(revision)
      :gap(_) | :unplaced(_) => {}
    }
  }

  for _, run in @runs {
    expect run.owed.all(at => i128(now) - run.placed[at].released_at < @within)
  }
}

// Checks what a flush gave.
pub fn Audit.check_flush(edit self, events: [Event]) {
  @check(events, Int.max_value())
  for _, run in @runs { run.expect_ended() }
}

fn Audit.run_of(self, device: DeviceId) -> edit Run {
  @runs.get(device) else panic("a new run comes first")
}

fn Run.place(edit self, samples: Samples, now: Int, is_revising: Bool) {
  count = samples.times_ns.size
  is_locked = samples.quality == :locked
  times = Times { first_ns: samples.times_ns[0], last_ns: samples.times_ns[count - 1] }
  if is_revising and not is_locked { @owed.push_back(@placed.size) }
  @placed.push(Placed {
    id: samples.id,
    run: samples.run,
    count,
    arrival: samples.batch.arrival_ns,
    released_at: now,
    times: if is_locked { times } else { none },
  })
}

fn Run.revise(edit self, revision: Revision) {
  at = @owed.pop_front() else panic("a revision wasn't owed")
  placed = @placed[at]
  expect revision.id == placed.id and revision.run == placed.run
  expect (revision.times is not none) == (revision.outcome is :bridged | :extended | :guessed)
  @placed[at].times = revision.times
}

fn Run.expect_ended(self) {
  expect @owed.is_empty()

  var latest: Int? = none
  for placed in @placed {
    Times { first_ns, last_ns } = placed.times else continue
    expect latest is not some(time) or time < first_ns
    expect first_ns <= last_ns - (placed.count - 1) and last_ns <= placed.arrival
    expect placed.count > 1 or first_ns == last_ns
    latest = last_ns
  }
}

pub fn without_revisions(events: [Event]) -> List<Event> {
  events.filter(event => event is not :revision(_))
}

// Checks a whole recording, which was flushed at `until`.
pub fn audit_log(log: [Dated], within: Int, until: Int) {
  var audit = Audit(within)
  for call in log.chunks_by(dated => dated.at) {
    events = call.map(dated => dated.event)
    if call[0].at < until { audit.check(events, call[0].at) } else { audit.check_flush(events) }
  }

  audit.check_flush([])
}
