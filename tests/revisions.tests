// A batch that isn't locked is followed by a revision, which has better times if the clock becomes
// known.

import random
import ../src/events { Revision }
import ../src/logger { Logger }
import ./support/audit { audit_log }
import ./support/bench { Bench, opened_with }
import ./support/collector { Dated, Ending }
import ./support/log { Group, groups_in, released_at, revisions_in }
import ./support/loggers { ms, narrow, second }
import ./support/networks { draw_network }

fn revising(batches: Int, within: Int = 7200 * second) -> Bench {
  var bench = opened_with(batches)
  bench.settings.revise_within_ns = within
  bench
}

fn after_five_minutes_down(batches: Int, within: Int = 7200 * second) -> Bench {
  var bench = revising(0, within)
  bench.drain(batches, from: 1300 * second, pace: 10 * ms)
  bench
}

// Whether just the outcomes that should have times do, and those are within 1 ms of the truth.
fn are_right(bench: Bench, log: [Dated]) -> Bool {
  taken = Map.of_pairs(log.filter_map(dated => if dated.event is :samples(samples) {
    (samples.id, samples.batch.values[0])
  } else {
    none
  }))

  revisions_in(log).all(given => {
    Revision { id, outcome, times, .. } = given.revision
    if outcome is :stepped | :run_ended | :expired { return times is none }
    times is some(new) and bench.error_of(taken.get(id) else panic("it was released"), new) <= ms
  })
}

test "a backlog that opens a run is dated back from the first locked sample" {
  var bench = revising(0)
  bench.period_ns = ms + 50
  bench.drain(6000, from: 1300 * second, pace: 10 * ms)
  log = bench.record(until: 1700 * second)
  expect released_at(log, 3183) == 1337_500 * ms
  expect groups_in(log) == [Group { first: 0, last: 3182, outcome: :extended, at_ms: 1457_500 }]
  expect are_right(bench, log) and revisions_in(log)[0].revision.times?.first_ns == 1000 * second

  bench.settings.revise_within_ns = 0
  expect bench.record(until: 1700 * second) == log.filter(dated => dated.event is not :revision(_))
}

test "an hour's backlog is bridged, though the crystal's rate has changed" {
  var bench = revising(2000)
  bench.period_ns = ms - 10
  bench.drain(42_000, from: 4800 * second, pace: 5 * ms)
  log = bench.record(until: 5500 * second)
  at_ms = released_at(log, 39_749) / ms + 120_000
  expect groups_in(log) == [Group { first: 2000, last: 39_748, outcome: :bridged, at_ms }]
  expect are_right(bench, log)
}

test "a stretch with a pause in it is stepped" {
  var bench = revising(600)
  bench.pause(30 * second)
  bench.send_promptly(9000)
  log = bench.record(until: 2100 * second)
  at_ms = released_at(log, 6592) / ms + 120_000
  expect groups_in(log) == [Group { first: 600, last: 6591, outcome: :stepped, at_ms }]
  expect are_right(bench, log)
}

test "batches that dating back would put after their arrivals end there" {
  var bench = revising(20)
  bench.pause(30 * second)
  bench.send_promptly(9000)
  log = bench.record(until: 2100 * second)
  at_ms = released_at(log, 5961) / ms + 120_000
  expect groups_in(log) == [Group { first: 0, last: 5960, outcome: :extended, at_ms }]
  expect are_right(bench, log)
  for id, given in revisions_in(log)[..20] {
    expect given.revision.times?.last_ns == (1000_099 + 100 * id) * ms
  }
}

test "batches expire one by one, and a locked batch brings the rest forward" {
  bench = after_five_minutes_down(6000, within: 10 * second)
  log = bench.record(until: 1700 * second)
  revisions = revisions_in(log)
  expect revisions[0].at == 1320 * second and are_right(bench, log)
  for id, given in revisions[..1726] {
    expect given.revision.id == id and given.revision.outcome == :expired
    expect given.at == released_at(log, id) + 10 * second
  }

  expect revisions.size == 3183
  expect groups_in(log).last()
    == Group { first: 1726, last: 3182, outcome: :extended, at_ms: 1337_500 }
}

test "batches that a gap cuts off from the locked ones are guessed" {
  var bench = after_five_minutes_down(1000)
  bench.lose_samples(100)
  bench.drain(5000, from: 1310 * second, pace: 10 * ms)
  log = bench.record(until: 1700 * second)
  at_ms = released_at(log, 3182) / ms + 120_000
  expect groups_in(log) == [
    Group { first: 0, last: 999, outcome: :guessed, at_ms },
    Group { first: 1000, last: 3181, outcome: :extended, at_ms },
  ]
  expect are_right(bench, log)
}

test "a restart gives what's owed, before the new run" {
  var bench = after_five_minutes_down(3500)
  bench.restart(1370 * second - bench.now)
  bench.send_promptly(600)
  log = bench.record(until: 1700 * second)
  expect groups_in(log) == [Group { first: 0, last: 3182, outcome: :extended, at_ms: 1379_250 }]
  expect are_right(bench, log)
  expect log.find_last_where(dated => dated.event is :revision(_)) is some(at)
    and log[at + 1].event is :new_run(new_run)
    and new_run.run == 2
}

test "a flush or a removal ends the run, with no times for what's still waiting" {
  bench = after_five_minutes_down(2000)
  log = bench.record(until: 1331 * second, each(Ending.all))
  expect groups_in(log) == [Group { first: 0, last: 1999, outcome: :run_ended, at_ms: 1331_000 }]
  expect are_right(bench, log)
}

test "a restart gives what's owed at its verdict, though the new run is still held" {
  var bench = after_five_minutes_down(3500)
  bench.restart(1370 * second - bench.now)
  bench.send_promptly(2)
  log = bench.record(until: 1700 * second)
  expect released_at(log, 3500) == 1380_250 * ms
  expect groups_in(log) == [
    Group { first: 0, last: 3182, outcome: :extended, at_ms: 1379_250 },
    Group { run: 2, first: 3500, last: 3501, outcome: :run_ended, at_ms: 1700_000 },
  ]
}

test "a long loss that's only found at a release gives the revisions that are owed" {
  var bench = opened_with(0, Logger { ..narrow, counter_bits: 11, max_drift_ppm: 50_000 })
  bench.settings.longest_congestion_ns = 500 * ms
  bench.settings.revise_within_ns = 7200 * second
  bench.send_promptly(2)
  bench.lose(8)
  bench.send_promptly(2)
  expect groups_in(bench.record(until: 1020 * second)) == [
    Group { first: 0, last: 1, outcome: :run_ended, at_ms: 1011_099 },
    Group { run: 2, first: 2, last: 3, outcome: :run_ended, at_ms: 1020_099 },
  ]
}

test "a clock that's being fitted afresh dates a backlog at the rate that it had" {
  var bench = revising(0)
  bench.period_ns = ms + 50
  bench.drain(3600, from: 1300 * second, pace: 10 * ms)

  // These gain on the fit, which begins again with no drift.
  bench.send(10, i => -(i + 1) * 10 * ms)
  log = bench.record(until: 1362 * second)
  opening = log.filter(dated => dated.event is not :revision(revision) or revision.id <= 3182)
  expect groups_in(opening) == [Group { first: 0, last: 3182, outcome: :extended, at_ms: 1362_000 }]
  expect are_right(bench, opening)
}

test "revisions keep their rules through backlogs, losses, pauses and restarts" (seed: u32) {
  var rng = random.new(seed)
  var bench = draw_network(edit rng)
  until = bench.now + 20 * second
  log = bench.record(until)
  audit_log(log, bench.settings.revise_within_ns, until)
  bench.settings.revise_within_ns = 0
  expect bench.record(until) == log.filter(dated => dated.event is not :revision(_))
}
