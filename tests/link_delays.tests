// A link's measured delay is taken out of its logger's times.

import random
import ../restorer { Restorer }
import ../src/events { Gap, Samples, Times }
import ../src/settings { Settings }
import ./support/audit { audit_log }
import ./support/bench { Bench, Call, opened_with }
import ./support/collector { Dated, drive, regular_timetable }
import ./support/log { Group, batches_in, events_of, gaps_in, groups_in, released_at, revisions_in }
import ./support/loggers { ms, narrow, second }
import ./support/networks { draw_network }
import ./support/undelayed { earlier_by, expect_only_times_to_differ }

fn on_a_link(batches: Int, link_ns: Int = 40 * ms, set_to: Int? = 40 * ms) -> Bench {
  var bench = opened_with(0)
  bench.link_ns = link_ns
  if set_to is some(ns) { bench.plan(:set_delay(ns)) }
  bench.send_promptly(batches)
  bench
}

// Whether batches are locked in run 1, and within 0.1 ms of being that much early.
fn are_right(bench: Bench, batches: [Samples], early_by: Int = 0) -> Bool {
  batches.all(samples => {
    times = Times {
      first_ns: samples.times_ns[0] + early_by,
      last_ns: samples.times_ns[99] + early_by,
    }

    samples.run == 1
      and samples.quality == :locked
      and bench.error_of(samples.batch.values[0], times) <= ms / 10
  })
}

test "loggers on a fast link and a slow one agree" {
  near = on_a_link(600, link_ns: 2 * ms, set_to: 2 * ms)
  far = on_a_link(600)
  timetable = regular_timetable([near, far], until: 1070 * second)
  log = drive([near, far], timetable)
  for device, bench in [near, far] {
    batches = batches_in(log, u32(device + 1))
    expect batches.size == 600 and are_right(bench, batches)
    expect batches[0].times_ns[0] == 1000 * second
  }

  expect batches_in(log, 2)[0].batch.arrival_ns == 1000_139 * ms

  unset = drive([near, on_a_link(600, set_to: none)], timetable)
  expect batches_in(unset, 2)[0].times_ns[0] == 1000_040 * ms
  expect events_of(1, unset) == events_of(1, log)
}

test "a link's delay is taken out of both ends of a gap" {
  var bench = on_a_link(600)
  bench.lose_samples(500)
  bench.send_promptly(600)
  log = bench.record(until: 1130 * second)
  expect batches_in(log).size == 1200 and are_right(bench, batches_in(log))
  expect gaps_in(log) == [
    Gap {
      device: 1,
      run: 1,
      missing_samples: 500,
      after_ns: 1059_999 * ms,
      before_ns: 1060_500 * ms,
    },
  ]
}

test "a delay lasts through a restart and a flush, but not a removal" {
  call = each(none, some(Call.flush), some(Call.remove_and_add))
  var bench = on_a_link(600)
  if call is some(made) { bench.plan(made, at: 1070 * second) }
  bench.restart(1080 * second - bench.now)
  bench.send_promptly(600)
  first = batches_in(bench.record(until: 1150 * second))[600]
  expect first.run == 2
  expect first.times_ns[0]
    == if call is some(:remove_and_add) { 1080_040 * ms } else { 1080 * second }
}

test "a delay applies to the batches that are already held" {
  var bench = on_a_link(600, set_to: none)
  bench.plan(:set_delay(40 * ms), at: 1002 * second)
  log = bench.record(until: 1070 * second)
  batches = batches_in(log)
  expect released_at(log, 0) == 1004_139 * ms and batches[0].times_ns[0] == 1000 * second
  expect batches.size == 600 and are_right(bench, batches)
}

test "a delay that's lowered stretches one batch, and the run goes on" {
  var bench = on_a_link(600, link_ns: 25 * ms)
  bench.plan(:set_delay(25 * ms), at: 1030 * second)
  log = bench.record(until: 1070 * second)
  batches = batches_in(log)
  expect batches.size == 600 and gaps_in(log).is_empty()
  expect are_right(bench, batches[..288], early_by: 15 * ms) and are_right(bench, batches[289..])
  expect released_at(log, 288) == 1030_124 * ms and batches[288].times_ns[99] == 1028_899 * ms
  expect batches[288].quality == :adjusted
}

test "a delay that's raised squeezes batches until they catch up, and hands none back" {
  (link_ns, squeezed) = each((40 * ms, 1), (2050 * ms, 21), (60 * second, 600))
  var bench = on_a_link(1200, link_ns, set_to: none)
  bench.plan(:set_delay(link_ns), at: 1030 * second + link_ns)
  log = bench.record(until: 1190 * second)
  batches = batches_in(log)
  expect batches.size == 1200 and gaps_in(log).is_empty()
  expect are_right(bench, batches[..288], early_by: -link_ns)
  expect batches[288..288 + squeezed].all(samples => samples.quality == :adjusted)
  expect are_right(bench, batches[288 + squeezed..])
  expect batches.flat_map(samples => samples.times_ns).is_sorted()
}

test "a delay that's changed at a gap only changes the time across it" {
  delay = each(0, 80 * ms)
  var bench = on_a_link(600)
  bench.lose_samples(5000)
  bench.send_promptly(600)
  bench.plan(:set_delay(delay), at: 1064 * second)
  log = bench.record(until: 1135 * second)
  batches = batches_in(log)
  expect batches.size == 1200 and gaps_in(log).map(gap => gap.missing_samples) == [5000]
  expect are_right(bench, batches[..600])
  expect are_right(bench, batches[600..], early_by: delay - 40 * ms)
}

test "the longest delay doesn't shorten the hold" {
  log = on_a_link(600, set_to: 60 * second).record(until: 1070 * second)
  expect batches_in(log)[0].times_ns[0] == 940_040 * ms and released_at(log, 0) == 1004_139 * ms
}

test "a bad delay is refused, and changes nothing" {
  var restorer = Restorer(Settings {})
  restorer.add_device(1, narrow)
  restorer.set_link_delay(1, 40 * ms)
  for delay in [-1, 60 * second + 1, Int.min_value(), Int.max_value()] {
    expect restorer.set_link_delay(1, delay) fails :bad_delay
  }

  expect restorer.set_link_delay(2, -1) fails :unknown_device

  var log = List<Dated>()
  for i in 0..600 {
    at = (1000_139 + 100 * i) * ms
    _ = restorer.push(1, u64(100 * i), at, List.filled(100, i32(i)))
    log.append(restorer.release(at).map(event => Dated { event, at }))
  }

  log.append(restorer.flush().map(event => Dated { event, at: 1061 * second }))
  expect batches_in(log).size == 600 and are_right(on_a_link(600), batches_in(log))
}

// Whether there are revisions, and all have times within 0.1 ms of the truth.
fn are_revised_right(bench: Bench, log: [Dated]) -> Bool {
  revisions = revisions_in(log).map(given => given.revision)
  not revisions.is_empty() and revisions.all(revision => {
    revision.times is some(times) and bench.error_of(revision.id, times) <= ms / 10
  })
}

test "a backlog is revised without the delay" {
  var bench = on_a_link(0)
  bench.settings.revise_within_ns = 7200 * second
  bench.drain(6000, from: 1300 * second, pace: 10 * ms)
  log = bench.record(until: 1700 * second)
  expect batches_in(log).size == 6000 and are_right(bench, batches_in(log)[3182..])
  expect groups_in(log) == [Group { first: 0, last: 3181, outcome: :extended, at_ms: 1457_500 }]
  expect are_revised_right(bench, log)
}

// Its first 20 batches would be dated back to after their arrivals.
fn with_an_early_pause(set_to: Int?) -> Bench {
  var bench = on_a_link(20, set_to: set_to)
  bench.settings.revise_within_ns = 7200 * second
  bench.pause(30 * second)
  bench.send_promptly(9000)
  bench
}

test "a revised batch ends by its arrival less the delay" {
  bench = with_an_early_pause(set_to: 40 * ms)
  log = bench.record(until: 2100 * second)
  expect groups_in(log) is [group]
    and group == Group { first: 0, last: 5960, outcome: :extended, at_ms: group.at_ms }
  expect are_revised_right(bench, log)
  batches = batches_in(log)
  for id, given in revisions_in(log) {
    expect given.revision.times?.last_ns == batches[id].batch.arrival_ns - 40 * ms
  }
}

test "a delay that's set or corrected before a stretch ends puts all of it right" {
  var bench = with_an_early_pause(set_to: each(none, some(60 * second)))
  bench.plan(:set_delay(40 * ms), at: 1100 * second)
  expect are_revised_right(bench, bench.record(until: 2100 * second))
}

test "a delay that's changed after a stretch ends leaves its revisions alone" {
  var bench = with_an_early_pause(set_to: 40 * ms)
  unchanged = revisions_in(bench.record(until: 2100 * second))
  bench.plan(:set_delay(each(0, 60 * second)), at: 1700 * second)
  expect unchanged[0].at > 1700 * second
  expect revisions_in(bench.record(until: 2100 * second))[..5961] == unchanged
}

test "a batch that a change of delay stretched is stepped, since its sides disagree" {
  var bench = on_a_link(600, link_ns: 25 * ms)
  bench.settings.revise_within_ns = 7200 * second
  bench.plan(:set_delay(25 * ms), at: 1030 * second)
  expect groups_in(bench.record(until: 1160 * second))
    == [Group { first: 288, last: 288, outcome: :stepped, at_ms: 1150_124 }]
}

test "a steady delay just shifts the times, through backlogs, losses, pauses and restarts" (
  seed: u32,
) {
  var rng = random.new(seed)
  var bench = draw_network(edit rng)
  until = bench.now + 20 * second
  undelayed = bench.record(until)
  delay = rng.below(60 * second + 1) >> rng.below(16)
  bench.plan(:set_delay(delay))
  expect bench.record(until)
    == undelayed.map(dated => Dated { ..dated, event: earlier_by(delay, dated.event) })
}

test "a changing delay changes only times, and revisions keep their rules" (seed: u32) {
  var rng = random.new(seed)
  var bench = draw_network(edit rng), at = 1000 * second
  until = bench.now + 20 * second
  undelayed = bench.record(until)
  while at < until {
    bench.plan(:set_delay(rng.below(60 * second + 1) >> rng.below(20)), at)
    at += rng.below(30 * second)
  }

  log = bench.record(until)
  audit_log(log, bench.settings.revise_within_ns, until)
  expect_only_times_to_differ(log.map(dated => dated.event), undelayed.map(dated => dated.event))
}
