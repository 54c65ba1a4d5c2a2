// Drives a restorer with what the benches sent, as a collector would.

import ../../restorer { Restorer }
import ../../src/events { DeviceId, Event }
import ../../src/logger { Logger }
import ./bench { Bench, Call }
import ./loggers { ms }

const release_period = 250 * ms

// An event, with the time of the call that gave it.
pub data Dated { event: Event, at: Int }
pub type Ending = flush | remove

// When the collector releases, and when it ends the runs. A batch that arrives at the very time of
// a release is pushed before it, unless the batch `just_misses` it.
pub data Timetable { releases: List<Int>, ends_at: Int, just_misses: Bool = false }

// A release every 250 ms from the first arrival, and the end in place of the first from `until` on.
pub fn regular_timetable(benches: [Bench], until: Int) -> Timetable {
  var releases = List<Int>(), now = until
  for bench in benches { now = min(now, bench.arrivals()[0].arrival) }
  while now < until {
    releases.push(now)
    now += release_period
  }

  Timetable { releases, ends_at: now }
}

// A release every 250 ms too, but not in the middle of a silence, which may last for days. The last
// one comes when the last batch has waited for the longest hold.
pub fn timetable_without_silences(bench: Bench) -> Timetable {
  deliveries = bench.arrivals()
  var releases = List<Int>(), now = deliveries[0].arrival
  for delivery in deliveries {
    for _ in 0..min((delivery.arrival - now) / release_period, 50) {
      now += release_period
      releases.push(now)
    }

    now = max(now, delivery.arrival - release_period)
  }

  last = deliveries[deliveries.size - 1].arrival + bench.settings.max_hold_ns
  Timetable { releases: releases + [last], ends_at: last + release_period, just_misses: true }
}

// The benches are devices 1, 2 and so on, under the first one's settings.
pub fn drive(benches: [Bench], timetable: Timetable, ending: Ending = :flush) -> List<Dated> {
  var restorer = Restorer(benches[0].settings), log = List<Dated>()
  var deliveries = benches.map(bench => Deque.of(bench.arrivals()))
  var plans = benches.map(bench => Deque.of(copy bench.plans))
  for i, bench in benches { restorer.add_device(u32(i + 1), bench.logger) }

  for now in timetable.releases {
    arrived_by = if timetable.just_misses { now - 1 } else { now }
    for i, bench in benches {
      device = u32(i + 1)
      while plans[i].first() is some(next) and next.at <= now {
        note(edit log, make(next.call, device, bench.logger, edit restorer), now)
        plans[i].pop_front()
      }

      while deliveries[i].first() is some(next) and next.arrival <= arrived_by {
        taken = bench.taken[next.batch]
        values = List.filled(taken.count, i32(next.batch))
        _ = restorer.push(device, taken.counter, next.arrival, values)
        deliveries[i].pop_front()
      }
    }

    note(edit log, restorer.release(now), now)
  }

  rest = if ending is :flush { restorer.flush() } else { restorer.remove_device(1) }
  note(edit log, rest, timetable.ends_at)
  log
}

fn make(call: Call, device: DeviceId, logger: Logger, edit restorer: Restorer) -> List<Event> {
  match call {
    :set_delay(ns) => {
      restorer.set_link_delay(device, ns)
      []
    }
    :flush => restorer.flush()
    :remove_and_add => {
      events = restorer.remove_device(device)
      restorer.add_device(device, logger)
      events
    }
  }
}

fn note(edit log: List<Dated>, take events: List<Event>, at: Int) {
  for event in take events { log.push(Dated { event, at }) }
}
