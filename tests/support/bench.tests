// A simulated logger and network. The logger knows when it really took each sample, so a test can
// compare the restorer's answers with the truth.

import ../../restorer { Restorer, default_settings }
import ../../src/events { DeviceId, Event, Quality, Times }
import ../../src/logger { Logger }
import ../../src/settings { Settings }
import ./log { released_at }
import ./loggers { ms, narrow, second }

// The truth about a batch. Its values are all its position in the bench's list of these.
data Taken { boot: Int, counter: u64, first_ns: Int, last_ns: Int }
data Delivery { batch: Int, arrival: Int }

// Something else that the collector does to the logger's device, and when.
pub type Call = set_delay(Int) | flush | remove_and_add
data Planned { call: Call, at: Int }

pub type Bench {
  logger: Logger,
  batch_size: Int,
  // The time of the next sample, and its number since the counter read 0.
  pub readonly now: Int = 1000 * second,
  pub readonly sample: Int,
  // A sample really takes this long, which is 40 ppm more than it should.
  pub period_ns: Int = ms + 40,
  pub settings: Settings = default_settings(),
  // The least delay of the link, which every batch has on top of its own.
  pub link_ns: Int = 0,
  boot: Int = 1,
  taken: List<Taken> = [],
  deliveries: List<Delivery> = [],
  plans: List<Planned> = [],
}

// The logger has been running for `uptime_ms` already, if it takes a sample each millisecond.
pub fn Bench.new(logger: Logger, uptime_ms: Int = 20_000, batch_size: Int = 128) -> Bench {
  Bench { logger, batch_size, sample: uptime_ms }
}

// The logger's crystal is exact, and it sends ten batches a second from 1000 s on.
pub fn opened_with(batches: Int, logger: Logger = narrow, uptime_ms: Int = 0) -> Bench {
  rate = Int(logger.samples_per_second)
  var bench = Bench(logger, uptime_ms * rate / 1000, batch_size: rate / 10)
  bench.period_ns = second / rate
  bench.send_promptly(batches)
  bench
}

// Takes a batch, and doesn't send it.
fn Bench.take_batch(edit self) {
  ticks = i128(@sample) * @logger.ticks_per_second / @logger.samples_per_second
  counter = u64(ticks % (i128(1) << @logger.counter_bits))
  last_ns = @now + (@batch_size - 1) * @period_ns
  @taken.push(Taken { boot: @boot, counter, first_ns: @now, last_ns })
  @now += @batch_size * @period_ns
  @sample += @batch_size
}

// Sends batches. `delay` is given each one's position among them, and returns none to lose it.
pub fn Bench.send(edit self, batches: Int, delay: fn(Int) -> Int?) {
  for i in 0..batches {
    @take_batch()
    if delay(i) is some(ns) { @deliver(@taken.size - 1, ns) }
  }
}

pub fn Bench.send_promptly(edit self, batches: Int) { @send(batches, _ => 0) }
pub fn Bench.lose(edit self, batches: Int) { @send(batches, _ => none) }

// Loses that many samples, which needn't be whole batches.
pub fn Bench.lose_samples(edit self, samples: Int) {
  @now += samples * @period_ns
  @sample += samples
}

// Sends batches that were kept back until the last was taken, at ten times their own pace, and then
// those that queued behind them.
pub fn Bench.send_backlog(edit self, batches: Int) {
  gain = @batch_size * ms * 9 / 10
  backlog = batches * @batch_size * ms
  @send(backlog / gain + 1, i => backlog - i * gain)
}

// Sends batches on a link that comes up at `from`, and carries one each `pace`. The first `resent`
// of them are the last ones that were taken.
pub fn Bench.drain(edit self, batches: Int, from: Int, pace: Int, resent: Int = 0) {
  first = @taken.size - resent
  for i in 0..batches {
    if i >= resent { @take_batch() }
    @deliver(first + i, max(from + i * pace - @taken[first + i].last_ns - @link_ns, 0))
  }
}

// Sends a backlog that takes `drain_ms` to drain at this pace, and then 15 s of prompt batches.
pub fn Bench.send_draining(edit self, drain_ms: Int, pace_ms: Int) {
  batches = drain_ms / pace_ms
  from = @now + (99 + batches * (100 - pace_ms)) * ms
  @drain(batches + 150, from, pace_ms * ms)
}

// Loses batches, and sends them after all from `wait` after the last was taken, one each `pace`.
pub fn Bench.fill_in_later(edit self, batches: Int, wait: Int, pace: Int) {
  first = @taken.size
  @lose(batches)
  for i in 0..batches {
    @deliver(first + i, @now + wait + i * pace - @taken[first + i].last_ns)
  }
}

// Sends the last few batches again, to arrive together this long after the last was taken.
pub fn Bench.resend(edit self, batches: Int, delay: Int) {
  for behind in reverse 0..batches {
    @deliver(@taken.size - 1 - behind, delay + behind * @batch_size * @period_ns)
  }
}

// How many batches have been sent, which is the position that the next will have among them.
pub fn Bench.sent(self) -> Int { @deliveries.size }

// Makes a batch that was sent arrive this much later, so that others overtake it.
pub fn Bench.hold_up(edit self, sent: Int, delay: Int) { @deliveries[sent].arrival += delay }

// Holds all that's been sent and is due from `from` on, and lets one through each `pace` from
// `until`. Returns how many it made later.
pub fn Bench.stall(edit self, from: Int, until: Int, pace: Int = ms) -> ignorable Int {
  var turn = until, kept = 0
  for edit delivery in @deliveries {
    if delivery.arrival < from { continue }
    if delivery.arrival < turn { (delivery.arrival, kept) = (turn, kept + 1) }
    turn += pace
  }

  kept
}

// Keeps back all that's been sent, to arrive in bursts with each one's last batch, `pace` apart.
// `size` is given each burst's number.
pub fn Bench.gather(edit self, pace: Int, size: fn(Int) -> Int) {
  var first = 0, burst = 0
  while first < @deliveries.size {
    end = min(first + size(burst), @deliveries.size)
    arrival = @deliveries[end - 1].arrival
    for at in first..end { @deliveries[at].arrival = arrival + (at - first) * pace }
    (first, burst) = (end, burst + 1)
  }
}

// Gives batches each other's arrivals. The one that was sent at `first + order[i]` comes ith.
pub fn Bench.reorder(edit self, first: Int, order: [Int]) {
  arrivals = @deliveries[first..first + order.size].map(delivery => delivery.arrival)
  for i, at in order {
    edit delivery = @deliveries[first + at]
    delivery.arrival = max(arrivals[i], @taken[delivery.batch].last_ns)
  }
}

// Makes a batch that was sent arrive a second time, this much later.
pub fn Bench.repeat(edit self, sent: Int, delay: Int) {
  first = @deliveries[sent]
  @deliveries.push(Delivery { ..first, arrival: first.arrival + delay })
}

fn Bench.deliver(edit self, batch: Int, delay: Int) {
  @deliveries.push(Delivery { batch, arrival: @taken[batch].last_ns + @link_ns + delay })
}

pub fn Bench.restart(edit self, downtime: Int, sample: Int = 0) {
  @boot += 1
  @now += downtime
  @sample = sample
}

// Stops sampling, and then goes on from the same counter.
pub fn Bench.pause(edit self, time: Int) { @now += time }

// Has `record` make a call before its first release from `at` on. Plan calls in order.
pub fn Bench.plan(edit self, call: Call, at: Int = 0) { @plans.push(Planned { call, at }) }

pub data Outcome {
  runs: Int = 0,
  // The first time in each run.
  beginnings: List<Int> = [],
  gaps: List<Int> = [],
  // Whether any gap was other than a whole number of batches.
  has_odd_gap: Bool = false,
  unplaced: Int = 0,
  // The marks that were seen, in the order that they first were.
  qualities: List<Quality> = [],
  last_quality: Quality? = none,
  // How far any time was from the truth, and any time that was marked as locked.
  worst_error: Int = 0,
  worst_locked_error: Int = 0,
  last_error: Int = 0,
  // Whether any run had samples from two boots.
  mixes_boots: Bool = false,
}

pub fn Bench.play(self) -> Outcome { @sum_up(@events()) }

// The mark of each batch in the order that they were taken, or none if it got no times.
pub fn Bench.marks(self) -> List<Quality?> {
  var marks = List<Quality?>.filled(@taken.size, none)
  for event in @events() {
    if event is :samples(samples) { marks[samples.batch.values[0]] = samples.quality }
  }

  marks
}

// An event, with the time of the call that gave it.
pub data Dated { event: Event, at: Int }
pub type Ending = flush | remove

// Releases every 250 ms from the first arrival, after pushing all that has arrived, and ends the
// run in place of the first release from `until` on.
pub fn Bench.record(self, until: Int, ending: Ending = :flush) -> List<Dated> {
  record_together([self], until, ending)
}

// Does that for several loggers, as devices 1, 2 and so on, under the first one's settings.
pub fn record_together(benches: [Bench], until: Int, ending: Ending = :flush) -> List<Dated> {
  var restorer = Restorer(benches[0].settings), log = List<Dated>(), now = until
  var deliveries = List<Deque<Delivery>>(), plans = benches.map(bench => Deque.of(copy bench.plans))
  for i, bench in benches {
    restorer.add_device(u32(i + 1), bench.logger)
    deliveries.push(Deque.of(bench.deliveries.sorted_by(delivery => delivery.arrival)))
    now = min(now, deliveries[i][0].arrival)
  }

  while now < until {
    for i, bench in benches {
      device = u32(i + 1)
      while plans[i].first() is some(next) and next.at <= now {
        for event in take bench.make(next.call, device, edit restorer) {
          log.push(Dated { event, at: now })
        }

        plans[i].pop_front()
      }

      while deliveries[i].first() is some(next) and next.arrival <= now {
        values = List.filled(bench.batch_size, i32(next.batch))
        _ = restorer.push(device, bench.taken[next.batch].counter, next.arrival, values)
        deliveries[i].pop_front()
      }
    }

    for event in take restorer.release(now) { log.push(Dated { event, at: now }) }
    now += 250 * ms
  }

  rest = if ending is :flush { restorer.flush() } else { restorer.remove_device(1) }
  for event in take rest { log.push(Dated { event, at: now }) }
  log
}

fn Bench.make(self, call: Call, device: DeviceId, edit restorer: Restorer) -> List<Event> {
  match call {
    :set_delay(ns) => {
      restorer.set_link_delay(device, ns)
      []
    }
    :flush => restorer.flush()
    :remove_and_add => {
      events = restorer.remove_device(device)
      restorer.add_device(device, @logger)
      events
    }
  }
}

// How far times are from those at which a batch was really taken.
pub fn Bench.error_of(self, batch: Int, times: Times) -> Int {
  taken = @taken[batch]
  max((times.first_ns - taken.first_ns).abs(), (times.last_ns - taken.last_ns).abs())
}

// Pushes what arrived, and releases four times a second.
fn Bench.events(self) -> List<Event> {
  var restorer = Restorer(@settings), events = List<Event>()
  restorer.add_device(1, @logger)
  deliveries = @deliveries.sorted_by(delivery => delivery.arrival)
  var released_at = deliveries[0].arrival
  for delivery in deliveries {
    // There's nothing to release in the middle of a long silence.
    for _ in 0..min((delivery.arrival - released_at) / (250 * ms), 50) {
      released_at += 250 * ms
      events.append(restorer.release(released_at))
    }

    released_at = max(released_at, delivery.arrival - 250 * ms)
    values = List.filled(@batch_size, i32(delivery.batch))
    _ = restorer.push(1, @taken[delivery.batch].counter, delivery.arrival, values)
  }

  events.append(restorer.release(deliveries[deliveries.size - 1].arrival + 10 * second))
  expect events.count(event => event is :samples(_) | :unplaced(_)) == deliveries.size
  events
}

fn Bench.sum_up(self, events: [Event]) -> Outcome {
  var outcome = Outcome {}, boots = Map<Int, Int>()
  for event in events {
    match event {
      :new_run(_) => outcome.runs += 1
      :gap(gap) => {
        outcome.gaps.push(gap.missing_samples / @batch_size)
        if gap.missing_samples % @batch_size != 0 { outcome.has_odd_gap = true }
      }
      :unplaced(_) => outcome.unplaced += 1
      :revision(_) => {}
      :samples(samples) => {
        taken = @taken[samples.batch.values[0]]
        times = samples.times_ns
        if outcome.beginnings.size < outcome.runs { outcome.beginnings.push(times[0]) }
        error =
          max((times[0] - taken.first_ns).abs(), (times[@batch_size - 1] - taken.last_ns).abs())
        outcome.worst_error = max(outcome.worst_error, error)
        outcome.last_error = error
        if samples.quality == :locked {
          outcome.worst_locked_error = max(outcome.worst_locked_error, error)
        }

        _ = outcome.qualities.push_unique(samples.quality)
        outcome.last_quality = samples.quality
        if boots.get_or_insert(samples.run, taken.boot) != taken.boot { outcome.mixes_boots = true }
      }
    }
  }

  outcome
}

// Whether there were that many runs, with those gaps in batches, and every time was right.
pub fn Outcome.is_exact(
  self,
  runs: Int,
  gaps: [Int] = [],
  unplaced: Int = 0,
  tolerance: Int = 10_000,
) -> Bool {
  @runs == runs
    and @gaps == gaps
    and not @has_odd_gap
    and @unplaced == unplaced
    and not @mixes_boots
    and @worst_error < tolerance
}
