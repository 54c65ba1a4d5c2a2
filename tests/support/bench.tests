// A simulated logger and network. The logger knows when it really took each sample, so a test can
// compare the restorer's answers with the truth.

import ../../restorer { default_settings }
import ../../src/events { Quality, Times }
import ../../src/logger { Logger }
import ../../src/settings { Settings }
import ./collector { Dated, Ending, drive, regular_timetable, timetable_without_silences }
import ./log { batches_in }
import ./loggers { ms, narrow, second, wide }
import ./outcome { Outcome, sum_up }

// The truth about a batch. Its values are all its position in the bench's list of these.
pub data Taken { boot: Int, counter: u64, count: Int, first_ns: Int, last_ns: Int }
pub data Delivery { batch: Int, arrival: Int }

// Something else that the collector does to the logger's device, and when.
pub type Call = set_delay(Int) | flush | remove_and_add
pub data Planned { call: Call, at: Int }

pub type Bench {
  pub readonly logger: Logger,
  pub batch_size: Int,
  // This is added to each counter, and should only have bits above the counter's width.
  pub high_bits: u64 = 0,
  // The time of the next sample, and its number since the counter read 0.
  pub readonly now: Int = 1000 * second,
  pub readonly sample: Int,
  // A sample really takes this long, which is 40 ppm more than it should.
  pub period_ns: Int = ms + 40,
  pub settings: Settings = default_settings(),
  // The least delay of the link, which every batch has on top of its own.
  pub link_ns: Int = 0,
  boot: Int = 1,
  pub readonly taken: List<Taken> = [],
  deliveries: List<Delivery> = [],
  pub readonly plans: List<Planned> = [],
}

// The logger has been running for `uptime_ms` already, if it takes a sample each millisecond.
pub fn Bench.new(logger: Logger, uptime_ms: Int = 20_000, batch_size: Int = 128) -> Bench {
  Bench { logger, batch_size, sample: uptime_ms }
}

// A logger whose crystal is exact, and whose counter is at `sample`.
pub fn Bench.exact(logger: Logger, batch_size: Int, sample: Int = 0) -> Bench {
  Bench { logger, batch_size, sample, period_ns: second / logger.samples_per_second }
}

// An exact logger that sends ten batches a second from 1000 s on, and has sent that many promptly.
pub fn opened_with(batches: Int, logger: Logger = narrow, uptime_ms: Int = 0) -> Bench {
  rate = Int(logger.samples_per_second)
  var bench = Bench.exact(logger, batch_size: rate / 10, sample: uptime_ms * rate / 1000)
  bench.send_promptly(batches)
  bench
}

// A logger of either width, whose clock has settled on prompt batches.
pub fn after_prompt_start() -> Bench {
  var bench = Bench(each(narrow, wide))
  bench.send_promptly(100)
  bench
}

// A sample takes 10 ms, and 10 ns more for each ppm that the crystal is slow.
pub fn slow_logger(batch_ms: Int, ppm: Int) -> Bench {
  var bench = Bench(Logger { ..wide, samples_per_second: 100 }, batch_size: batch_ms / 10)
  bench.period_ns = 10 * ms + 10 * ppm
  bench
}

// Takes a batch, and doesn't send it.
fn Bench.take_batch(edit self) {
  ticks = i128(@sample) * @logger.ticks_per_second / @logger.samples_per_second
  counter = u64(ticks % (i128(1) << @logger.counter_bits)) + @high_bits
  last_ns = @now + (@batch_size - 1) * @period_ns
  @taken.push(Taken { boot: @boot, counter, count: @batch_size, first_ns: @now, last_ns })
  @now += @batch_size * @period_ns
  @sample += @batch_size
}

// Sends batches. `delay` is given each one's position among them, and returns none to lose it.
pub fn Bench.send(edit self, batches: Int, delay: fn(Int) -> Int?) {
  for i in 0..batches {
    @take_batch()
    if delay(i) is some(ns) { @deliver(@taken.size - 1, ns) }
  }
}

pub fn Bench.send_promptly(edit self, batches: Int) { @send(batches, _ => 0) }

// Sends as many whole batches as are sampled in that time.
pub fn Bench.send_promptly_for(edit self, time: Int) {
  @send_promptly(time / (@batch_size * @period_ns))
}

pub fn Bench.lose(edit self, batches: Int) { @send(batches, _ => none) }

// Loses that many samples, which needn't be whole batches.
pub fn Bench.lose_samples(edit self, samples: Int) {
  @now += samples * @period_ns
  @sample += samples
}

// Makes the next batch begin with the last few samples again.
pub fn Bench.go_back(edit self, samples: Int) { @lose_samples(-samples) }

// Sends batches that were kept back until the last was taken, at ten times their own pace, and then
// those that queued behind them.
pub fn Bench.send_backlog(edit self, batches: Int) {
  gain = @batch_size * ms * 9 / 10
  backlog = batches * @batch_size * ms
  @send(backlog / gain + 1, i => backlog - i * gain)
}

// Sends batches on a link that comes up at `from`, and carries one each `pace`. The first `resent`
// of them are the last ones that were taken.
pub fn Bench.drain(edit self, batches: Int, from: Int, pace: Int, resent: Int = 0) {
  first = @taken.size - resent
  for i in 0..batches {
    if i >= resent { @take_batch() }
    @deliver(first + i, max(from + i * pace - @taken[first + i].last_ns - @link_ns, 0))
  }
}

// Sends a backlog that takes `drain_ms` to drain at this pace, and then 15 s of prompt batches.
pub fn Bench.send_draining(edit self, drain_ms: Int, pace_ms: Int) {
  batches = drain_ms / pace_ms
  from = @now + (99 + batches * (100 - pace_ms)) * ms
  @drain(batches + 150, from, pace_ms * ms)
}

// Loses batches, and sends them after all from `wait` after the last was taken, one each `pace`.
pub fn Bench.fill_in_later(edit self, batches: Int, wait: Int, pace: Int) {
  first = @taken.size
  @lose(batches)
  for i in 0..batches {
    @deliver(first + i, @now + wait + i * pace - @taken[first + i].last_ns)
  }
}

// Sends the last few batches again, to arrive together this long after the last was taken.
pub fn Bench.resend(edit self, batches: Int, delay: Int) {
  for behind in reverse 0..batches {
    @deliver(@taken.size - 1 - behind, delay + behind * @batch_size * @period_ns)
  }
}

// How many batches have been sent, which is the position that the next will have among them.
pub fn Bench.sent(self) -> Int { @deliveries.size }

// Makes a batch that was sent arrive this much later, so that others overtake it.
pub fn Bench.hold_up(edit self, sent: Int, delay: Int) { @deliveries[sent].arrival += delay }

// Holds all that's been sent and is due from `from` on, and lets one through each `pace` from
// `until`. Returns how many it made later.
pub fn Bench.stall(edit self, from: Int, until: Int, pace: Int = ms) -> ignorable Int {
  var turn = until, kept = 0
  for edit delivery in @deliveries {
    if delivery.arrival < from { continue }
    if delivery.arrival < turn { (delivery.arrival, kept) = (turn, kept + 1) }
    turn += pace
  }

  kept
}

// Keeps back all that's been sent, to arrive in bursts with each one's last batch, `pace` apart.
// `size` is given each burst's number.
pub fn Bench.gather(edit self, pace: Int, size: fn(Int) -> Int) {
  var first = 0, burst = 0
  while first < @deliveries.size {
    end = min(first + size(burst), @deliveries.size)
    arrival = @deliveries[end - 1].arrival
    for at in first..end { @deliveries[at].arrival = arrival + (at - first) * pace }
    (first, burst) = (end, burst + 1)
  }
}

// Gives batches each other's arrivals. The one that was sent at `first + order[i]` comes ith.
pub fn Bench.reorder(edit self, first: Int, order: [Int]) {
  arrivals = @deliveries[first..first + order.size].map(delivery => delivery.arrival)
  for i, at in order {
    edit delivery = @deliveries[first + at]
    delivery.arrival = max(arrivals[i], @taken[delivery.batch].last_ns)
  }
}

// Reverses the arrivals of the batches that were sent from `from` up to `to`, `group` at a time.
pub fn Bench.reverse_each(edit self, group: Int, from: Int, to: Int) {
  for first in from..to by group {
    size = min(group, to - first)
    @reorder(first, List.filled_by(size, i => size - 1 - i))
  }
}

// Makes a batch that was sent arrive a second time, this much later.
pub fn Bench.repeat(edit self, sent: Int, delay: Int) {
  first = @deliveries[sent]
  @deliveries.push(Delivery { ..first, arrival: first.arrival + delay })
}

fn Bench.deliver(edit self, batch: Int, delay: Int) {
  @deliveries.push(Delivery { batch, arrival: @taken[batch].last_ns + @link_ns + delay })
}

pub fn Bench.restart(edit self, downtime: Int, sample: Int = 0) {
  @boot += 1
  @now += downtime
  @sample = sample
}

// Stops sampling, and then goes on from the same counter.
pub fn Bench.pause(edit self, time: Int) { @now += time }

// Has `record` make a call before its first release from `at` on. Plan calls in order.
pub fn Bench.plan(edit self, call: Call, at: Int = 0) { @plans.push(Planned { call, at }) }

// The deliveries, in the order that they arrive.
pub fn Bench.arrivals(self) -> List<Delivery> {
  @deliveries.sorted_by(delivery => delivery.arrival)
}

// What comes out of a restorer that's released every 250 ms, and whose run is ended at `until`.
pub fn Bench.record(self, until: Int, ending: Ending = :flush) -> List<Dated> {
  drive([self], regular_timetable([self], until), ending)
}

// What comes out however long it takes. Releases have to give every batch, with no help from a
// flush.
fn Bench.record_all(self) -> List<Dated> {
  timetable = timetable_without_silences(self)
  log = drive([self], timetable)
  released =
    log.count(dated => dated.at < timetable.ends_at and dated.event is :samples(_) | :unplaced(_))
  expect released == @sent()
  log
}

pub fn Bench.play(self) -> Outcome { sum_up(self, @record_all()) }

// The mark of each batch in the order that they were taken, or none if it got no times.
pub fn Bench.marks(self) -> List<Quality?> {
  var marks = List<Quality?>.filled(@taken.size, none)
  for samples in batches_in(@record_all()) { marks[samples.batch.values[0]] = samples.quality }
  marks
}

// How far times are from those at which a batch was really taken.
pub fn Bench.error_of(self, batch: Int, times: Times) -> Int {
  taken = @taken[batch]
  max((times.first_ns - taken.first_ns).abs(), (times.last_ns - taken.last_ns).abs())
}
