// Pushes arbitrary batches, and checks the rules against a plain list of what was pushed.

import random
import ../restorer { Restorer }
import ../src/events { Batch, Event, LinkDelay, max_time }
import ../src/logger { Logger }
import ../src/settings { Settings }
import ./support/audit { Audit, without_revisions }
import ./support/log { device_of }
import ./support/undelayed { earlier_by, expect_only_times_to_differ, is_near_the_start_of_time }

type Which = u32 where it < 2
type Samples = Int where 1 <= it <= 20
type Span = Int where 1 <= it <= Int.max_value()

// Times are drawn as powers of two, so that every scale comes up.
type Scale = Int where 0 <= it <= 62
type Jump = none_lost | ahead(u8) | back(u8) | to(u64)

type Step =
  | push(Which, Jump, Samples)
  | pass(Scale)
  | release
  | release_at(Int)
  | flush
  | set_delay(Which, LinkDelay)

table Kind | bits: u8 | ticks: u32    | rate: u32   | drift_ppm: u32 {
  ordinary | 16       | 1000          | 1000        | 100
  tiny     | 3        | 1             | 1           | 0
  slow     | 64       | 1             | 1           | 100_000
  fast     | 64       | 4_294_967_295 | 500_000_000 | 100_000
  uneven   | 24       | 32_768        | 1000        | 20
}

type Model {
  pushed: List<Batch> = [],
  is_out: List<Bool> = [],
  // Each device's run, and the last time in it.
  runs: [Int; 2] = [0, 0],
  last_times: [Int?; 2] = [none, none],
}

fn Model.check(edit self, events: [Event]) {
  for i, event in events {
    match event {
      :new_run(new_run) => {
        @runs[new_run.device] += 1
        @last_times[new_run.device] = none
        expect new_run.run == @runs[new_run.device]
      }
      :gap(gap) => {
        expect gap.missing_samples > 0 and gap.after_ns == @last_times[gap.device]
        expect events[i + 1] is :samples(next) and next.times_ns[0] == gap.before_ns
      }
      :unplaced(unplaced) => @check_off(unplaced.id, unplaced.batch)
      :revision(_) => {}  // The audit checks these.
      :samples(samples) => {
        batch = samples.batch
        @check_off(samples.id, batch)
        expect samples.run == @runs[batch.device] and samples.times_ns.size * 2 == batch.values.size
        for time in samples.times_ns {
          expect time <= batch.arrival_ns
          if @last_times[batch.device] is some(last) { expect last < time }
          @last_times[batch.device] = time
        }
      }
    }
  }
}

fn Model.check_off(edit self, id: Int, batch: Batch) {
  expect not @is_out[id] and batch == @pushed[id]
  @is_out[id] = true
}

// A restorer, one that gets the same calls with revisions off, and one that's given no delays.
type Trio {
  restorer: Restorer,
  plain: Restorer,
  undelayed: Restorer,
  audit: Audit,
  has_sent: [Bool; 2] = [false, false],
  // Each device's delay, unless it has been set since its first batch.
  steady_delays: [Int?; 2] = [0, 0],
}

fn Trio.new(settings: Settings, logger: Logger) -> Trio {
  var restorer = Restorer(settings), plain = Restorer(Settings { ..settings, revise_within_ns: 0 })
  for device in 0..2 {
    restorer.add_device(u32(device), logger)
    plain.add_device(u32(device), logger)
  }

  Trio { restorer, plain, undelayed: copy restorer, audit: Audit(settings.revise_within_ns) }
}

fn Trio.push(edit self, device: Which, counter: u64, now: Int, values: [i32]) -> Int {
  @has_sent[device] = true
  _ = @undelayed.push(device, counter, now, values)
  _ = @plain.push(device, counter, now, values)
  @restorer.push(device, counter, now, values)
}

fn Trio.set_delay(edit self, device: Which, delay: Int) {
  @restorer.set_link_delay(device, delay)
  @plain.set_link_delay(device, delay)
  @steady_delays[device] = if @has_sent[device] { none } else { delay }
}

fn Trio.compare(self, events: [Event], undelayed: [Event]) {
  expect_only_times_to_differ(events, undelayed)
  for device, steady in @steady_delays {
    delay = steady else continue
    others = undelayed.filter(event => device_of(event) == device)
    if delay > 0 and others.any(is_near_the_start_of_time) { continue }
    expect events.filter(event => device_of(event) == device)
      == others.map(event => earlier_by(delay, event))
  }
}

fn Trio.release(edit self, now: Int) -> List<Event> {
  events = @restorer.release(now)
  expect without_revisions(events) == @plain.release(now)
  @compare(events, @undelayed.release(now))
  @audit.check(events, now)
  events
}

fn Trio.flush(edit self) -> List<Event> {
  events = @restorer.flush()
  expect without_revisions(events) == @plain.flush()
  @compare(events, @undelayed.flush())
  @audit.check_flush(events)
  events
}

fn play(settings: Settings, kind: Kind, steps: [Step]) {
  logger = Logger {
    counter_bits: kind.bits,
    ticks_per_second: kind.ticks,
    samples_per_second: kind.rate,
    channels: 2,
    max_drift_ppm: kind.drift_ppm,
  }

  var restorer = Trio(settings, logger), model = Model {}, now = 0, counters: [u64; 2] = [0, 0]
  for step in steps {
    match step {
      :push(device, jump, count) => {
        counter = match jump {
          :none_lost => counters[device]
          :ahead(ticks) => counters[device] +% u64(ticks)
          :back(ticks) => counters[device] -% u64(ticks)
          :to(reading) => reading
        }

        values = List.filled_by(2 * count, i => i32(model.pushed.size * 100 + i))
        expect restorer.push(device, counter, now, values) == model.pushed.size
        model.pushed.push(Batch { device, counter, arrival_ns: now, values })
        model.is_out.push(false)
        counters[device] = counter +% u64(count * kind.ticks / kind.rate)
      }
      :pass(scale) => now += min(1 << scale, max_time - now)
      :release => {
        model.check(restorer.release(now))
        for id, batch in model.pushed {
          expect model.is_out[id] or now - batch.arrival_ns < settings.max_hold_ns
        }
      }
      :release_at(time) => model.check(restorer.release(time))
      :flush => model.check(restorer.flush())
      :set_delay(device, delay) => restorer.set_delay(device, delay)
    }
  }

  model.check(restorer.flush())
  expect model.is_out.all(is_out => is_out)
}

test "any batches come out once each, in order and in time" (kind: Kind, steps: List<Step>) {
  play(Settings {}, kind, steps)
}

test "any batches come out once each, in order and in time, under any settings" (
  kind: Kind,
  spans: [Span; 6],
  restart: Scale,
  revise_within: Scale?,
  steps: List<Step>,
) {
  settings = Settings {
    hold_ns: min(spans[0], spans[1]),
    max_hold_ns: max(spans[0], spans[1]),
    jitter_ns: spans[2],
    // A longer one than a quarter of the counter's wrap is refused.
    shortest_restart_ns: Int(min(1 << restart, (i128(1) << kind.bits) * 250_000_000 / kind.ticks)),
    settle_ns: spans[3],
    window_ns: spans[4],
    longest_congestion_ns: spans[5],
    revise_within_ns: revise_within.map(scale => 1 << scale) else 0,
  }

  play(settings, kind, steps)
}

fn draw_jump(edit rng: random.Rng) -> Jump {
  match rng.below(30) {
    0..=2 => :ahead(u8(rng.below(256)))
    3 => :back(u8(rng.below(256)))
    4 => :to(u64(rng.below(1 << rng.below(63))))
    else => :none_lost
  }
}

fn draw_delay(edit rng: random.Rng) -> Int { rng.below(60_000_000_001) >> rng.below(37) }

// Generated steps seldom lock a clock. These keep near the logger's pace, under settings that lock
// one quickly.
fn play_near_the_pace(kind: Kind, seed: u32, sets_delays: Bool) {
  var rng = random.new(seed), steps = List<Step>()
  if sets_delays { steps.push(:set_delay(0, draw_delay(edit rng))) }
  period = 1_000_000_000 / Int(kind.rate)
  scale = max(period.to_radix(2, 0).size - 1, 0)
  for _ in 0..200 {
    steps.push(:pass(if rng.chance(0.02) { rng.below(56) } else { scale + rng.below(3) }))
    for device in 0..2 {
      steps.push(:push(u32(device), draw_jump(edit rng), rng.between(1, 4)))
    }

    match rng.below(100) {
      0 => steps.push(:flush)
      1 => steps.push(:release_at(rng.below(1 << rng.below(63))))
      2..=60 => steps.push(:release)
      61..=65 if sets_delays => steps.push(:set_delay(1, draw_delay(edit rng)))
      else => {}
    }
  }

  settings = Settings {
    hold_ns: period,
    max_hold_ns: period << rng.below(4),
    jitter_ns: period << rng.below(6),
    shortest_restart_ns: 2 * period,
    settle_ns: period,
    window_ns: period << rng.below(8),
    longest_congestion_ns: period << rng.below(8),
    revise_within_ns: period << rng.below(10),
  }

  play(settings, kind, steps)
}

test "revisions keep their rules while two clocks are locked and lost" (kind: Kind, seed: u32) {
  play_near_the_pace(kind, seed, sets_delays: false)
}

test "one device's delay just shifts its times, while the other's keeps changing" (
  kind: Kind,
  seed: u32,
) {
  play_near_the_pace(kind, seed, sets_delays: true)
}
