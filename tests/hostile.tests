// Pushes arbitrary batches, and checks the rules against a plain list of what was pushed.

import ../restorer { Restorer }
import ../src/events { Batch, Event, max_time }
import ../src/logger { Logger }
import ../src/settings { Settings }

type Which = u32 where it < 2
type Samples = Int where 1 <= it <= 20
type Span = Int where 1 <= it <= Int.max_value()

// Times are drawn as powers of two, so that every scale comes up.
type Scale = Int where 0 <= it <= 62
type Jump = none_lost | ahead(u8) | back(u8) | to(u64)
type Step = push(Which, Jump, Samples) | pass(Scale) | release | release_at(Int) | flush

table Kind | bits: u8 | ticks: u32    | rate: u32   | drift_ppm: u32 {
  ordinary | 16       | 1000          | 1000        | 100
  tiny     | 3        | 1             | 1           | 0
  slow     | 64       | 1             | 1           | 100_000
  fast     | 64       | 4_294_967_295 | 500_000_000 | 100_000
  uneven   | 24       | 32_768        | 1000        | 20
}

type Model {
  pushed: List<Batch> = [],
  is_out: List<Bool> = [],
  // Each device's run, and the last time in it.
  runs: [Int; 2] = [0, 0],
  last_times: [Int?; 2] = [none, none],
}

fn Model.check(edit self, events: [Event]) {
  for i, event in events {
    match event {
      :new_run(new_run) => {
        @runs[new_run.device] += 1
        @last_times[new_run.device] = none
        expect new_run.run == @runs[new_run.device]
      }
      :gap(gap) => {
        expect gap.missing_samples > 0 and gap.after_ns == @last_times[gap.device]
        expect events[i + 1] is :samples(next) and next.times_ns[0] == gap.before_ns
      }
      :unplaced(unplaced) => @check_off(unplaced.id, unplaced.batch)
      :revision(_) => panic("revisions are off")
      :samples(samples) => {
        batch = samples.batch
        @check_off(samples.id, batch)
        expect samples.run == @runs[batch.device] and samples.times_ns.size * 2 == batch.values.size
        for time in samples.times_ns {
          expect time <= batch.arrival_ns
          if @last_times[batch.device] is some(last) { expect last < time }
          @last_times[batch.device] = time
        }
      }
    }
  }
}

fn Model.check_off(edit self, id: Int, batch: Batch) {
  expect not @is_out[id] and batch == @pushed[id]
  @is_out[id] = true
}

fn play(settings: Settings, kind: Kind, steps: [Step]) {
  logger = Logger {
    counter_bits: kind.bits,
    ticks_per_second: kind.ticks,
    samples_per_second: kind.rate,
    channels: 2,
    max_drift_ppm: kind.drift_ppm,
  }

  var restorer = Restorer(settings), model = Model {}, now = 0, counters: [u64; 2] = [0, 0]
  for device in 0..2 { restorer.add_device(u32(device), logger) }

  for step in steps {
    match step {
      :push(device, jump, count) => {
        counter = match jump {
          :none_lost => counters[device]
          :ahead(ticks) => counters[device] +% u64(ticks)
          :back(ticks) => counters[device] -% u64(ticks)
          :to(reading) => reading
        }

        values = List.filled_by(2 * count, i => i32(model.pushed.size * 100 + i))
        expect restorer.push(device, counter, now, values) == model.pushed.size
        model.pushed.push(Batch { device, counter, arrival_ns: now, values })
        model.is_out.push(false)
        counters[device] = counter +% u64(count * kind.ticks / kind.rate)
      }
      :pass(scale) => now += min(1 << scale, max_time - now)
      :release => {
        model.check(restorer.release(now))
        for id, batch in model.pushed {
          expect model.is_out[id] or now - batch.arrival_ns < settings.max_hold_ns
        }
      }
      :release_at(time) => model.check(restorer.release(time))
      :flush => model.check(restorer.flush())
    }
  }

  model.check(restorer.flush())
  expect model.is_out.all(is_out => is_out)
}

test "any batches come out once each, in order and in time" (kind: Kind, steps: List<Step>) {
  play(Settings {}, kind, steps)
}

test "and so they do under any settings" (
  kind: Kind,
  spans: [Span; 6],
  restart: Scale,
  steps: List<Step>,
) {
  settings = Settings {
    hold_ns: min(spans[0], spans[1]),
    max_hold_ns: max(spans[0], spans[1]),
    jitter_ns: spans[2],
    // A longer one than a quarter of the counter's wrap is refused.
    shortest_restart_ns: Int(min(1 << restart, (i128(1) << kind.bits) * 250_000_000 / kind.ticks)),
    settle_ns: spans[3],
    window_ns: spans[4],
    longest_congestion_ns: spans[5],
  }

  play(settings, kind, steps)
}
