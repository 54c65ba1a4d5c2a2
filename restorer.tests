import ./src/counter { second }

const stereo = Logger {
  counter_bits: 32,
  ticks_per_second: 1_000_000,
  samples_per_second: 2,
  channels: 2,
  max_drift_ppm: 100,
}

fn with_device() -> Restorer {
  var restorer = Restorer(default_settings())
  restorer.add_device(1, stereo)
  restorer
}

// Pushes the batch of two samples that ends `seconds` after the counter read 0, with no delay.
fn Restorer.push_second(edit self, seconds: Size, device: DeviceId = 1) {
  _ = @push(device, u64(seconds * 1_000_000), (100 + seconds) * second, [1, 2, 3, 4])
}

test "a batch comes out with one time for each sample" {
  var restorer = with_device()
  expect restorer.push(1, 0, second, [1, -2, 3, -4]) == 0
  expect restorer.flush() is [:new_run(_), :samples(samples)]
    and samples.batch.values == [1, -2, 3, -4]
    and samples.times_ns == [second / 2, second]
    and samples.quality == :settling
}

test "a batch is held for ten seconds while the clock is settling" {
  var restorer = with_device()
  restorer.push_second(0)
  expect restorer.release(110 * second - 1).is_empty()
  expect restorer.release(110 * second).size == 2
}

test "a batch is held for one second once the clock has settled" {
  var restorer = with_device()
  for seconds in 0..=4 { restorer.push_second(seconds) }
  expect restorer.release(105 * second - 1).size == 5
  expect restorer.release(105 * second) is [:samples(samples)] and samples.quality == :locked
}

test "flushing ends the run, and lets the collector's clock go back" {
  var restorer = with_device()
  restorer.push_second(5)
  _ = restorer.flush()
  restorer.push_second(0)
  expect restorer.flush() is [:new_run(new_run), :samples(_)] and new_run.run == 2
}

test "removing a device releases only its own batches, and keeps its run numbers" {
  var restorer = with_device()
  restorer.add_device(2, stereo)
  restorer.push_second(0)
  restorer.push_second(0, device: 2)
  expect restorer.remove_device(2) is [:new_run(_), :samples(samples)] and samples.batch.device == 2
  expect restorer.remove_device(2) fails :unknown_device
  restorer.add_device(2, stereo)
  restorer.push_second(1, device: 2)
  expect restorer.remove_device(2) is [:new_run(new_run), :samples(_)] and new_run.run == 2
}

test "removing a device gives only its own revisions, and the other's still expire" {
  var restorer = Restorer(Settings { revise_within_ns: 5 * second })
  for device in 1..=2 {
    restorer.add_device(u32(device), stereo)
    restorer.push_second(0, u32(device))
  }

  expect restorer.release(110 * second).size == 4
  expect restorer.remove_device(2) is [:revision(ended)]
    and ended.device == 2
    and ended.outcome == :run_ended
  expect restorer.release(115 * second - 1).is_empty()
  expect restorer.release(115 * second) is [:revision(late)]
    and late.device == 1
    and late.outcome == :expired
}

test "a release whose time was too late doesn't hold up later revisions" {
  var restorer = Restorer(Settings { revise_within_ns: 5 * second })
  restorer.add_device(1, stereo)
  restorer.push_second(0)
  expect restorer.release(Int.max_value()).size == 2
  restorer.push_second(1)
  expect restorer.release(111 * second) is [:samples(_)]
  expect restorer.release(116 * second) is [:revision(first), :revision(next)]
    and first.id == 0
    and next.id == 1
}

test "a bad batch is refused" {
  var restorer = with_device()
  restorer.push_second(0)
  expect restorer.push(2, 0, 100 * second, [1, 2]) fails :unknown_device
  expect restorer.push(1, 0, 100 * second, []) fails :bad_batch_size
  expect restorer.push(1, 0, 100 * second, [1, 2, 3]) fails :bad_batch_size
  expect restorer.push(1, 0, each(-1, max_time + 1), [1, 2]) fails :bad_arrival
  expect restorer.push(1, 0, 100 * second - 1, [1, 2]) fails :arrival_went_back
  expect restorer.push(1, 0, max_time, [1, 2]) == 1
}

test "a bad device is refused" {
  var restorer = with_device()
  expect restorer.add_device(1, stereo) fails :duplicate_device
  expect restorer.add_device(2, Logger {
    ..stereo,
    counter_bits: each(2, 65),
  }) fails :bad_counter_bits

  expect restorer.add_device(2, Logger { ..stereo, channels: 0 }) fails :bad_channels
  expect restorer.add_device(2, Logger { ..stereo, max_drift_ppm: 100_001 }) fails :bad_drift
  expect restorer.add_device(2, Logger { ..stereo, samples_per_second: 0 }) fails :bad_rates
  too_fast = Logger { ..stereo, ticks_per_second: 500_000_001, samples_per_second: 500_000_001 }
  expect restorer.add_device(2, too_fast) fails :bad_rates
  expect restorer.add_device(2, Logger { ..stereo, ticks_per_second: 3 }) fails :bad_rates
  expect restorer.add_device(2, Logger { ..stereo, counter_bits: 20 }) fails :wraps_too_fast
  expect restorer.add_device(2, Logger {
    ..stereo,
    counter_bits: 19,
    samples_per_second: 1000,
  }) fails :wraps_too_fast
}

test "bad settings are refused" {
  expect Restorer(Settings { hold_ns: each(0, 11 * second) }) fails :bad_settings
  expect Restorer(Settings { window_ns: 0 }) fails :bad_settings
  expect Restorer(Settings { revise_within_ns: -1 }) fails :bad_settings
  expect explain(:unknown_device) == "that device hasn't been added"
}

test "garbage that takes a run 2^62 samples from its start ends it" {
  forever = 1 << 62
  var restorer = Restorer(Settings { shortest_restart_ns: forever, longest_congestion_ns: forever })
  rate: u32 = 500_000_000
  fastest = Logger { ..stereo, counter_bits: 64, ticks_per_second: rate, samples_per_second: rate }
  restorer.add_device(1, fastest)
  for i in 0..6 { _ = restorer.push(1, u64(i) << 60, second + i, [1, 2]) }
  events = restorer.flush()
  expect events.count(event => event is :samples(_) | :unplaced(_)) == 6
  expect events.last() is some(:samples(samples)) and samples.id == 5
  expect events[events.size - 2] is :new_run(_)
}
