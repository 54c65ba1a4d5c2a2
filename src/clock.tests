import ./counter { second }
import ./settings { Settings }

const ms = 1_000_000

// A device whose crystal is 30 ppm slow, and that sends a batch every 100 ms.
type Bench { clock: Clock, batches: Int = 0 }

fn true_time(device_ns: Wide) -> Int { Int(1000 * second + device_ns + device_ns * 30 / 1_000_000) }

fn Bench.new(first_delay: Int = 0) -> Bench {
  first = Point { device_ns: 0, collector_ns: true_time(0) + first_delay }
  Bench { clock: Clock(Settings {}, 100_000, first) }
}

fn Bench.now(self) -> Wide { @batches * 100 * ms }

// Sends that many batches. `delay` is given each one's position among them.
fn Bench.send(edit self, count: Int, delay: fn(Int) -> Int) {
  for i in 0..count {
    @batches += 1
    @clock.observe(Point { device_ns: @now(), collector_ns: true_time(@now()) + delay(i) })
  }
}

fn Bench.error(self) -> Wide { (@clock.line.time_at(@now()) - true_time(@now())).abs() }
fn Bench.quality(self) -> Quality { @clock.quality(@now()) }

fn settled() -> Bench {
  var bench = Bench()
  bench.send(600, _ => 0)
  bench
}

test "a clock settles after four seconds, and finds the drift" {
  var bench = Bench()
  bench.send(39, _ => 0)
  expect bench.quality() == :settling
  bench.send(1, _ => 0)
  expect bench.quality() == :locked and bench.clock.line.drift_ppb == 30_000 and bench.error() == 0
}

test "a few prompt batches outweigh many delayed ones" {
  var bench = Bench(first_delay: 40 * ms)
  bench.send(600, i => i % 7 * 9 * ms)
  expect bench.quality() == :locked and bench.error() == 0
}

test "one delayed batch changes no later fit" (delay: u32) {
  var bench = settled()
  bench.send(1, _ => delay)
  for _ in 0..50 {
    expect bench.error() == 0
    bench.send(1, _ => 0)
  }
}

test "the first batch after an hour of silence doesn't shift the clock" {
  var bench = settled()
  bench.batches += 36_000
  bench.send(1, _ => 200 * ms)
  expect bench.error() == 0 and bench.quality() == :holdover
  bench.send(1, _ => 0)
  expect bench.error() == 0 and bench.quality() == :locked
}

test "the least delayed of some scattered batches isn't taken for drift" {
  var bench = settled()
  bench.batches += 36_000
  bench.send(100, i => (10 + i * 37 % 100 * 7) * ms)
  expect bench.error() == 0 and bench.quality() == :holdover
}

test "batches that agree after a silence are taken for drift" {
  var bench = settled()
  bench.batches += 36_000
  bench.send(200, _ => 10 * ms)
  expect bench.error() == 10 * ms and bench.quality() == :locked
}

test "a device that sends once every two minutes is followed too" {
  var bench = Bench()
  for _ in 0..8 {
    bench.batches += 1199
    bench.send(1, _ => 0)
  }

  expect bench.error() == 0 and bench.quality() == :locked
}

test "the clock is carried through minutes of congestion" {
  var bench = settled()
  bench.send(3000, _ => 2 * second)
  expect bench.error() == 0 and bench.quality() == :holdover
}

test "a backlog that takes half an hour to drain doesn't shift the clock" {
  var bench = settled()
  bench.send(18_000, i => 900 * second - i * 40 * ms)
  expect bench.error() == 0 and bench.quality() == :holdover
}

test "a clock that begins in a backlog doesn't settle until it has drained" {
  gain = each(ms, 90 * ms)
  var bench = Bench(first_delay: 200 * gain)
  bench.send(200, i => (199 - i) * gain)
  expect bench.quality() == :settling
  bench.send(80, _ => 0)
  expect bench.quality() == :locked and bench.error() == 0
}

test "a delay that stays for good is accepted in the end" {
  step = each(5 * ms, 3 * second)
  var bench = settled()
  bench.send(6100, _ => step)
  expect bench.quality() == :locked and bench.error() == step
}

test "a settled fit is overturned by the second batch in the window that's too early for it" {
  var bench = Bench(first_delay: 50 * ms)
  bench.send(600, _ => 50 * ms)
  bench.send(1, _ => 0)
  expect bench.error() == 50 * ms and bench.quality() == :holdover
  if each(false, true) {
    bench.send(1000, _ => 50 * ms)
    expect bench.error() == 50 * ms and bench.quality() == :locked
  }

  bench.send(1, _ => 0)
  expect bench.error() == 0 and bench.quality() == :settling
}

test "only the window is remembered" {
  var bench = settled()
  bench.send(6000, _ => 0)
  expect bench.clock.anchors.size <= slots_per_window + 1
}

test "a clock that's fitted afresh keeps its settled rate until it has another" {
  var bench = settled()
  bench.send(20, i => -(i + 1) * 10 * ms)
  expect not bench.clock.is_settled() and bench.clock.line.drift_ppb == 0
  expect bench.clock.settled_drift_ppb() == 30_000

  // From here the crystal is 40 ppm slow.
  bench.send(100, i => -300 * ms + i * 1000)
  expect bench.clock.is_settled() and bench.clock.settled_drift_ppb() == 40_000
}
