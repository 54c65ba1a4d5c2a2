import ./events { Batch, Event }
import ./settings { Settings }

const ms = 1_000_000

// Counts its samples in 16 bits, and takes one each millisecond.
const profile = Profile {
  device: 1,
  channels: 1,
  counter: Counter { modulus: 1 << 16, ticks_per_second: 1000, samples_per_second: 1000 },
  max_drift_ppb: 100_000,
  settings: Settings {},
}

type Bench { track: Track, timeline: Timeline }

fn ticket(edit timeline: Timeline, counter: u64, arrival_ms: Int) -> Ticket {
  values = List.filled(100, i32(0))
  timeline.accept(profile, Batch { device: 1, counter, arrival_ns: arrival_ms * ms, values })
}

// Begins with a batch of 100 samples that arrives at 1 s.
fn Bench.new(counter: u64) -> Bench {
  var timeline = Timeline()
  track = Track(profile, ticket(edit timeline, counter, 1000))
  Bench { track, timeline }
}

fn Bench.offer(edit self, counter: u64, arrival_ms: Int) -> Bool {
  held = @track.place_on_trust(ticket(edit @timeline, counter, arrival_ms)) else return false
  @track.admit(held)
  true
}

fn Bench.release(edit self, cutoff_ms: Int) -> List<Text> {
  expect @track.release(cutoff_ms * ms, edit @timeline)
  @timeline.deliver().map(describe)
}

fn describe(event: Event) -> Text {
  match event {
    :new_run(_) => "run"
    :samples(samples) => "{samples.batch.counter} ends at {samples.times_ns[99] / ms}"
    :gap(gap) => "{gap.missing_samples} missing"
    :unplaced(unplaced) => "{unplaced.batch.counter} {unplaced.reason}"
    :revision(revision) => "batch {revision.id} {revision.outcome}"
  }
}

test "a batch that follows on belongs, across a wrap and however late" {
  var bench = Bench(65_500)
  expect bench.offer(64, 21_000)
  expect bench.release(21_000) == ["run", "65500 ends at 1000", "64 ends at 1100"]
}

test "a batch that follows on is doubted if a whole wrap could be missing" {
  var bench = Bench(0)
  expect not bench.offer(100, 1100 + 65_536)
}

test "a short loss is a gap" {
  var bench = Bench(0)
  expect bench.offer(300, 1300)
  expect bench.release(1300) == ["run", "0 ends at 1000", "200 missing", "300 ends at 1300"]
}

test "a jump is doubted if it's long, or leaves time for a restart" {
  var bench = Bench(0)
  expect not bench.offer(1101, 2101) and not bench.offer(300, 1551) and not bench.offer(0, 1251)
  expect bench.offer(300, 1550)
}

test "an overtaken batch gets its place, and a repeat is handed back" {
  var bench = Bench(0)
  expect bench.offer(200, 1200) and bench.offer(100, 1210) and bench.offer(200, 1220)
  expect bench.release(1220)
    == ["run", "0 ends at 1000", "100 ends at 1100", "200 ends at 1200", "200 overlaps"]
}

test "only batches that are due are released" {
  var bench = Bench(0)
  expect bench.offer(100, 1100)
  expect bench.release(999).is_empty()
  expect bench.release(1099) == ["run", "0 ends at 1000"]
  expect bench.release(1100) == ["100 ends at 1100"]
}

test "a burst is spread back from its last batch" {
  var bench = Bench(0)
  expect bench.offer(100, 1000) and bench.offer(200, 1000)
  expect bench.release(1000) == ["run", "0 ends at 800", "100 ends at 900", "200 ends at 1000"]
}
