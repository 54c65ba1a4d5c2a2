import ./counter { Counter }
import ./settings { Settings }

const ms = 1_000_000

// Takes a sample each millisecond, and may drift by 100 ppm.
const profile = Profile {
  device: 1,
  channels: 1,
  counter: Counter { modulus: 1 << 16, ticks_per_second: 1000, samples_per_second: 1000 },
  max_drift_ppb: 100_000,
  settings: Settings {},
}

fn side(index: Int, time: Int, segment: Int = 0, delay: Int = 0) -> Side {
  Side { index, time, segment, delay }
}

// A batch of ten samples.
fn batch(index: Int, arrival: Int = max_time, segment: Int = 0) -> Owed {
  Owed { index, id: 0, count: 10, arrival, segment, ends_at: 0, released_at: 0 }
}

fn Stretch.spans(self, batches: [Owed], drift_ppb: Int = 0) -> List<(Int, Int)>? {
  dated = try @date(batches, profile, drift_ppb)
  dated.map(times => (times.first_ns, times.last_ns))
}

test "a stretch is spaced evenly between its sides, gaps included, whatever the clock's rate" {
  stretch = Stretch { before: side(0, 0), after: side(100, 100 * (ms + 7)) }
  expect stretch.spans([batch(1), batch(90)], drift_ppb: 50_000)
    == [(ms + 7, 10 * (ms + 7)), (90 * (ms + 7), 99 * (ms + 7))]
}

test "a stretch that opens its run is dated back at the clock's rate" {
  stretch = Stretch { before: none, after: side(100, 0) }
  expect stretch.spans([batch(0)], drift_ppb: 50_000) == [(-100 * (ms + 50), -91 * (ms + 50))]
}

test "the sides may disagree by the drift, and the lesser of twice the jitter and 1%" {
  (samples, allowed) = each((100, 10_000 + ms), (10_000, ms + 4 * ms))
  sign = each(-1, 1)
  extra = each(0, 1)
  after = side(samples, samples * ms + sign * (allowed + extra))
  expect (Stretch { before: side(0, 0), after }.spans([batch(1)]) is none) == (extra == 1)
}

test "a batch is guessed only if a gap cuts it off from each side that there is" {
  after = side(100, 100 * ms, segment: 2)
  batches = [0, 1, 2].map(segment => batch(1, segment: segment))
  inner = Stretch { before: side(0, 0), after }
  expect batches.map(owed => inner.outcome_of(owed)) == [:bridged, :guessed, :bridged]
  opening = Stretch { before: none, after }
  expect batches.map(owed => opening.outcome_of(owed)) == [:guessed, :guessed, :extended]
}

test "a batch moves back to its arrival, and those before it only as far as order needs" {
  stretch = Stretch { before: none, after: side(40, 40 * ms) }
  expect stretch.spans([batch(0), batch(10), batch(20, arrival: 27 * ms + ms / 2), batch(30)]) == [
    (0, 9 * ms),
    (9 * ms + ms / 2 - 1, 18 * ms + ms / 2 - 1),
    (18 * ms + ms / 2, 27 * ms + ms / 2),
    (30 * ms, 39 * ms),
  ]
}

test "a batch ends by its arrival less the lesser of its sides' delays" {
  (first, last) = each((2 * ms, 2 * ms), (2 * ms, 7 * ms), (7 * ms, 2 * ms))
  stretch = Stretch { before: side(0, 0, delay: first), after: side(40, 40 * ms, delay: last) }
  expect stretch.spans([batch(20, arrival: 30 * ms)]) == [(19 * ms, 28 * ms)]
}

test "the earliest batches are squeezed if there's no room to move back" {
  stretch = Stretch { before: side(0, 0), after: side(31, 31 * ms) }
  expect stretch.spans([batch(1), batch(11), batch(21, arrival: 12 * ms)])
    == [(1, 10), (11, 3 * ms - 1), (3 * ms, 12 * ms)]
}

test "a stretch that would begin before any time is squeezed too" {
  stretch = Stretch { before: none, after: side(1 << 62, 0) }
  expect stretch.spans([batch(0)]) == [(Int.min_value() + 1, Int.min_value() + 10)]
}
