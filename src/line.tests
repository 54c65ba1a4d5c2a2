// Points a second apart on a clock that drifts, each with its delay in microseconds.
fn arrivals(drift_ppb: Int, delays: [u16]) -> List<Point> {
  List.filled_by(delays.size, i => Point {
    device_ns: i * billion,
    collector_ns: 5000 + i * (billion + drift_ppb) + Int(delays[i]) * 1000,
  })
}

fn total_lateness(line: Line, points: [Point]) -> Wide { points.sum(point => line.lateness(point)) }

test "one point gives a line with no drift" {
  expect fit(arrivals(0, [0]), 100_000).time_at(70) == 5070
}

test "the line follows the least delayed points" {
  line = fit(arrivals(40_000, [900, 0, 60_000, 7000, 65_000, 0, 30_000]), 100_000)
  expect line.drift_ppb == 40_000 and line.time_at(0) == 5000
}

test "the drift stays within the crystal's limit" {
  expect fit(arrivals(0, [0, 9000]), 100_000).drift_ppb == 100_000
  expect fit(arrivals(0, [9000, 0]), 100_000).drift_ppb == -100_000
}

type Delays = List<u16> where 1 <= it.size <= 12

test "no line through two of the points fits better" (delays: Delays, max_drift_ppb: MaxDrift) {
  points = arrivals(0, delays)
  line = fit(points, max_drift_ppb)
  expect points.all(point => line.lateness(point) >= 0)
  expect points.any(point => line.lateness(point) == 0)

  for i, through in points {
    for j in i + 1..points.size {
      other = Line { through, drift_ppb: (Int(delays[j]) - delays[i]) * 1000 / (j - i) }
      if other.drift_ppb.abs() > max_drift_ppb { continue }
      if points.any(point => other.lateness(point) < 0) { continue }

      // Rounding the drift to a part per billion moves a point by under a nanosecond a second.
      expect total_lateness(line, points)
        <= total_lateness(other, points) + points.size * points.size
    }
  }
}
