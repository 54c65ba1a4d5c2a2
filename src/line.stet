// Fits a straight line from a device's clock to the collector's.
//
// The network can only make a batch later, so the true line is under every arrival, and an average
// would be pulled up by congestion. The line that's under them all, and as close to them as it can
// be, is the edge of their lower convex hull that spans their mean (Moon, Skelly and Towsley,
// 1999).

import ./counter { Span, Wide }
import ./events { Arrival }

pub const billion = 1_000_000_000

// When a sample that has an index was taken, by its device's clock.
pub type DeviceTime = Wide where -(1 << 92) <= it <= 1 << 92

// A time on the collector's clock that a line gave, or a difference between two of them.
pub type Estimate = Wide where -(1 << 100) <= it <= 1 << 100

// Ten percent covers an untrimmed RC oscillator, and keeps every fitted line rising.
pub const drift_limit_ppb = billion / 10

pub type MaxDrift = Int where 0 <= it <= drift_limit_ppb
pub type Drift = Wide where -drift_limit_ppb <= it <= drift_limit_ppb
type Drop = Wide where 0 <= it <= 1 << 94

// A batch's last sample and its arrival.
pub data Point { device_ns: DeviceTime, collector_ns: Arrival }

// `drift_ppb` is how much faster the collector's clock runs, in parts per billion. The line passes
// `drop_ns` under its point.
pub data Line { through: Point, drift_ppb: Drift = 0, drop_ns: Drop = 0 }

pub fn Line.time_at(self, device_ns: Span) -> Estimate {
  claim result.abs() <= 2 * device_ns.abs() + (1 << 95)

  elapsed = device_ns - @through.device_ns
  @through.collector_ns - @drop_ns + elapsed + (elapsed * @drift_ppb).floor_div(billion)
}

// The inverse of `time_at`, to within rounding.
pub fn Line.device_time_at(self, collector_ns: Int) -> Span {
  claim result.abs() <= 1 << 95

  elapsed = @drop_ns + collector_ns - @through.collector_ns
  @through.device_ns + elapsed * billion / (billion + @drift_ppb)
}

// How far a point is above the line. It's negative for one that's early.
pub fn Line.lateness(self, point: Point) -> Estimate {
  claim result.abs() <= 1 << 96

  point.collector_ns - @time_at(point.device_ns)
}

pub spec fn is_in_order(points: [Point]) -> Bool {
  every later in 0..points.size {
    every earlier in 0..later { points[earlier].device_ns < points[later].device_ns }
  }
}

pub fn fit(points: [Point], max_drift_ppb: MaxDrift) -> Line {
  require 1 <= points.size <= u32.max_value()
  proved require is_in_order(points)

  hull = lower_hull(points)
  var total: Wide = 0
  for at, point in points {
    invariant total.abs() <= at * (1 << 92)

    total += point.device_ns
  }

  left = hull[1..].find_where(point => point.device_ns * points.size > total)
    else return Line { through: points[0] }

  // A steeper edge than the crystal allows comes from a change in delay.
  drift_ppb = drift_between(hull[left], hull[left + 1]).clamp(-max_drift_ppb, max_drift_ppb)
  line = Line { through: hull[left + 1], drift_ppb }
  var drop_ns: Drop = 0
  for point in points { drop_ns = max(drop_ns, -line.lateness(point)) }

  Line { ..line, drop_ns }
}

fn drift_between(first: Point, last: Point) -> Wide {
  require first.device_ns < last.device_ns

  (offset(last) - offset(first)) * billion / (last.device_ns - first.device_ns)
}

fn offset(point: Point) -> Wide { point.collector_ns - point.device_ns }

fn lower_hull(points: [Point]) -> List<Point> {
  proved require is_in_order(points)
  claim is_in_order(result) and result.is_empty() == points.is_empty()

  var hull = List<Point>()
  for at, point in points {
    invariant every corner in hull {
      every later in points[at..] { corner.device_ns < later.device_ns }
    }

    while hull is [.., before, last] and drift_between(before, last) >= drift_between(last, point) {
      _ = hull.pop()
    }

    hull.push(point)
  }

  hull
}

pub proof fn rises(line: Line, earlier: Span, later: Span) {
  require earlier <= later
  claim line.time_at(earlier) <= line.time_at(later)
}
