// Fits a straight line from a device's clock to the collector's.
//
// The network can only make a batch later, so the true line is under every arrival, and an average
// would be pulled up by congestion. The line that's under them all, and as close to them as it can
// be, is the edge of their lower convex hull that spans their mean (Moon, Skelly and Towsley,
// 1999).

import ./counter { Wide }

pub const billion = 1_000_000_000

// One moment on both clocks, or a batch's last sample and its arrival.
pub data Point { device_ns: Wide, collector_ns: Wide }

// `drift_ppb` is how much faster the collector's clock runs, in parts per billion.
pub data Line { through: Point, drift_ppb: Wide = 0 }

pub fn Line.time_at(self, device_ns: Wide) -> Wide {
  elapsed = device_ns - @through.device_ns
  @through.collector_ns + elapsed + (elapsed * @drift_ppb).floor_div(billion)
}

// The inverse of `time_at`, to within rounding.
pub fn Line.device_time_at(self, collector_ns: Wide) -> Wide {
  @through.device_ns + (collector_ns - @through.collector_ns) * billion / (billion + @drift_ppb)
}

// How far a point is above the line. It's negative for one that's early.
pub fn Line.lateness(self, point: Point) -> Wide { point.collector_ns - @time_at(point.device_ns) }

// The points have to be in increasing order of device time.
pub fn fit(points: [Point], max_drift_ppb: Size) -> Line {
  require not points.is_empty()

  hull = lower_hull(points)
  total = points.sum(point => point.device_ns)
  right = hull.find_where(point => point.device_ns * points.size > total)
    else return Line { through: points[0] }

  // A steeper edge than the crystal allows comes from a change in delay.
  drift_ppb = drift_between(hull[right - 1], hull[right]).clamp(-max_drift_ppb, max_drift_ppb)
  var line = Line { through: hull[right], drift_ppb }
  for point in points { line.through.collector_ns += min(line.lateness(point), 0) }

  line
}

fn drift_between(first: Point, last: Point) -> Wide {
  (offset(last) - offset(first)) * billion / (last.device_ns - first.device_ns)
}

fn offset(point: Point) -> Wide { point.collector_ns - point.device_ns }

fn lower_hull(points: [Point]) -> List<Point> {
  var hull = List<Point>()
  for point in points {
    while hull is [.., before, last] and drift_between(before, last) >= drift_between(last, point) {
      _ = hull.pop()
    }

    hull.push(point)
  }

  hull
}
