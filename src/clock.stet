// Follows one device's clock, from the arrivals of its batches.
//
// A prompt batch refines the fit, and one that's too early overturns it. Late batches leave it
// alone, unless they turn out to show drift (clock/drift.stet), or last too long to be congestion
// (clock/congestion.stet).

part clock/congestion, clock/drift

import ./counter { Span, Wide }
import ./events { Arrival, Quality }
import ./line
import ./line { DeviceTime, Drift, Estimate, Line, MaxDrift, Point, billion, fit }
import ./settings { ValidSettings }

// The window is cut into this many slots, and the fit sees the least delayed arrival in each.
const slots_per_window = 64

// After a silence, this many old anchors stay until there are new ones, so that the first batches
// don't decide the fit alone.
const min_anchors = 8

// A batch speaks for the times within this share of the window on either side of it, which is 15 s
// by default. So `locked` needs a prompt one that near.
const reaches_per_window = 8

// Batches are far apart if one is more than this many slots after the last. By default two slots
// are 3.75 s, so closer batches refit a young clock within `settle_ns` anyway.
const max_slots_apart = 2

type Window = Int where it > 0

// The batches since the last prompt one, which were all late. `last` is the latest of them.
data Streak { last: Point, floor: Floor? = none, congestion: Congestion }

// The time from one batch to a later one, by either clock, with the longest wait between two of the
// batches. A device that seldom sends has many such waits.
data Stint { from: Instant, to: Instant, silence: Silence = 0 }
type Instant = Wide where -(1 << 92) <= it <= 1 << 92
type Silence = Wide where 0 <= it <= 1 << 93

fn Stint.new(start: Instant) -> Stint { Stint { from: start, to: start } }

fn Stint.extended_to(self, time: Instant) -> Stint {
  Stint { from: @from, to: time, silence: max(@silence, time - @to) }
}

// The longest silence doesn't count, since an outage shows nothing.
fn Stint.length(self) -> Wide { @to - @from - @silence }

// This many batches have to agree before a fit has settled, or late ones can move it. On a busy
// network, two or three can agree by chance.
const min_votes = 4

// More than that say nothing new, and aren't counted.
type Votes = Int where 1 <= it <= min_votes

pub type Clock {
  pub readonly settings: ValidSettings,
  max_drift_ppb: MaxDrift,
  pub readonly line: Line,
  // The least delayed arrival of each slot, oldest first.
  anchors: List<Point>,
  // The arrival with which the fit last began afresh.
  origin: Point,
  // The device time of the last prompt arrival.
  pub readonly confirmed_at: DeviceTime,
  // How many arrivals have been prompt since the origin, which is one of them.
  confirmations: Votes = 1,
  // This is none if the last batch was prompt.
  streak: Streak? = none,
  // The device time of the last batch that was too early for the fit, and didn't overturn it.
  early_at: DeviceTime? = none,
  // The drift that the last settled fit had when it was given up.
  earlier_drift_ppb: Drift = 0,
} where not anchors.is_empty()
  // A clock takes the same room however long it runs.
  claim @anchors.size <= slots_per_window + 1
  claim have_own_slots(@anchors, @settings.window_ns)

spec fn have_own_slots(anchors: [Point], window_ns: Window) -> Bool {
  line.is_in_order(anchors) and every later in 0..anchors.size {
    every earlier in 0..later {
      slot_of(anchors[later], window_ns) - slot_of(anchors[earlier], window_ns) >= later - earlier
    }
  }
}

// Whether the latest batch that the clock learned from was prompt.
pub spec fn Clock.was_last_prompt(self) -> Bool { @streak is none }

// Whether two clocks have the same line, and the same anchors to fit the next one to.
pub spec fn Clock.has_the_fit_of(self, other: Clock) -> Bool {
  @line == other.line and @anchors == other.anchors
}

pub spec fn Clock.has_no_anchor_after(self, device_ns: Int) -> Bool {
  @anchors[@anchors.size - 1].device_ns <= device_ns
}

pub fn Clock.new(settings: ValidSettings, max_drift_ppb: MaxDrift, first: Point) -> Clock {
  Clock {
    settings,
    max_drift_ppb,
    line: Line { through: first },
    anchors: [first],
    origin: first,
    confirmed_at: first.device_ns,
  }
}

pub fn Clock.is_settled(self) -> Bool {
  @confirmed_at - @origin.device_ns >= @settings.settle_ns and @confirmations >= min_votes
}

// The drift that the clock last had while it was settled, or 0 if it never was.
pub fn Clock.settled_drift_ppb(self) -> Drift {
  if @is_settled() { @line.drift_ppb } else { @earlier_drift_ppb }
}

// Whether any batch has agreed with the one that began the fit.
pub fn Clock.is_confirmed(self) -> Bool { @confirmations > 1 }

// When the last batch came that overturned the fit, as they keep doing while a backlog drains.
pub fn Clock.steady_since(self) -> Arrival { @origin.collector_ns }

// Whether no batch has overturned the fit for as long as a batch is held.
pub fn Clock.is_steady_at(self, now: Estimate) -> Bool {
  now - @steady_since() >= @settings.hold_ns
}

// How far from the line a prompt batch could be, given how long the clocks have had to drift.
pub fn Clock.uncertainty(self, device_ns: Span) -> Span {
  @uncertainty_after(max(device_ns - @confirmed_at, 0))
}

// The line and the crystal can be off in opposite directions, so the drift counts twice.
fn Clock.uncertainty_after(self, elapsed: Wide) -> Span {
  require -(1 << 97) <= elapsed <= 1 << 97
  claim result.abs() <= 1 << 95

  @settings.jitter_ns + elapsed * 2 * @max_drift_ppb / billion
}

pub fn Clock.quality(self, device_ns: DeviceTime) -> Quality {
  if not @is_settled() { return :settling }

  // A batch that was too early may be from a wrap ago, or it may show that the fit is late.
  reach = @settings.window_ns / reaches_per_window
  if @early_at is some(time) and (time - device_ns).abs() <= reach { return :holdover }

  witness = @anchors.find_last_where(
    anchor => (anchor.device_ns - device_ns).abs() <= reach
      and @line.lateness(anchor) <= @settings.jitter_ns
  )

  if witness is none { :holdover } else { :locked }
}

// Learns from a batch's last sample and its arrival.
pub fn Clock.observe(edit self, point: Point) {
  // **One delayed batch doesn't shift the clock,** or become one of its anchors.
  claim if old (@streak is none and @line.lateness(point) > @settings.jitter_ns) {
    identical(self, Clock { ..old self, streak: @streak })
  }

  // Nor does one that looks too early for a settled clock, as it may if it's nearly a wrap late.
  claim if old (@is_settled()
      and not @has_had_an_early_batch(point)
      and -@line.lateness(point) > @uncertainty(point.device_ns)) {
    @has_the_fit_of(old self) and @is_settled()
  }

  // Nor do any number of late ones, while drift can't explain them and congestion could.
  claim if old (@line.lateness(point) > @uncertainty(point.device_ns)
      and not @has_outlasted_congestion(point)) {
    @line == old @line
  }

  claim @settings == old @settings
  claim if (old self).has_no_anchor_after(point.device_ns) { @has_no_anchor_after(point.device_ns) }

  // Only a prompt batch confirms the clock, unless a batch begins it afresh.
  claim @confirmed_at == old @confirmed_at
    or old @line.lateness(point) <= @settings.jitter_ns
    or not @is_settled()

  // A prompt batch ends a streak, so the next delayed one stands alone.
  claim if old (@is_news(point) and @line.lateness(point) <= @settings.jitter_ns) {
    @streak is none
  }

  if not @is_news(point) { return }

  lateness = @line.lateness(point)
  if lateness > @settings.jitter_ns { return @observe_late(point, lateness) }

  @streak = none
  if @is_overturned_by(point) { return @observe_early(point) }

  @confirmed_at = max(@confirmed_at, point.device_ns)
  @confirmations = min(@confirmations + 1, min_votes)
  @add_anchor(point)
}

// A batch that was overtaken can't move the fit, but it can show that the fit is late.
pub fn Clock.observe_overtaken(edit self, point: Point) {
  if -@line.lateness(point) > @uncertainty(point.device_ns) { @early_at = point.device_ns }
}

// A batch that repeats an anchor, or was overtaken by one, has nothing to add.
fn Clock.is_news(self, point: Point) -> Bool {
  point.device_ns > @anchors[@anchors.size - 1].device_ns
}

// It takes two batches to overturn a settled fit, since one may be from a wrap ago.
fn Clock.observe_early(edit self, point: Point) {
  if not @is_settled() or @has_had_an_early_batch(point) { return @begin_afresh(point) }
  @early_at = point.device_ns
}

fn Clock.has_had_an_early_batch(self, point: Point) -> Bool {
  @early_at is some(time) and point.device_ns - time <= @settings.window_ns
}

fn Clock.observe_late(edit self, point: Point, lateness: Estimate) {
  proved require @is_news(point)

  before = @streak else {
    @streak = Streak { last: point, congestion: Congestion(point, lateness) }
    return
  }

  floor = @floor_before(before, lateness)
  congestion = @congestion_after(before.congestion, point)
  @streak = Streak { last: point, floor, congestion }

  // Has the crystal drifted?
  match @poll_for_drift(floor, point, lateness) {
    :drift => return @add_anchor(point)
    :undecided => return
    :no_drift => {}
  }

  // Has the delay lasted too long for congestion? If it's still growing or draining, it's
  // congestion however long it has lasted.
  if not @has_lasted_too_long(congestion) { return }
  if @is_delay_steady(congestion, point, lateness) { return @begin_afresh(point) }
  @streak = Streak { last: point, congestion: congestion.timed_afresh(point, lateness) }
}

// Whether a batch is so early that those before it must all have been delayed. A slow drain gains
// little with each batch, so this looks back to the origin too.
fn Clock.is_overturned_by(self, point: Point) -> Bool {
  -@line.lateness(point) > @uncertainty(point.device_ns) or @has_gained_on(@origin, point)
}

// Whether a batch is less delayed than an earlier one, by more than jitter and drift can explain.
fn Clock.has_gained_on(self, earlier: Point, point: Point) -> Bool {
  gain = -Line { through: earlier }.lateness(point)
  gain > @uncertainty_after(point.device_ns - earlier.device_ns)
}

fn Clock.begin_afresh(edit self, point: Point) {
  self = Clock {
    ..Clock(@settings, @max_drift_ppb, point),
    earlier_drift_ppb: @settled_drift_ppb(),
  }
}

fn Clock.add_anchor(edit self, point: Point) {
  proved require @is_news(point)

  last = @anchors.size - 1
  slots = slot_of(point, @settings.window_ns) - slot_of(@anchors[last], @settings.window_ns)
  if slots != 0 {
    // This comes first, since the new slot's first batch needn't be a good one.
    @refit()
    open_slot(edit @anchors, point, @settings.window_ns)

    // But if batches are far apart, a young fit would drift too far before the next one.
    if slots > max_slots_apart and not @is_settled() { @refit() }
  } else {
    if @line.lateness(point) < @line.lateness(@anchors[last]) { @anchors[last] = point }

    // A young fit can't wait for the slot to end, since it's about to be called settled.
    if not @is_settled() { @refit() }
  }

  if @line.lateness(point) < 0 { @refit() }
}

// The first two anchors may be neighbors across a slot's edge, and their slope is then only noise.
fn Clock.refit(edit self) {
  span = @anchors[@anchors.size - 1].device_ns - @anchors[0].device_ns
  shows_drift = 2 * span * slots_per_window >= @settings.window_ns
  @line = fit(@anchors, if shows_drift { @max_drift_ppb } else { 0 })
}

fn slot_of(point: Point, window_ns: Window) -> Wide {
  (point.device_ns * slots_per_window).floor_div(window_ns)
}

// Adds the first anchor of a new slot, and forgets those that have left the window.
fn open_slot(edit anchors: List<Point>, point: Point, window_ns: Window) {
  proved require have_own_slots(anchors, window_ns)
  proved require anchors.last() is some(last)
    and last.device_ns < point.device_ns
    and slot_of(last, window_ns) != slot_of(point, window_ns)
  claim 1 <= anchors.size <= slots_per_window + 1 and anchors.last() == point
  claim have_own_slots(anchors, window_ns)

  // The slot isn't the last one, so it's a later one.
  proof slots_follow_time(anchors[anchors.size - 1], point, window_ns)
  anchors.push(point)
  while anchors.size > min_anchors and anchors[0].device_ns < point.device_ns - window_ns {
    anchors.remove(0)
  }

  proof slots_follow_time(anchors[0], point, window_ns)
}

proof fn slots_follow_time(earlier: Point, later: Point, window_ns: Window) {
  spec slots = slot_of(later, window_ns) - slot_of(earlier, window_ns)
  claim if earlier.device_ns <= later.device_ns { slots >= 0 }
  claim if later.device_ns - earlier.device_ns <= window_ns { slots <= slots_per_window }
}
