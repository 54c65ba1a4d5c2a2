// Compares a ledger with a slow model, which keeps every batch and looks for its neighbors.

import random
import ./counter { Counter }
import ./events { Batch, Times }

const ms = 1_000_000
const drift_ppb = -30_000

// Takes a sample each millisecond.
fn profile_with(settings: Settings) -> Profile {
  counter = Counter { modulus: 1 << 16, ticks_per_second: 1000, samples_per_second: 1000 }
  Profile { device: 1, channels: 1, counter, max_drift_ppb: 1_000_000, settings }
}

// `gaps` is how many the run had before the batch, whose id is its position.
data Placed {
  is_locked: Bool,
  first: Int,
  last: Int,
  times: Times,
  arrival: Int,
  delay: Int,
  gaps: Int,
  released_at: Int,
}

type Model { settings: Settings, placed: List<Placed> = [], revised: Set<Int> = Set() }

fn Model.locked_before(self, id: Int) -> Int? {
  @placed[..id].find_last_where(other => other.is_locked)
}

fn Model.locked_after(self, id: Int) -> Int? {
  id + try @placed[id..].find_where(other => other.is_locked)
}

fn Model.release(edit self, now: Int, ends_run: Bool) -> List<Revision> {
  owed = List
    .filled_by(@placed.size, id => id)
    .filter(id => not @placed[id].is_locked and not @revised.has(id))
  var revisions = List<Revision>()
  for id in owed {
    after = @locked_after(id) else {
      if ends_run or @has_waited(id, now) {
        revisions.push(revision(id, if ends_run { :run_ended } else { :expired }, none))
      }

      continue
    }

    stretch = owed.filter(other => @locked_after(other) == after)
    has_settled = now >= @placed[after].released_at + @settings.window_ns
    if ends_run or has_settled or stretch.any(other => @has_waited(other, now)) {
      revisions.push(
        @revise(id, stretch, @locked_before(id).map(at => @placed[at]), @placed[after])
      )
    }
  }

  for given in revisions { _ = @revised.add(given.id) }
  revisions
}

fn Model.has_waited(self, id: Int, now: Int) -> Bool {
  now >= @placed[id].released_at + @settings.revise_within_ns
}

fn revision(id: Int, outcome: Outcome, times: Times?) -> Revision {
  Revision { device: 1, run: 1, id, outcome, times }
}

fn Model.revise(self, id: Int, stretch: [Int], before: Placed?, after: Placed) -> Revision {
  if before is some(side) {
    nominal = (after.first - side.last) * ms
    off = (after.times.first_ns - side.times.last_ns - nominal).abs()
    if off > nominal / 1000 + min(2 * @settings.jitter_ns, nominal / 100) {
      return revision(id, :stepped, none)
    }
  }

  gaps = @placed[id].gaps
  is_cut_off = gaps < after.gaps and (before is not some(side) or side.gaps < gaps)
  outcome: Outcome = if is_cut_off {
    :guessed
  } else if before is none {
    :extended
  } else {
    :bridged
  }

  revision(id, outcome, @times_of(stretch, before, after)[stretch.count(other => other < id)])
}

fn time_of(sample: Int, before: Placed?, after: Placed) -> Int {
  side = before else return after.times.first_ns - (after.first - sample) * (ms + drift_ppb / 1000)
  elapsed = after.times.first_ns - side.times.last_ns
  side.times.last_ns + (sample - side.last) * elapsed / (after.first - side.last)
}

// Moves batches back until none is too late, and then squeezes any that went back too far.
fn Model.times_of(self, stretch: [Int], before: Placed?, after: Placed) -> List<Times> {
  var dated = stretch.map(id => Times {
    first_ns: time_of(@placed[id].first, before, after),
    last_ns: time_of(@placed[id].last, before, after),
  })

  delay = if before is some(side) and side.delay < after.delay { side.delay } else { after.delay }
  for _ in stretch {
    for at, id in stretch {
      sent_by = @placed[id].arrival - delay
      limit = min(sent_by, (dated.get(at + 1)?.first_ns else after.times.first_ns) - 1)
      late = max(dated[at].last_ns - limit, 0)
      dated[at] = Times { first_ns: dated[at].first_ns - late, last_ns: dated[at].last_ns - late }
    }
  }

  var previous = before?.times.last_ns else return dated
  for at, id in stretch {
    first_ns = max(dated[at].first_ns, previous + 1)
    previous = max(dated[at].last_ns, first_ns + @placed[id].last - @placed[id].first)
    dated[at] = Times { first_ns, last_ns: previous }
  }

  dated
}

// Draws the batch after `last`. Its times may be on the clock, a step off it, or squeezed. The
// link's delay is 0 at first, and may change at any batch.
fn draw_batch(last: Placed?, now: Int, edit rng: random.Rng) -> Placed {
  missing = if last is not none and rng.chance(0.2) { rng.between(1, 30) } else { 0 }
  first = (last?.last else -1) + 1 + missing
  count = rng.between(1, 20)
  is_locked = rng.chance(0.35)
  offset = if rng.chance(0.1) { rng.below(2 * ms) } else { rng.below(20_000) }
  is_squeezed = not is_locked and rng.chance(0.15)
  soonest = (last?.times.last_ns else 0) + 1
  first_ns = if is_squeezed { soonest } else { max(first * ms + offset, soonest) }
  last_ns = first_ns + (count - 1) * if is_squeezed { 1 } else { ms }
  delay = if rng.chance(0.05) { rng.below(1 << rng.below(28)) } else { last?.delay else 0 }
  Placed {
    is_locked,
    first,
    last: first + count - 1,
    times: Times { first_ns, last_ns },
    arrival: last_ns + rng.below(1 << rng.below(28)),
    delay,
    gaps: (last?.gaps else 0) + min(missing, 1),
    released_at: now,
  }
}

fn samples_of(id: Int, placed: Placed) -> Samples {
  count = placed.last - placed.first + 1
  step = (placed.times.last_ns - placed.times.first_ns) / max(count - 1, 1)
  Samples {
    id,
    batch: Batch { device: 1, counter: 0, arrival_ns: placed.arrival, values: [] },
    run: 1,
    quality: if placed.is_locked { :locked } else { :holdover },
    times_ns: List.filled_by(count, i => placed.times.first_ns + i * step),
  }
}

test "every revision has the outcome and times that the model gives, and comes when it says" (
  seed: u32,
) {
  var rng = random.new(seed)
  settings = Settings {
    jitter_ns: 1 << rng.between(10, 22),
    window_ns: rng.between(1, 12),
    revise_within_ns: rng.between(1, 20),
  }

  profile = profile_with(settings)
  var model = Model { settings }, ledger = Ledger { run: 1, segment: 0 }
  for now in 0..=30 {
    for _ in 0..rng.below(4) {
      last = model.placed.last()
      placed = draw_batch(last, now, edit rng)
      ledger.add(
        samples_of(model.placed.size, placed),
        placed.first,
        placed.gaps != last?.gaps,
        placed.delay,
        now,
      )
      model.placed.push(placed)
    }

    ends_run = now == 30
    var given = List<Revision>()
    while ledger.is_due(now, settings) or (ends_run and not ledger.is_empty()) {
      given.append(
        ledger.revise_next(if ends_run { :run_ended } else { :expired }, profile, drift_ppb)
      )
    }

    expect given == model.release(now, ends_run)
  }
}
