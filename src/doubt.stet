// Tells congestion from a restart.
//
// A batch that doesn't plainly continue its device's run begins a rival track. One batch can't show
// whether it was delayed or its device restarted, but those after it can: congestion drains back to
// the old clock, and a restart never does.

import ./backlog { backlog_of, has_caught_up, has_drained, is_long_backlog, may_have_stalled }
import ./boot
import ./counter { Distance, Wide }
import ./line { Estimate }
import ./position { Position, is_a_wrap_apart, position_by, position_of }
import ./room
import ./survey { Reach }
import ./track { Track }

pub type Verdict =
  | wait
  // The rival is part of the run, in which its first batch has this index.
  | same_run(Distance)
  | restart
  // The rival is neither part of the run nor the start of another.
  | stray

// `reach` is how far the rival goes with those that it joins up with. `latest` is the rival that
// was carried on last, which may be this one. `run_alive_at` is the latest arrival that was on time
// by the run's clock. `sequel_at` is when the later rivals began, if there are any.
// `may_be_filled_in` says whether any rival reaches back to the run, after a long silence.
// `has_company` says whether a later one carries on from this one.
pub fn judge(
  run: Track,
  rival: Track,
  reach: Reach,
  latest: Track,
  run_alive_at: Wide,
  sequel_at: Wide?,
  now: Estimate,
  may_be_filled_in: pure fn() -> Bool,
  has_company: pure fn() -> Bool,
) -> Verdict {
  // **A normal wrap doesn't start a new run,** however long the device was silent.
  claim if run.nearest_index(rival.first.counter) == run.newest.end() {
    result is :wait | :same_run(_)
  }

  // **A device whose run has gone on since didn't restart.**
  claim if has_outlived(run, rival) { result is not :restart }

  // A rival is only put where its counter leads.
  claim if result is :same_run(index) and rival.profile == run.profile {
    run.leads_to(index, rival.first.counter)
  }

  // **No doubt outlasts the longest hold.**
  claim if now - rival.first.arrival >= run.profile.settings.max_hold_ns { result is not :wait }

  // The verdict comes a little before the longest hold ends, so that a batch in doubt is placed
  // before those that overtook it have to be released.
  settings = run.profile.settings
  margin = max(min(settings.hold_ns, settings.max_hold_ns / 2), 0)
  is_overdue = now - rival.first.arrival + margin >= settings.max_hold_ns
  if not is_overdue and not has_drained(rival, now) { return :wait }

  var position = position_of(run, rival)
  if position.has_extra_wraps(run) and not rival.clock.is_confirmed() {
    // If a loss cut its backlog short, the rest of the backlog shows how many wraps there were.
    if not is_overdue { return :wait }
    if sequel_at is some(time) {
      before_sequel = position_by(run, rival, time)
      if not before_sequel.is_wraps_short(run) { position = before_sequel }
    }
  }

  if position.by_counter == run.newest.end() {
    // The run has only caught up with a batch that came too early to be its next.
    came_early = run.clock.is_settled() and position.is_wraps_short(run)
    if came_early and rival.is_lone() and not is_overdue { return :wait }

    // The counter follows on, so either nothing is missing or whole wraps are.
    is_live = has_drained(rival, now) and not may_have_stalled(rival)
    lost_wraps = position.is_on_time and is_live and position.by_clock > position.by_counter
    return :same_run(if lost_wraps { position.by_clock } else { position.by_counter })
  }

  verdict = if position.in_a_short_backlog(run) is some(index)
      and (has_overtaken(run, reach, position, index) or was_overtaken(run, rival, latest, index)) {
    Verdict.same_run(index)
  } else if has_outlived(run, rival) {
    // However far the run's counter has gone since, the rival is from before the run's newest
    // batch.
    as_straggler(run, rival, position_by(run, rival, run.time_of(run.newest.index)))
  } else {
    match weigh(run, rival, reach, latest, position, run_alive_at, is_overdue, now) {
      :same_run(index)
        if follows_a_long_loss(run, rival, position, index, now)
          and not may_be_filled_in() => if is_overdue { :restart } else { :wait }
      other => other
    }
  }

  match verdict {
    :same_run(index) if may_be_from_an_earlier_run(run, rival, reach, latest, index) => :stray
    :restart if may_be_a_repeat(run, rival) and not has_company() => as_repeat(run, rival, position)
    else => verdict
  }
}

// A long loss ends the run, since drift could hide a restart. A verdict may count on more of a
// backlog to make up the silence, but none is coming once the rival has caught up.
fn follows_a_long_loss(
  run: Track,
  rival: Track,
  position: Position,
  index: Distance,
  now: Estimate,
) -> Bool {
  is_long_loss_to(run, index)
    or (is_long_loss_to(run, position.by_clock) and has_caught_up(rival, now))
}

// Whether a few batches would lie outside a run that's just beginning, with nothing to tie them to
// it. They may have been delayed past its restart.
fn may_be_from_an_earlier_run(
  run: Track,
  rival: Track,
  reach: Reach,
  latest: Track,
  index: Distance,
) -> Bool {
  head = run.earliest() else return false
  if run.released is not none or rival.size() > max_stragglers { return false }
  if index > run.newest.end() { return is_ahead_of_live(run, rival, latest, index) }

  // One that overlaps the run's batches mustn't come before them, in its samples or its time.
  is_early = run.time_of(index) - rival.time_of(0) > run.profile.settings.jitter_ns
  if rival.is_lone() and room.holds_any_of(run, index, rival.first.count) {
    return index < head.index or is_early
  }

  if index >= head.index { return false }

  // Either tie will do, except before the counter's zero, where a new boot has no samples.
  counter = run.profile.counter
  joins_up =
    boot.cannot_be_in_gap(run.profile, head.index - (index + reach.end), head.ticket.counter)
  is_recent = room.keeps_a_place_for(run, index, rival.first)
  is_before_zero = boot.passes_rounded_zero(counter, head.index - index, head.ticket.counter)
  is_tied = if is_before_zero { joins_up and is_recent } else { joins_up or is_recent }
  not is_tied
}

// Whether a rival is one batch that the run may have had already, and a new boot would have sent
// another by the verdict.
fn may_be_a_repeat(run: Track, rival: Track) -> Bool {
  settings = run.profile.settings
  counter = run.profile.counter
  ticket = rival.first
  silence = ticket.arrival - run.newest.ticket.arrival
  step = counter.duration(max(run.shortest_step else 0, ticket.count))
  back = counter.longest_distance(run.newest.ticket.counter, ticket.counter, 0)
  rival.is_lone()
    and run.newest.index + back >= 0
    and not boot.surely_begins_with(counter, ticket, back)
    and silence <= settings.longest_congestion_ns
    and step < settings.max_hold_ns - settings.hold_ns
}

// Such a batch may still fill a gap, but never takes the run further.
fn as_repeat(run: Track, rival: Track, position: Position) -> Verdict {
  if position.goes_further { :stray } else { as_straggler(run, rival, position) }
}

pub fn is_on_the_clock_of(track: Track, rival: Track) -> Bool {
  position_of(track, rival).is_on_time
}

// Whether live batches have gone on behind a rival, and show that it came before it was sampled.
fn is_ahead_of_live(run: Track, rival: Track, latest: Track, index: Distance) -> Bool {
  hold = run.profile.settings.hold_ns
  start = run.nearest_index(latest.first.counter)
  ahead = Distance.of(index - start) else return false
  latest.clock.is_confirmed()
    and latest.newest.ticket.arrival - rival.newest.ticket.arrival >= hold
    and run.earliest() is some(head)
    and head.index <= start < index
    and latest.time_of(ahead) > rival.time_of(0) + hold
}

// The verdict on a rival whose counter has jumped, if a loss of any length could explain that.
fn weigh(
  run: Track,
  rival: Track,
  reach: Reach,
  latest: Track,
  position: Position,
  run_alive_at: Wide,
  is_overdue: Bool,
  now: Estimate,
) -> Verdict {
  // If a new boot's backlog is shuffled, only its end shows what clock it's on.
  if boot.may_begin_shuffled(run, rival, reach) and run_alive_at < rival.first.arrival {
    if not is_overdue { return :wait }
    if is_on_another_clock(run, latest, now) { return :restart }
  }

  is_level =
    is_as_late_as_before(run, position) and not may_be_level_by_chance(run, rival, is_overdue, now)
  if position.is_on_time or is_level {
    // A backlog that has only stalled may have stopped there by chance.
    may_be_chance = may_have_stalled(rival) and boot.had_time_by_own_clock(run, rival)
    return if may_be_chance and not is_overdue { :wait } else { :same_run(position.by_clock) }
  }

  // A run's first backlog is always on time by its own clock, so that makes no straggler of a rival
  // that's ahead of it.
  may_be_ahead = may_be_in_backlog(run, position) and not run.clock.is_confirmed()
  is_alive = run_alive_at >= rival.first.arrival and not may_be_ahead
  if is_alive or fills_a_gap(run, rival, position) { return as_straggler(run, rival, position) }

  if not boot.had_time_by_own_clock(run, rival) {
    if position.by_clock >= run.newest.end() { return :same_run(position.by_clock) }
    if may_be_in_backlog(run, position) { return :same_run(position.by_counter) }
  }

  if not is_overdue { return :wait }
  if has_drained_to_another_clock(run, rival, latest, position, now) { return :restart }
  decide_at_last(run, rival, position)
}

// Whether a rival is ahead of the run, and the batches in between have come since.
fn has_overtaken(run: Track, reach: Reach, position: Position, index: Distance) -> Bool {
  if index <= run.newest.end()
      or reach.first.index >= 0
      or is_a_wrap_apart(run, position.by_counter, index) {
    return false
  }

  from = index + reach.first.index
  first = reach.first.ticket
  if from >= run.newest.end() {
    return boot.cannot_be_in_gap(run.profile, from - run.newest.end(), first.counter)
  }

  // A new boot's batches join up too, but they go back over the run's to zero.
  run.released is none
    or not boot.is_near_zero(run.profile, first.counter)
    or room.keeps_a_place_for(run, from, first)
}

// Whether the run has passed a rival's first batch, and kept the places of all that it has passed.
fn was_overtaken(run: Track, rival: Track, latest: Track, index: Distance) -> Bool {
  repeats = if may_have_repeats(run, rival, latest, index) { max_stragglers } else { 0 }
  index < run.newest.end() and room.keeps_places_for(run, rival, index, spare: repeats)
}

// A few batches may be repeats and not a new boot's, if they came amid a backlog that has gone on.
fn may_have_repeats(run: Track, rival: Track, latest: Track, index: Distance) -> Bool {
  earliest = rival.earliest() else return false
  has_gone_on = index + rival.newest.end() > run.newest.end()
    or max(run.newest.ticket.id, latest.newest.ticket.id) > rival.newest.ticket.id
  has_gone_on
    and (not run.clock.is_settled() or run.is_late_enough_for_a_restart(run.newest))
    and rival.first.arrival - run.newest.ticket.arrival < run.profile.settings.hold_ns
    and not boot.is_near_zero(run.profile, earliest.ticket.counter)
}

// A rival with more batches than this is a stream of its own, such as a part of a backlog.
const max_stragglers = 8

// Whether a rival is only a few batches, and the run has gone on for longer after them than a batch
// is overtaken for.
fn has_outlived(run: Track, rival: Track) -> Bool {
  gone_on = run.newest.ticket.arrival - rival.newest.ticket.arrival
  gone_on >= run.profile.settings.hold_ns and rival.size() <= max_stragglers
}

// A backlog may leave too little of the hold for a new clock to settle, but where it ended shows a
// restart all the same. If some of it was lost, it ends in the latest rival.
fn has_drained_to_another_clock(
  run: Track,
  rival: Track,
  latest: Track,
  position: Position,
  now: Estimate,
) -> Bool {
  hold = run.profile.settings.hold_ns
  if backlog_of(rival) <= hold { return false }

  // A resend that ends in a standing queue does that too, and only its counter tells it apart.
  if is_near_the_end(run, position) and not boot.had_time_by_own_clock(run, rival) { return false }

  is_on_another_clock(run, rival, now) or is_on_another_clock(run, latest, now)
}

fn is_on_another_clock(run: Track, rival: Track, now: Estimate) -> Bool {
  position_of(run, rival).lateness > run.profile.settings.hold_ns and has_caught_up(rival, now)
}

// The rival hasn't come back to the run's clock in time, so it's a restart unless it's still
// unsteady and something else explains it.
fn decide_at_last(run: Track, rival: Track, position: Position) -> Verdict {
  if rival.clock.is_settled() { return :restart }
  if position.in_a_short_backlog(run) is some(index)
      and room.keeps_any_place_for(run, rival, index) {
    return :same_run(index)
  }

  // After it reconnects, a device may resend a little and then drain its backlog for a long time.
  has_booted = boot.had_time_by_own_clock(run, rival)
  if is_long_backlog(rival) and is_near_the_end(run, position) {
    return :same_run(position.by_counter)
  }

  if run.would_trust_the_rest_of(rival) { return :same_run(position.by_counter) }
  if not has_booted and position.goes_further { return :same_run(position.by_clock) }

  // A restarted counter seldom lands this close, and there are too few batches to show that it did.
  settings = run.profile.settings
  if position.lateness <= settings.hold_ns and position.by_clock >= run.newest.end() {
    return :same_run(position.by_clock)
  }

  // A few old batches could be repeats, but not if they're the only sign of life for long.
  silence = rival.first.arrival - run.newest.ticket.arrival
  is_beyond_congestion = max(position.lateness, silence) > settings.longest_congestion_ns
  if has_booted or is_beyond_congestion { :restart } else { as_straggler(run, rival, position) }
}

// Whether a rival is a stream of old samples beside a live run, some of which may be in the run a
// wrap late. Any that a verdict lets in may be, and so may any from where its counter passed the
// live one, since either track could have taken those.
pub fn may_be_mixed_in(run: Track, rival: Track, verdict: Verdict) -> Bool {
  never_advanced = rival.newest.ticket == rival.first
  if verdict is :wait or never_advanced or run.on_time_at <= rival.first.arrival { return false }

  hold = run.profile.settings.hold_ns
  first_lateness = position_of(run, rival).lateness + backlog_of(rival)
  has_passed = first_lateness + hold >= run.profile.counter.wrap_time()
  has_passed or (verdict is :same_run(_) and first_lateness > hold)
}

// Whether a rival's earliest samples would leave no long loss after the run.
pub fn reaches_back_to(run: Track, rival: Track) -> Bool {
  earliest = rival.earliest() else return false
  not is_long_loss_to(run, position_of(run, rival).by_clock + earliest.index)
}

fn is_long_loss_to(run: Track, index: Wide) -> Bool {
  require -(1 << 67) <= index <= 1 << 67

  not run.profile.allows_gap(index - run.newest.end())
}

// When a rival last showed that the run's clock was still going, or none if it hasn't.
pub fn vouches_at(run: Track, rival: Track, now: Estimate) -> Wide? {
  if has_drained(rival, now) and position_of(run, rival).is_on_time {
    rival.first.arrival
  } else {
    none
  }
}

// A restart takes time, so there was none if the run was already as late as the rival is.
fn is_as_late_as_before(run: Track, position: Position) -> Bool {
  (position.lateness - run.lateness_of(run.newest)).abs()
    <= run.profile.settings.shortest_restart_ns
}

// That's only so of a delay that stands. A backlog passes through every delay, so a rival that
// catches up may stop at the last of them by chance.
fn may_be_level_by_chance(run: Track, rival: Track, is_overdue: Bool, now: Estimate) -> Bool {
  run.is_draining
    and boot.had_time_by_own_clock(run, rival)
    and (not is_overdue or has_caught_up(rival, now))
}

// A clock that hasn't settled may have been fitted to a backlog, and then later samples seem early.
fn may_be_in_backlog(run: Track, position: Position) -> Bool {
  jump = position.jump(run)
  not run.clock.is_settled() and 0 < jump <= run.profile.settings.longest_congestion_ns
}

fn is_near_the_end(run: Track, position: Position) -> Bool {
  position.jump(run).abs() <= run.profile.settings.max_hold_ns
}

// A restarted counter can land in a long gap too, but it's then later than an overtaken batch is.
fn fills_a_gap(run: Track, rival: Track, position: Position) -> Bool {
  may_be_chance =
    position.lateness > run.profile.settings.hold_ns and boot.had_time_by_own_clock(run, rival)
  not may_be_chance and room.has_hole_for(run, position.by_clock, rival.first.count)
}

// A batch that was overtaken goes back to its place, unless that's too long ago to be still held.
fn as_straggler(run: Track, rival: Track, position: Position) -> Verdict {
  if position.in_a_short_backlog(run) is some(index)
      and room.keeps_any_place_for(run, rival, index) {
    return :same_run(index)
  }

  is_recent = position.lateness <= run.profile.settings.max_hold_ns
  if is_recent or position.goes_further { :same_run(position.by_clock) } else { :stray }
}
