// Tells congestion from a restart.
//
// A batch that doesn't plainly continue its device's run begins a rival track. One batch can't show
// whether it was delayed or its device restarted, but those after it can: congestion drains back to
// the old clock, and a restart never does.
//
// This file has the questions that are asked of a rival, in order. The first to be answered yes
// decides. doubt/evidence.stet has the tests behind them, and doubt/company.stet has what the other
// rivals show.

part doubt/company, doubt/evidence

import ./backlog { backlog_of, has_caught_up, has_drained, is_long_backlog, may_have_stalled }
import ./boot
import ./counter { Distance, Wide }
import ./events { max_time }
import ./line { Estimate }
import ./position { Position, is_a_wrap_apart, position_by, position_of }
import ./room
import ./routing { first_searched, rivals_searched }
import ./survey { Reach, Survey }
import ./track { Track }

pub type Verdict =
  | wait
  // The rival is part of the run, in which its first batch has this index.
  | same_run(Distance)
  | restart
  // The rival is neither part of the run nor the start of another.
  | stray

// What's known when the oldest rival is judged.
type Case {
  run: read Track,
  rival: read Track,
  position: Position,
  // How far the rival goes with those that it joins up with.
  reach: Reach,
  // All the rivals, beginning with this one.
  rivals: read Deque<Track>,
  // The rival that was carried on last, which may be this one.
  latest: read Track,
  survey: read Survey,
  now: Estimate,
  // Whether the verdict can't wait any longer.
  is_overdue: Bool,
}

// Gives the verdict on the oldest rival.
pub fn judge(run: Track, rivals: Deque<Track>, survey: Survey, now: Estimate) -> Verdict {
  proved require not rivals.is_empty()

  // **A normal wrap doesn't start a new run,** however long the device was silent.
  claim if run.nearest_index(rivals[0].first.counter) == run.newest.end() {
    result is :wait | :same_run(_)
  }

  // **A device whose run has gone on since didn't restart.**
  claim if has_outlived(run, rivals[0]) { result is not :restart }

  // A rival is only put where its counter leads.
  claim if result is :same_run(index) and rivals[0].profile == run.profile {
    run.leads_to(index, rivals[0].first.counter)
  }

  // **No doubt outlasts the longest hold.**
  claim if now - rivals[0].first.arrival >= run.profile.settings.max_hold_ns { result is not :wait }

  // The verdict comes a little before the longest hold ends, so that a batch in doubt is placed
  // before those that overtook it have to be released.
  rival = rivals[0]
  settings = run.profile.settings
  margin = max(min(settings.hold_ns, settings.max_hold_ns / 2), 0)
  is_overdue = now - rival.first.arrival + margin >= settings.max_hold_ns
  if not is_overdue and not has_drained(rival, now) { return :wait }

  // If no two of its batches agree on a clock to count wraps by, it may be part of a backlog that's
  // longer than a wrap. The rest of that backlog then shows how many there were.
  var position = position_of(run, rival)
  if position.has_extra_wraps(run) and not rival.clock.is_confirmed() {
    if not is_overdue { return :wait }
    position = position_before_sequel(run, rivals) else position
  }

  reach = survey.reach_of(rival)
  latest = last_heard(rivals)
  Case { run, rival, position, reach, rivals, latest, survey, now, is_overdue }.judge_order()
}

// First, can the order of the batches explain the rival? None of these can be a restart, so they
// come before any question that might find one.
fn Case.judge_order(self) -> Verdict {
  // Does its counter follow on? That's believed, so that a wrap never begins a run.
  if @position.by_counter == @run.newest.end() { return @follow_on() }

  // Did it only change places with other batches? This comes before the next question, which takes
  // the rival to be the older of the two.
  if @position.in_a_short_backlog(@run) is some(index)
      and (@has_overtaken(index) or @was_overtaken(index)) {
    return @join(index)
  }

  // Has the run gone on without it? Then it's from before the run's newest batch, however far the
  // counter has gone since.
  if has_outlived(@run, @rival) {
    earlier = position_by(@run, @rival, @run.time_of(@run.newest.index))
    return @join(@straggler_index(earlier) else return :stray)
  }

  @judge_jump()
}

// So its counter has jumped. Is there evidence that a loss or a restart did that?
fn Case.judge_jump(self) -> Verdict {
  is_run_alive = @run_alive_at() >= @rival.first.arrival

  // Is it the start of a new boot's shuffled backlog? That may be on time by chance, so this comes
  // first. Only its end shows what clock it's on.
  if not is_run_alive and boot.may_begin_shuffled(@run, @rival, @reach) {
    if not @is_overdue { return :wait }
    if @is_on_another_clock(@latest) { return @restart() }
  }

  // Is it on the run's clock, or just as late as the run was? Then samples were only lost, unless
  // it's a new boot's backlog that has stalled there.
  if @position.is_on_time or @is_level_with_the_run() {
    may_be_chance = may_have_stalled(@rival) and @had_time_to_boot()
    return if may_be_chance and not @is_overdue { :wait } else { @join_across(@position.by_clock) }
  }

  // It's late, then. Is the run's clock still going, or is there a gap for it? A run's first
  // backlog is always on time by its own clock, so that makes no straggler of a rival that's ahead
  // of it.
  may_be_ahead = @may_be_ahead_in_backlog() and not @run.clock.is_confirmed()
  if (is_run_alive and not may_be_ahead) or @fills_a_gap() { return @join_as_straggler() }

  // Is it ahead of the run, with no time for a boot? An old batch's counter can look ahead too,
  // which is why stragglers were asked about first.
  if not @had_time_to_boot() {
    if @position.by_clock >= @run.newest.end() { return @join_across(@position.by_clock) }
    if @may_be_ahead_in_backlog() { return @join_across(@position.by_counter) }
  }

  if @is_overdue { @judge_at_last() } else { :wait }
}

// The rival hasn't come back to the run's clock in time. These go from the strongest evidence to
// the weakest.
fn Case.judge_at_last(self) -> Verdict {
  // Has it found a clock of its own? That outweighs anything that its counter happens to fit.
  if @has_drained_to_another_clock() or @rival.clock.is_settled() { return @restart() }

  // It's still unsteady, so the rest are guesses. Has the run kept a place for any of it?
  if @kept_index(@position) is some(index) { return @join_across(index) }

  // Did its device reconnect and resend a little? The backlog after that may take long to drain.
  // The clock would count too many wraps for it, so this comes before the two questions that go by
  // that.
  is_resend =
    (is_long_backlog(@rival) and @is_near_the_end()) or @run.would_trust_the_rest_of(@rival)
  if is_resend { return @join_across(@position.by_counter) }

  // Does it take the run further, with no time for a boot?
  had_time_to_boot = @had_time_to_boot()
  if not had_time_to_boot and @position.goes_further { return @join_across(@position.by_clock) }

  // Is it nearly on time? A restarted counter seldom lands this close, and there are too few
  // batches to show that it did.
  settings = @run.profile.settings
  if @position.lateness <= settings.hold_ns and @position.by_clock >= @run.newest.end() {
    return @join_across(@position.by_clock)
  }

  // Nothing else explains it, so could it be a boot? If not, a few old batches could be repeats,
  // but not if they're the only sign of life for long.
  silence = @rival.first.arrival - @run.newest.ticket.arrival
  is_beyond_congestion = max(@position.lateness, silence) > settings.longest_congestion_ns
  if had_time_to_boot or is_beyond_congestion { @restart() } else { @join_as_straggler() }
}

// Each question above leads to one of the next five, which ask what's left and give the verdict.

// The counter follows on, so either nothing is missing or whole wraps are.
fn Case.follow_on(self) -> Verdict {
  // The run has only caught up with a batch that came too early to be its next.
  came_early = @run.clock.is_settled() and @position.is_wraps_short(@run)
  if came_early and @rival.is_lone() and not @is_overdue { return :wait }

  is_live = has_drained(@rival, @now) and not may_have_stalled(@rival)
  lost_wraps = @position.is_on_time and is_live and @position.by_clock > @position.by_counter
  :same_run(if lost_wraps { @position.by_clock } else { @position.by_counter })
}

// The rival seems to belong at this index, but it may have been delayed past the run's own restart.
fn Case.join(self, index: Distance) -> Verdict {
  if @may_be_from_an_earlier_run(index) { :stray } else { :same_run(index) }
}

// The same, across a jump in the counter. A long loss ends the run, since drift could hide a
// restart.
fn Case.join_across(self, index: Distance) -> Verdict {
  if not @follows_a_long_loss(index) or @may_be_filled_in() { return @join(index) }
  if @is_overdue { @restart() } else { :wait }
}

fn Case.join_as_straggler(self) -> Verdict {
  @join_across(@straggler_index(@position) else return :stray)
}

// The rival seems to begin a run, but a lone repeat never does. That may still fill a gap, though
// it can't take the run further.
fn Case.restart(self) -> Verdict {
  if not @may_be_a_repeat() or @has_company() { return :restart }
  if @position.goes_further { return :stray }
  :same_run(@straggler_index(@position) else return :stray)
}

// Whether a rival is a stream of old samples beside a live run, some of which may be in the run a
// wrap late. Any that a verdict lets in may be, and so may any from where its counter passed the
// live one, since either track could have taken those.
pub fn may_be_mixed_in(run: Track, rival: Track, verdict: Verdict) -> Bool {
  never_advanced = rival.newest.ticket == rival.first
  if verdict is :wait or never_advanced or run.on_time_at <= rival.first.arrival { return false }

  hold = run.profile.settings.hold_ns
  first_lateness = position_of(run, rival).lateness + backlog_of(rival)
  has_passed = first_lateness + hold >= run.profile.counter.wrap_time()
  has_passed or (verdict is :same_run(_) and first_lateness > hold)
}
